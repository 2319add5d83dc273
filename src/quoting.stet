// Where the quoting of names differs from a shell's, so that Windows names aren't mangled.
import shlex

// What the next byte of a line is part of, as `shlex.split` reads it.
type Place =
  | space
  | word
  | dollar  // Just after a $ in a word.
  | escape  // Just after a backslash that's outside quotes.
  | single_quotes
  | double_quotes
  | double_escape
  | dollar_quotes  // As in $'a\tb'.
  | dollar_escape
  | comment

table place_after(place: Place, byte: u8) -> Place {
  :comment       | _                   => :comment
  :escape        | _                   => :word
  :single_quotes | '\''                => :word
  :single_quotes | _                   => :single_quotes
  :double_quotes | '"'                 => :word
  :double_quotes | '\\'                => :double_escape
  :double_quotes | _                   => :double_quotes
  :double_escape | _                   => :double_quotes
  :dollar_quotes | '\''                => :word
  :dollar_quotes | '\\'                => :dollar_escape
  :dollar_quotes | _                   => :dollar_quotes
  :dollar_escape | _                   => :dollar_quotes
  :space         | '#'                 => :comment
  :dollar        | '\''                => :dollar_quotes
  _              | '\''                => :single_quotes
  _              | '"'                 => :double_quotes
  _              | '\\'                => :escape
  _              | '$'                 => :dollar
  _              | ' ' or '\t' or '\r' => :space
  _              | _                   => :word
}

// Whether a backslash, outside quotes and comments, comes before something that needs no escape.
// It's then most likely part of a name, as in C:\pics, and splitting the line would drop it.
pub fn has_stray_backslash(line: Str) -> Bool {
  var place = Place.space
  for byte in line.bytes {
    if place is :escape and (byte.is_letter() or byte.is_digit() or byte == '_' or byte >= 0x80) {
      return true
    }

    place = place_after(place, byte)
  }

  false
}

// Quotes a name as the gallery file would have to, so that it's clear where each one ends.
pub fn quoted(name: Str) -> Text {
  if shlex.quote(name) == name { return name }
  var text = "'"
  for char in name.chars {
    if char == '\'' {
      text.add(`'\''`)
    } else {
      text.push_char(if is_control(char) { '\u{FFFD}' } else { char })
    }
  }

  text + "'"
}

// Stet also calls some private-use characters unsafe, since it uses them for bytes that aren't
// UTF-8. In a gallery they're only themselves.
fn is_control(char: Char) -> Bool {
  char.is_unsafe_to_print() and char is not '\u{10FE80}'..='\u{10FEFF}'
}
