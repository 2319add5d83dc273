// Reads a gallery file. README.md describes the format.
import shlex
import ./gallery { Gallery, Gap, Photo, Pixels, Screen }

// What's wrong with a gallery file. There's no line number if it's about the file as a whole.
pub data Mistake { line_number: Int?, message: Text }

// A mistake in one line, before its number is added.
type BadLine { message: Text }

type Rule = pair(Text, Text) | alone(Text)
type Line = blank | photo(Photo) | screen(Screen) | rule(Rule)

pub fn parse(text: Str) -> Gallery {
  var photos = List<Photo>(), screens = List<Screen>()
  var positions = Map<Text, Size>(), rules = List<(Int, Rule)>()
  for index, line in text.trim_prefix("\u{FEFF}").lines() {
    line_number = index + 1
    parsed = parse_line(line) catch e { fail Mistake { line_number, message: e.message } }
    match take parsed {
      :blank => {}
      :screen(screen) => screens.push(screen)
      :rule(rule) => rules.push((line_number, rule))
      :photo(photo) => {
        if positions.has(photo.name) {
          fail Mistake { line_number, message: "there's already a photo named \"{photo.name}\"" }
        }

        positions[photo.name] = photos.size
        photos.push(photo)
      }
    }
  }

  // Rules are applied last, so that one can come before the photos that it names.
  for (line_number, rule) in rules {
    apply(rule, positions, edit photos) catch e { fail Mistake { line_number, message: e.message } }
  }

  if photos.is_empty() {
    fail Mistake { line_number: none, message: "the gallery has no photos" }
  }

  if screens.is_empty() {
    fail Mistake { line_number: none, message: "the gallery has no screens" }
  }

  Gallery { photos, screens }
}

fn parse_line(line: Str) -> Line {
  words = shlex.split(line, skip_comments: true)
    else fail BadLine { message: "a quote is left open, or the line ends with a backslash" }
  match words {
    [] => :blank
    ["photo", name, size] => :photo(parse_photo(name, size))
    ["photo", ..] => fail expected("photo NAME WIDTHxHEIGHT")
    ["screen", width, "rows", heights] => :screen(parse_screen(width, heights, "0"))
    ["screen", width, "rows", heights, "gap", gap] => :screen(parse_screen(width, heights, gap))
    ["screen", ..] => fail expected("screen WIDTH rows MIN-MAX, and perhaps gap PIXELS")
    ["pair", first, second] => :rule(:pair(first, second))
    ["pair", ..] => fail expected("pair NAME NAME")
    ["alone", name] => :rule(:alone(name))
    ["alone", ..] => fail expected("alone NAME")
    [word, ..] => fail expected("photo, screen, pair or alone, and not \"{word}\"")
  }
}

fn expected(what: Str) -> BadLine { BadLine { message: "expected {what}" } }

fn parse_photo(name: Str, size: Str) -> Photo {
  if name.is_blank() { fail BadLine { message: "a photo's name can't be blank" } }
  (width, some(height)) =
    size.cut('x') else fail expected("a size such as 6000x4000, and not \"{size}\"")
  Photo { name, width: parse_pixels(width), height: parse_pixels(height) }
}

fn parse_screen(width: Str, heights: Str, gap: Str) -> Screen {
  (low, some(high)) =
    heights.cut('-') else fail expected("row heights such as 180-320, and not \"{heights}\"")
  min_height = parse_pixels(low)
  max_height = parse_pixels(high)
  if min_height > max_height {
    fail expected("the lower row height first, and not \"{heights}\"")
  }

  Screen { width: parse_pixels(width), min_height, max_height, gap: parse_number(gap) }
}

fn parse_pixels(text: Str) -> Pixels {
  Pixels.of(parse_number(text)) else fail BadLine { message: "a width or a height can't be 0" }
}

fn parse_number(text: Str) -> Gap {
  if text.is_empty() or not text.bytes.all(byte => byte.is_digit()) {
    fail expected("a whole number of pixels, and not \"{text}\"")
  }

  text.to_int() else fail BadLine { message: "{text} is too large" }
}

fn apply(rule: Rule, positions: Map<Text, Size>, edit photos: List<Photo>) {
  match rule {
    :alone(name) => photos[position_of(name, positions)].is_alone = true
    :pair(first, second) => {
      a = position_of(first, positions)
      b = position_of(second, positions)
      if (a - b).abs() != 1 {
        fail BadLine { message: "\"{first}\" and \"{second}\" aren't next to each other" }
      }

      photos[min(a, b)].is_paired_with_next = true
    }
  }
}

fn position_of(name: Str, positions: Map<Text, Size>) -> Size {
  positions.get(name) else fail BadLine { message: "there's no photo named \"{name}\"" }
}
