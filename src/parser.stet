// Reads a gallery file. README.md describes the format.
import shlex
import ./file_meaning {
  gives_options, gives_photo, gives_photos, gives_rules, gives_screen, gives_screens, is_kind,
  says_alone, says_pair, spells_heights, spells_shape, words_of,
}
import ./gallery { Gallery, Gap, Heights, Photo, Pixels, Screen }
import ./quoting

part proofs/parser

// What's wrong with a gallery file. There's no line number if it's about the file as a whole.
pub data Mistake { line_number: Int?, message: Text }

// A mistake in one line, before its number is added.
type BadLine { message: Text }

type Rule = pair(Text, Text) | alone(Text)
type Line = blank | photo(Photo) | screen(Screen) | rule(Rule)

pub fn parse(text: Str) -> Gallery {
  spec lines = text.trim_prefix("\u{FEFF}").lines().map(line => words_of(line))

  // If the file is accepted, each shape, screen, pair and lone photo is where the file put it.
  claim if succeeds {
    gives_photos(lines, result.photos)
      and gives_screens(lines, result.screens)
      and gives_rules(lines, result.photos)
  }

  claim if succeeds {
    not result.photos.is_empty() and not result.screens.is_empty()
  }

  var photos = List<Photo>(), screens = List<Screen>()
  var positions = Map<Text, Size>(), rules = List<(Int, Rule)>()
  for index, line in text.trim_prefix("\u{FEFF}").lines() {
    invariant gives_photos(lines[..index], photos) and gives_screens(lines[..index], screens)
    invariant lists_rules(lines[..index], rules) and indexes(positions, photos)
    invariant every photo in photos { not (photo.is_alone or photo.is_paired_with_next) }

    line_number = index + 1
    parsed = parse_line(line) catch e { fail Mistake { line_number, message: e.message } }
    prove lines[index] == words_of(line)
    proof one_more_line(lines[..index], lines[index], parsed, photos, screens, rules, line_number)
    prove lines[..index + 1] == lines[..index] + [lines[index]]
    match take parsed {
      :blank => {}
      :screen(screen) => screens.push(screen)
      :rule(rule) => rules.push((line_number, rule))
      :photo(photo) => {
        if positions.has(photo.name) {
          fail Mistake { line_number, message: "there's already a photo named \"{photo.name}\"" }
        }

        positions[photo.name] = photos.size
        photos.push(photo)
      }
    }
  }

  // Rules are applied last, so that one can come before the photos that it names.
  spec bare = photos
  for at, (line_number, rule) in rules {
    invariant differ_only_in_rules(photos, bare) and obey(photos, rules, at)

    apply(rule, positions, edit photos) catch e { fail Mistake { line_number, message: e.message } }
  }

  if photos.is_empty() {
    fail Mistake { line_number: none, message: "the gallery has no photos" }
  }

  if screens.is_empty() {
    fail Mistake { line_number: none, message: "the gallery has no screens" }
  }

  proof rules_are_given(lines, rules, bare, photos)
  Gallery { photos, screens }
}

fn parse_line(line: Str) -> Line {
  claim if succeeds { result.is_given_by(words_of(line)) }

  // Only some editors start a new line at these, so it's unclear where a comment would end.
  for char in line.trim().chars {
    if char is '\r' | '\u{B}' | '\u{C}' | '\u{85}' | '\u{2028}' | '\u{2029}' {
      code = Int(char).hex(4).upper_ascii()
      fail BadLine { message: "there's a line break here (U+{code}) that isn't LF or CR LF" }
    }
  }

  if quoting.has_stray_backslash(line) {
    fail BadLine { message: "a backslash would be dropped here, so put the name in single quotes" }
  }

  words = shlex.split(line, skip_comments: true)
    else fail BadLine { message: "a quote is left open, or the line ends with a backslash" }
  match words {
    [] => :blank
    ["photo", name, size] => :photo(parse_photo(name, size))
    ["photo", ..] => fail expected("photo NAME WIDTHxHEIGHT")
    ["screen", width, "rows", heights, ..] if are_options(words[4..]) =>
      :screen(parse_screen(width, heights, words[4..]))
    ["screen", ..] => fail expected(
      "screen WIDTH rows MIN-MAX, and perhaps gap PIXELS, alone MIN-MAX, fallback MIN-MAX"
    )
    ["pair", first, second] => :rule(:pair(first, second))
    ["pair", ..] => fail expected("pair NAME NAME")
    ["alone", name] => :rule(:alone(name))
    ["alone", ..] => fail expected("alone NAME")
    [word, ..] => fail expected("photo, screen, pair or alone, and not \"{word}\"")
  }
}

fn expected(what: Str) -> BadLine { BadLine { message: "expected {what}" } }

fn parse_photo(name: Str, size: Str) -> Photo {
  claim if succeeds {
    result.name == name and spells_shape(size, result.width, result.height)
  }

  claim if succeeds { not (result.is_alone or result.is_paired_with_next) }

  if name.is_blank() { fail BadLine { message: "a photo's name can't be blank" } }
  (width, some(height)) =
    size.cut('x') else fail expected("a size such as 6000x4000, and not \"{size}\"")
  shape = lowest_terms(parse_pixels(width), parse_pixels(height))
  Photo { name, width: shape.0, height: shape.1 }
}

// A row's fractions grow with each different height, so one shape mustn't have several.
fn lowest_terms(width: Pixels, height: Pixels) -> (Pixels, Pixels) {
  claim width * result.1 == height * result.0 and result.0.gcd(result.1) == 1

  divisor = width.gcd(height)
  proof nothing_else_divides(width, height)
  (width / divisor, height / divisor)
}

// Whether the words are names of a screen's options, each followed by a value.
fn are_options(words: [Text]) -> Bool {
  words.size % 2 == 0
    and every at in 0..words.size / 2 { words[2 * at] is "gap" | "alone" | "fallback" }
}

fn parse_screen(width: Str, heights: Str, options: [Text]) -> Screen {
  proved require are_options(options)
  claim if succeeds {
    parsed_int(width) == result.width and spells_heights(heights, result.rows)
  }

  claim if succeeds { gives_options(options, result) }

  rows = parse_heights(heights)
  var screen = Screen { width: parse_pixels(width), rows }
  if option(options, "gap") is some(gap) { screen.gap = parse_number(gap) }
  if option(options, "alone") is some(range) { screen.alone = parse_heights(range) }
  if option(options, "fallback") is some(range) {
    fallback = parse_heights(range)
    if fallback.min > rows.min or fallback.max < rows.max {
      fail expected("a fallback range that includes {heights}, and not \"{range}\"")
    }

    screen.fallback = fallback
  }

  screen
}

// Returns the value of the option with this name, if it's given.
fn option(options: [Text], name: Str) -> Str? {
  claim if succeeds { is_value_of(options, name, options.size / 2, result) }

  var value: Str? = none
  for at in 0..options.size / 2 {
    if options[2 * at] != name { continue }
    if value is not none { fail BadLine { message: "{name} is given twice" } }
    value = options[2 * at + 1]
  }

  value
}

fn parse_heights(text: Str) -> Heights {
  claim if succeeds { spells_heights(text, result) }

  (low, some(high)) =
    text.cut('-') else fail expected("row heights such as 180-320, and not \"{text}\"")
  heights = Heights { min: parse_pixels(low), max: parse_pixels(high) }
  if heights.min > heights.max {
    fail expected("the lower row height first, and not \"{text}\"")
  }

  heights
}

fn parse_pixels(text: Str) -> Pixels {
  Pixels.of(parse_number(text)) else fail BadLine { message: "a width or a height can't be 0" }
}

fn parse_number(text: Str) -> Gap {
  claim if succeeds { parsed_int(text) == result }

  if text.is_empty() or not text.bytes.all(byte => byte.is_digit()) {
    fail expected("a whole number of pixels, and not \"{text}\"")
  }

  text.to_int() else fail BadLine { message: "{text} is too large" }
}

fn apply(rule: Rule, positions: Map<Text, Size>, edit photos: List<Photo>) {
  proved require indexes(positions, photos)
  claim differ_only_in_rules(photos, old photos)
  claim if succeeds {
    every at, was in old photos {
      photos[at].is_alone == (was.is_alone or rule.isolates(was.name))
        and photos[at].is_paired_with_next
          == (was.is_paired_with_next
            or (at + 1 < photos.size and rule.joins(was.name, photos[at + 1].name)))
    }
  }

  match rule {
    :alone(name) => photos[position_of(name, positions)].is_alone = true
    :pair(first, second) => {
      a = position_of(first, positions)
      b = position_of(second, positions)
      if (a - b).abs() != 1 {
        fail BadLine { message: "\"{first}\" and \"{second}\" aren't next to each other" }
      }

      photos[min(a, b)].is_paired_with_next = true
    }
  }
}

fn position_of(name: Str, positions: Map<Text, Size>) -> Size {
  positions.get(name) else fail BadLine { message: "there's no photo named \"{name}\"" }
}
