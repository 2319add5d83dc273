import ./testing/drawn_files { drawn_files }

const three_photos = "screen 600 rows 100-300\nphoto a 3x2\nphoto b 2x3\nphoto c 1x1\n"

const every_feature = """
  # A comment, and then a rule about photos that come later.
  pair "old pier" dunes

  screen 1200 rows 180-320 gap 8  # Ann's laptop
  screen 390 rows 200-200
  photo dunes 6000x4000
  photo "old pier" 4000x6000
  photo bay 3x1
  alone bay
  """

test "reads every kind of line" {
  gallery = parse(every_feature)
  expect gallery.photos == [
    Photo { name: "dunes", width: 3, height: 2, is_paired_with_next: true },
    Photo { name: "old pier", width: 2, height: 3 },
    Photo { name: "bay", width: 3, height: 1, is_alone: true },
  ]
  expect gallery.screens == [
    Screen { width: 1200, rows: Heights { min: 180, max: 320 }, gap: 8 },
    Screen { width: 390, rows: Heights { min: 200, max: 200 } },
  ]
}

test "reads a file from Windows" {
  expect parse("\u{FEFF}" + three_photos.replace("\n", "\r\n")) == parse(three_photos)
}

test "spare carriage returns at a line's ends do no harm" {
  expect parse(three_photos.replace("\n", each("\r\r\n", "\n\r"))) == parse(three_photos)
}

fn with_shapes(gallery: Gallery) -> Gallery {
  photos = gallery.photos.map(photo => {
    divisor = photo.width.gcd(photo.height)
    Photo { ..photo, width: photo.width / divisor, height: photo.height / divisor }
  })

  Gallery { ..gallery, photos }
}

test "each shape, rule and screen ends up where the file put it" (seed: u64) {
  for file in drawn_files(seed) { expect parse(file.text) == with_shapes(file.gallery) }
}

type Side = Int where 1 <= it <= 3_000_000_000

test "only a photo's shape is kept, whatever its size" (width: Side, height: Side, scale: Side) {
  expect parse("{three_photos}photo d {width * scale}x{height * scale}")
    == parse("{three_photos}photo d {width}x{height}")
}

test "whichever of Unicode's line breaks ends a line, nothing is silently lost" (seed: u64) {
  for file in drawn_files(seed) {
    lines = file.text.lines()
    for at in 1..lines.size {
      for ending in ["\r", "\u{B}", "\u{C}", "\u{85}", "\u{2028}", "\u{2029}"] {
        gallery = parse(lines[..at].join("\n") + ending + lines[at..].join("\n")) catch e {
          expect e.line_number == at
          continue
        }

        expect gallery == with_shapes(file.gallery)
      }
    }
  }
}

fn mistake_in(line: Str) -> Text {
  _ = parse(three_photos + line) catch e { return "{e.line_number else 0}: {e.message}" }
  "accepted"
}

test mistake_in {
  "picture d 3x2"                 => `5: expected photo, screen, pair or alone, and not "picture"`
  "photo d"                       => "5: expected photo NAME WIDTHxHEIGHT"
  "photo d 3:2"                   => `5: expected a size such as 6000x4000, and not "3:2"`
  "photo d 3x0"                   => "5: a width or a height can't be 0"
  "photo d 3x"                    => `5: expected a whole number of pixels, and not ""`
  "photo d 1.5x1"                 => `5: expected a whole number of pixels, and not "1.5"`
  "photo d 9223372036854775807x1" => "accepted"
  "photo d 9223372036854775808x1" => "5: 9223372036854775808 is too large"
  "photo a 3x2"                   => `5: there's already a photo named "a"`
  "photo '' 3x2"                  => "5: a photo's name can't be blank"
  "photo Ann's 3x2"               => "5: a quote is left open, or the line ends with a backslash"
  "screen 600 rows 200"           => `5: expected row heights such as 180-320, and not "200"`
  "screen 600 rows 300-200"       => `5: expected the lower row height first, and not "300-200"`
  "screen 600 rows 1-2 gap -1"    => `5: expected a whole number of pixels, and not "-1"`
  "pair a b c"                    => "5: expected pair NAME NAME"
  "pair a c"                      => `5: "a" and "c" aren't next to each other`
  "pair a a"                      => `5: "a" and "a" aren't next to each other`
  "pair a z"                      => `5: there's no photo named "z"`
  "alone"                         => "5: expected alone NAME"
  "alone z"                       => `5: there's no photo named "z"`
}

test "a screen's line has to have its rows first, and a value for each option" {
  rest =
    each("", " rows 1-2 gap", " rows 1-2 gap 1 alone", " rows 1-2 rows 1-2", " alone 1-2 rows 1-2")
  expect mistake_in("screen 600{rest}")
    == "5: expected screen WIDTH rows MIN-MAX, and perhaps gap PIXELS, alone MIN-MAX, fallback MIN-MAX"
}

fn mistake_in_options(options: Str) -> Text { mistake_in("screen 600 rows 200-400 {options}") }

test mistake_in_options {
  "alone 1-1 gap 8"               => "accepted"
  "gap 0 gap 0"                   => "5: gap is given twice"
  "alone 1-2 gap 8 alone 1-2"     => "5: alone is given twice"
  "alone 500"                     => `5: expected row heights such as 180-320, and not "500"`
  "alone gap"                     => `5: expected row heights such as 180-320, and not "gap"`
  "alone 2-1"                     => `5: expected the lower row height first, and not "2-1"`
  "fallback 200-400"              => "accepted"
  "fallback 201-900"              => `5: expected a fallback range that includes 200-400, and not "201-900"`
  "fallback 1-399"                => `5: expected a fallback range that includes 200-400, and not "1-399"`
  "fallback 900-1"                => `5: expected the lower row height first, and not "900-1"`
  "fallback 0-900"                => "5: a width or a height can't be 0"
  "fallback 1-900 fallback 1-900" => "5: fallback is given twice"
  "alone 0-1"                     => "5: a width or a height can't be 0"
}

test "a comment that ends with a lone carriage return doesn't swallow the next photo" {
  expect mistake_in("# From the old Mac\rphoto d 3x2\r")
    == "5: there's a line break here (U+000D) that isn't LF or CR LF"
}

expect parse("screen 6 rows 1-3") fails Mistake {
  line_number: none,
  message: "the gallery has no photos",
}

expect parse("photo a 3x2") fails Mistake {
  line_number: none,
  message: "the gallery has no screens",
}

test "a damaged file is read or refused, without a panic" (position: u16, new_byte: u8?) {
  var input = copy every_feature.bytes
  index = Int(position) % input.size
  if new_byte is some(byte) { input[index] = byte } else { input.truncate(index) }
  gallery = parse(input.utf8_lossy()) catch _ { return }
  expect not gallery.photos.is_empty() and not gallery.screens.is_empty()
}
