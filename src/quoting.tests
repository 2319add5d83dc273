// That no name is mangled, on its way in through the parser or out into a report.
import random { Rng }
import ./parser

// What decides where a backslash is, and each kind of character that can come after it.
const pieces = [
  `\`,
  `\`,
  `\`,
  `\`,
  "'",
  `"`,
  "$",
  "$'",
  "#",
  " ",
  "\t",
  "n",
  "Z",
  "7",
  "_",
  "é",
  ".",
  ":",
  "\u{A0}",
]

fn drawn_text(choices: [Str], max_count: Int, edit rng: Rng) -> Text {
  List.filled_by(rng.between(1, max_count), _ => choices[rng.below(choices.size)]).join("")
}

fn is_refused_for_a_backslash(line: Str) -> Bool {
  _ = parser.parse("screen 6 rows 1-6\n{line}") catch e {
    return e.message.contains("in single quotes")
  }

  false
}

// Whether the line has a backslash that escapes part of a name, as shlex itself sees it: the line
// could end just before that backslash, but not just after it.
fn loses_a_backslash(line: Str) -> Bool {
  any at in 0..line.size - 1 {
    line[at] == '\\'
      and line[at + 1] is 'a'..='z' | 'A'..='Z' | '0'..='9' | '_' | 128..=255
      and shlex.split(line[..at], skip_comments: true) is not none
      and shlex.split(line[..at + 1], skip_comments: true) is none
  }
}

test "a line is refused for a backslash just if a name would lose one" (seed: u64) {
  var rng = random.new(seed)
  for _ in 0..300 {
    written = drawn_text(pieces, 9, edit rng)
    line = "photo {written} 3x2"
    expect is_refused_for_a_backslash(line) == loses_a_backslash(line)
  }
}

test quoted {
  "IMG_01.jpg"    => "IMG_01.jpg"
  "pier, at dusk" => "'pier, at dusk'"
  "a\u{1b}[2J"    => "'a\u{FFFD}[2J'"
}

fn read_back(printed: Str) -> Text {
  parser.parse("screen 6 rows 1-6\nphoto {printed} 1x1\nalone {printed}").photos[0].name
}

test "a printed name reads back the same, and shows all but its apostrophes as they are" (
  seed: u64,
) {
  printable = pieces.filter(piece => piece != "\t")
  var rng = random.new(seed)
  for _ in 0..100 {
    actual = drawn_text(printable, 6, edit rng)
    if actual.is_blank() { continue }
    expect read_back(quoted(actual)) == actual
    expect actual.split('\'').all(part => quoted(actual).contains(part))
  }
}

// These are Unicode's controls, its line and paragraph separators, and its direction marks.
fn is_control_code(code: Int) -> Bool {
  code is 0..=0x1F | 0x7F..=0x9F | 0x61C | 0x200E | 0x200F | 0x2028..=0x202E | 0x2066..=0x2069
}

test "every character but a control character reads back the same" {
  for first in 0..0x11_0000 by 0x1000 {
    var actual = ""
    for code in first..first + 0x1000 {
      char = Char.of(u32(code)) else continue
      if is_control_code(code) {
        expect quoted("{char}") == "'\u{FFFD}'"
      } else {
        actual.push_char(char)
      }
    }

    expect read_back(quoted(actual)) == actual
  }
}
