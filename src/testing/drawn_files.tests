// Draws a gallery, and writes it as a file in any of the ways that README.md and NOTES.md allow.
import random { Rng }
import ../gallery { Gallery, Photo, Screen }
import ./samples { varied_photos, varied_screen, with_options }

pub data DrawnFile { text: Text, gallery: Gallery, printed_names: List<Text> }

// Names that could be mistaken for one another, or for some other part of a line.
table Name   | actual: Str  | printed: Str | also_written: Str {
  letter     | "a"          | "a"          | `"a"`
  capital    | "A"          | "A"          | `'A'`
  longer     | "ab"         | "ab"         | `a"b"`
  padded     | "a "         | "'a '"       | `"a "`
  spaced     | "a b"        | "'a b'"      | `a\ b`
  keyword    | "pair"       | "pair"       | `'pair'`
  number     | "2"          | "2"          | `'2'`
  shape      | "3x2"        | "3x2"        | `"3x2"`
  hash       | "#1"         | "'#1'"       | `\#1`
  inner_hash | "a#1"        | "'a#1'"      | `a#1`
  apostrophe | "Ann's"      | `'Ann'\''s'` | `"Ann's"`
  backslash  | `a\b`        | `'a\b'`      | `a\\b`
  accented   | "été"        | "'été'"      | `été`
  file       | "IMG_01.jpg" | "IMG_01.jpg" | `"IMG_01.jpg"`
}

pub fn drawn_files(seed: u64) -> List<DrawnFile> {
  var rng = random.new(seed)
  List.filled_by(8, _ => drawn_file(edit rng))
}

fn drawn_file(edit rng: Rng) -> DrawnFile {
  var names = Name.all.map(name => name)
  rng.shuffle(edit names)
  var photos = varied_photos(edit rng, 12)
  for at in 0..photos.size { photos[at].name = names[at].actual }
  photos[photos.size - 1].is_paired_with_next = false
  var screens = List.filled_by(rng.between(1, 3), _ => varied_screen(edit rng))
  for edit screen in screens {
    if rng.chance(0.5) { screen = with_options(screen, edit rng) }
  }

  if rng.chance(0.2) { screens.push(screens[0]) }

  photo_lines = List.filled_by(photos.size, at => {
    size = "{photos[at].width}x{photos[at].height}"
    line(["photo", spelled(names[at], edit rng), size], edit rng)
  })

  screen_lines = screens.map(screen => screen_line(screen, edit rng))
  ordered = interleaved(photo_lines, screen_lines, edit rng)
  var unordered = rule_lines(photos, names, edit rng) + ["", " \t", "# alone a", "#photo z 1x1"]
  rng.shuffle(edit unordered)

  ending = if rng.chance(0.3) { "\r\n" } else { "\n" }
  var text = interleaved(ordered, unordered, edit rng).join(ending)
  if rng.chance(0.5) { text.add(ending) }
  if rng.chance(0.2) { text.insert(0, "\u{FEFF}") }
  printed_names = names[..photos.size].map(name => "{name.printed}")
  DrawnFile { text, gallery: Gallery { photos, screens }, printed_names }
}

// Each rule is given up to three times, and a pair in either order.
fn rule_lines(photos: [Photo], names: [Name], edit rng: Rng) -> List<Text> {
  var lines = List<Text>()
  for at, photo in photos {
    for _ in 0..rng.between(1, 3) {
      name = spelled(names[at], edit rng)
      if photo.is_alone { lines.push(line(["alone", name], edit rng)) }
      if photo.is_paired_with_next {
        var words: List<Text> = ["pair", name, spelled(names[at + 1], edit rng)]
        rng.shuffle(edit words[1..])
        lines.push(line(words, edit rng))
      }
    }
  }

  lines
}

fn screen_line(screen: Screen, edit rng: Rng) -> Text {
  heights = "{screen.rows.min}-{screen.rows.max}"
  var options = List<List<Text>>()
  if screen.gap > 0 or rng.chance(0.3) { options.push(["gap", "{screen.gap}"]) }
  if screen.alone is some(range) { options.push(["alone", "{range.min}-{range.max}"]) }
  if screen.fallback is some(range) { options.push(["fallback", "{range.min}-{range.max}"]) }
  rng.shuffle(edit options)
  var words: List<Text> = ["screen", "{screen.width}", "rows", heights]
  for option in options { words.extend(option) }
  line(words, edit rng)
}

fn spelled(name: Name, edit rng: Rng) -> Text {
  if rng.chance(0.5) { name.printed } else { name.also_written }
}

fn line(words: [Text], edit rng: Rng) -> Text {
  indent = ["", "", "  ", "\t"][rng.below(4)]
  separator = [" ", " ", "   ", "\t"][rng.below(4)]
  ending = ["", "", " ", " # Ann's gap 9"][rng.below(4)]
  "{indent}{words.join(separator)}{ending}"
}

// Mixes two lists, and keeps the order of each.
fn interleaved(first: [Text], second: [Text], edit rng: Rng) -> List<Text> {
  var mixed = List<Text>(), i = 0, j = 0
  for left in reverse 1..=first.size + second.size {
    if rng.below(left) < first.size - i {
      mixed.push(first[i])
      i += 1
    } else {
      mixed.push(second[j])
      j += 1
    }
  }

  mixed
}

test "the drawn files often have chained pairs, a photo with both rules, and several screens" {
  galleries = List
    .filled_by(50, seed => drawn_files(u64(seed)))
    .flat_map(files => files.map(file => file.gallery))
  expect galleries.count(each => {
    any at in 1..each.photos.size {
      each.photos[at - 1].is_paired_with_next and each.photos[at].is_paired_with_next
    }
  }) >= 10

  expect galleries.count(
    each => each.photos.any(photo => photo.is_alone and photo.is_paired_with_next)
  ) >= 5
  expect galleries.count(each => each.screens.size >= 3) >= 50
}
