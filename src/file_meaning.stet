// What a gallery file means, in the terms that the parser's claims use. None of this runs. It
// shares `shlex.split` with the code, so splitting a line into words is only tested.
import shlex
import ./gallery { Heights, Photo, Pixels, Screen }

pub spec fn words_of(line: Str) -> List<Text> { shlex.split(line, skip_comments: true) else [] }

pub spec fn is_kind(words: [Text], kind: Str) -> Bool { words.size > 0 and words[0] == kind }

pub spec fn spells_heights(word: Str, heights: Heights) -> Bool {
  (left, some(right)) = word.bytes.cut('-') else return false
  parsed_int(left) == heights.min and parsed_int(right) == heights.max
}

// Whether the word is a size that has this shape, and the shape is in lowest terms. So nothing is
// left to tell two sizes of one shape apart.
pub spec fn spells_shape(word: Str, width: Pixels, height: Pixels) -> Bool {
  (left, some(right)) = word.bytes.cut('x') else return false
  (some(full_width), some(full_height)) = (parsed_int(left), parsed_int(right)) else return false
  full_height > 0 and full_width * height == full_height * width and width.gcd(height) == 1
}

pub spec fn gives_photo(words: [Text], name: Str, width: Pixels, height: Pixels) -> Bool {
  opaque
  words.size == 3 and words[1] == name and spells_shape(words[2], width, height)
}

pub spec fn gives_screen(words: [Text], screen: Screen) -> Bool {
  opaque

  words.size >= 4
    and parsed_int(words[1]) == screen.width
    and spells_heights(words[3], screen.rows)
    and gives_options(words[4..], screen)
}

// Whether the screen has the value that follows each option's name, and no other options.
pub spec fn gives_options(words: [Text], screen: Screen) -> Bool {
  words.size % 2 == 0
    and (every at in 0..words.size / 2 { gives_option(words[2 * at], words[2 * at + 1], screen) })
    and (screen.gap == 0 or names_option(words, "gap"))
    and (screen.alone is none or names_option(words, "alone"))
    and (screen.fallback is none or names_option(words, "fallback"))
}

spec fn gives_option(name: Str, value: Str, screen: Screen) -> Bool {
  (name == "gap" and parsed_int(value) == screen.gap)
    or (name == "alone" and screen.alone is some(heights) and spells_heights(value, heights))
    or (name == "fallback" and screen.fallback is some(heights) and spells_heights(value, heights))
}

spec fn names_option(words: [Text], name: Str) -> Bool {
  any at in 0..words.size / 2 { words[2 * at] == name }
}

pub spec fn says_alone(words: [Text], name: Str) -> Bool {
  words.size == 2 and words[0] == "alone" and words[1] == name
}

pub spec fn says_pair(words: [Text], a: Str, b: Str) -> Bool {
  words.size == 3
    and words[0] == "pair"
    and ((words[1] == a and words[2] == b) or (words[1] == b and words[2] == a))
}

// Whether these are the photos of the lines, in order.
pub spec fn gives_photos(lines: [List<Text>], photos: [Photo]) -> Bool {
  opaque

  given = lines.filter(words => is_kind(words, "photo"))
  given.size == photos.size and every at, photo in photos {
    gives_photo(given[at], photo.name, photo.width, photo.height)
  }
}

// Whether these are the screens of the lines, in order.
pub spec fn gives_screens(lines: [List<Text>], screens: [Screen]) -> Bool {
  opaque

  given = lines.filter(words => is_kind(words, "screen"))
  given.size == screens.size and every at, screen in screens { gives_screen(given[at], screen) }
}

// Whether each photo is alone, or is paired with the next, just when some line says so.
pub spec fn gives_rules(lines: [List<Text>], photos: [Photo]) -> Bool {
  opaque

  every at, photo in photos {
    photo.is_alone == (any words in lines { says_alone(words, photo.name) })
      and photo.is_paired_with_next
        == (at + 1 < photos.size
          and any words in lines { says_pair(words, photo.name, photos[at + 1].name) })
  }
}
