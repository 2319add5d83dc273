part of parser

spec fn Rule.is_given_by(self, words: [Text]) -> Bool {
  match self {
    :alone(name) => says_alone(words, name)
    :pair(first, second) => says_pair(words, first, second)
  }
}

spec fn Line.is_given_by(self, words: [Text]) -> Bool {
  opaque

  match self {
    :blank => words.size == 0
    :photo(photo) => is_kind(words, "photo")
      and gives_photo(words, photo.name, photo.width, photo.height)
      and not (photo.is_alone or photo.is_paired_with_next)
    :screen(screen) => is_kind(words, "screen") and gives_screen(words, screen)
    :rule(rule) => rule.is_given_by(words)
  }
}

// Whether the value follows this name wherever the first `count` options have it, and is none if
// they don't.
spec fn is_value_of(options: [Text], name: Str, count: Int, value: Str?) -> Bool {
  2 * count <= options.size
    and (value is none or any at in 0..count { options[2 * at] == name })
    and every at in 0..count {
      if options[2 * at] == name { value is some(given) and given == options[2 * at + 1] }
    }
}

spec fn Rule.isolates(self, name: Str) -> Bool { self is :alone(named) and named == name }

spec fn Rule.joins(self, a: Str, b: Str) -> Bool {
  self is :pair(first, second) and ((first == a and second == b) or (first == b and second == a))
}

// Whether these are the rules of the lines.
spec fn lists_rules(lines: [List<Text>], rules: [(Int, Rule)]) -> Bool {
  opaque

  (every rule in rules {
    any words in lines { rule.1.is_given_by(words) }
  })
    and every words in lines {
      if is_kind(words, "alone") or is_kind(words, "pair") {
        any rule in rules { rule.1.is_given_by(words) }
      }
    }
}

spec fn indexes(positions: Map<Text, Size>, photos: [Photo]) -> Bool {
  (every at, photo in photos { positions.get(photo.name) == at })
    and every name, at in positions { at < photos.size and photos[at].name == name }
}

spec fn differ_only_in_rules(a: [Photo], b: [Photo]) -> Bool {
  a.size == b.size and every at in 0..a.size {
    a[at].name == b[at].name and a[at].width == b[at].width and a[at].height == b[at].height
  }
}

// Whether the photos have had just the first `count` rules applied.
spec fn obey(photos: [Photo], rules: [(Int, Rule)], count: Int) -> Bool {
  count <= rules.size and every at, photo in photos {
    photo.is_alone == (any i in 0..count { rules[i].1.isolates(photo.name) })
      and photo.is_paired_with_next
        == (at + 1 < photos.size
          and any i in 0..count { rules[i].1.joins(photo.name, photos[at + 1].name) })
  }
}

proof fn one_more_line(
  lines: [List<Text>],
  words: List<Text>,
  line: Line,
  photos: [Photo],
  screens: [Screen],
  rules: [(Int, Rule)],
  number: Int,
) {
  require gives_photos(lines, photos), gives_screens(lines, screens), lists_rules(lines, rules)
  require line.is_given_by(words)
  claim gives_photos(lines + [words], if line is :photo(photo) { photos + [photo] } else { photos })
  claim gives_screens(
    lines + [words],
    if line is :screen(screen) { screens + [screen] } else { screens },
  )
  claim lists_rules(
    lines + [words],
    if line is :rule(rule) { rules + [(number, rule)] } else { rules },
  )
  claim if line is :photo(photo) { not (photo.is_alone or photo.is_paired_with_next) }
}

proof fn rules_are_given(
  lines: [List<Text>],
  rules: [(Int, Rule)],
  bare: [Photo],
  photos: [Photo],
) {
  require gives_photos(lines, bare), differ_only_in_rules(photos, bare)
  require lists_rules(lines, rules), obey(photos, rules, rules.size)
  claim gives_photos(lines, photos) and gives_rules(lines, photos)
}

proof fn nothing_else_divides(a: Pixels, b: Pixels) {
  spec divisor = a.gcd(b)
  spec rest = (a / divisor).gcd(b / divisor)

  claim rest == 1

  prove a % (rest * divisor) == 0 and b % (rest * divisor) == 0
}
