// Why it makes no difference to which layouts are valid whether lone rows count as fallback rows:
// every layout has the same ones.
part of validity

// How many of the photos from `start` on have a lone row that's outside `rows`.
spec fn lone_outside_count(photos: [Photo], screen: Screen, start: Int) -> Int {
  decreases photos.size - start
  claim result >= 0

  if not (0 <= start < photos.size) { return 0 }
  Int(photos[start].is_alone and is_outside_rows(photos, screen, start, start + 1))
    + lone_outside_count(photos, screen, start + 1)
}

proof fn no_lone_row_is_outside(photos: [Photo], screen: Screen, start: Int) {
  require 0 <= start
  decreases photos.size - start
  claim (lone_outside_count(photos, screen, start) == 0) == every at in start..photos.size {
    if photos[at].is_alone { not is_outside_rows(photos, screen, at, at + 1) }
  }

  if start < photos.size { no_lone_row_is_outside(photos, screen, start + 1) }
}

proof fn other_photos_add_nothing(photos: [Photo], screen: Screen, start: Int, end: Int) {
  require 0 <= start <= end <= photos.size, every at in start..end { not photos[at].is_alone }
  decreases end - start
  claim lone_outside_count(photos, screen, start) == lone_outside_count(photos, screen, end)

  if start < end { other_photos_add_nothing(photos, screen, start + 1, end) }
}

proof fn lone_rows_add_the_same(photos: [Photo], screen: Screen, cuts: [Int], start: Int) {
  require screen.fallback is not none, is_allowed_from(photos, screen, cuts, start)
  decreases cuts.size
  claim outside_count(photos, screen, cuts)
    == fallback_count(photos, screen, cuts) + lone_outside_count(photos, screen, start)

  if cuts.size < 2 { return }
  lone_rows_add_the_same(photos, screen, cuts[1..], cuts[1])
  if not is_lone_row(photos, start, cuts[1]) {
    other_photos_add_nothing(photos, screen, start, cuts[1])
  }
}
