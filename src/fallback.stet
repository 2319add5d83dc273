// Works out how few fallback rows a gallery can manage with, and which rows keep to that.
//
// Once the other rows are left out, every way to join the rest is a valid layout, so nothing that
// counts or compares layouts has to know about fallback rows. validity.stet defines the terms,
// under the same names.
import ./allowed { Allowed }
import ./gallery { Photo, Screen }
import ./validity { fallbacks_needed, fewest_fallbacks }

// Each list has an item for each position.
pub type Budget {
  // The fewest fallback rows with which the photos from there on can be laid out, or none if they
  // can't be.
  fewest_from: List<Size?>,

  // Whether a valid layout has a cut there. From anywhere else, the fewest may take rows of
  // thousands of photos, which nobody needs to have measured.
  is_valid_cut: List<Bool>,
}

pub spec fn Budget.is_for(self, photos: [Photo], screen: Screen) -> Bool {
  opaque

  fallbacks_needed(photos, screen) is not none
    and are_the_fewest(@fewest_from, photos, screen)
    and are_the_valid_cuts(@is_valid_cut, photos, screen)
}

spec fn are_the_fewest(list: [Size?], photos: [Photo], screen: Screen) -> Bool {
  list.size == photos.size + 1 and every start in 0..=photos.size {
    list[start] == fewest_fallbacks(photos, screen, start, photos.size)
  }
}

spec fn are_the_valid_cuts(list: [Bool], photos: [Photo], screen: Screen) -> Bool {
  list.size == photos.size + 1
    and every at in 0..=photos.size { list[at] == validity.is_valid_cut(photos, screen, at) }
}

// Returns none if the screen has no fallback range, or no layout even with it.
pub fn budget_for(photos: [Photo], screen: Screen, allowed: Allowed) -> Budget? {
  proved require allowed.is_for(photos, screen)
  claim result?.fallbacks_needed() == fallbacks_needed(photos, screen)
  claim if result is some(budget) { budget.is_for(photos, screen) }

  if screen.fallback is none { return none }
  var fewest_from = List<Size?>.filled(photos.size + 1, none)
  fewest_from[photos.size] = 0
  for start in reverse 0..photos.size {
    // Each position's answer rests on those after it.
    invariant every later in start..=photos.size {
      fewest_from[later] == fewest_fallbacks(photos, screen, later, photos.size)
    }

    fewest_from[start] = fewest_at(photos, screen, allowed, start, fewest_from)
  }

  if fewest_from[0] is none { return none }
  is_valid_cut = valid_cuts(photos, screen, allowed, fewest_from)
  Budget { fewest_from, is_valid_cut }
}

// The fewest fallback rows from `start` on, given those from each later position.
fn fewest_at(
  photos: [Photo],
  screen: Screen,
  allowed: Allowed,
  start: Size,
  fewest_from: [Size?],
) -> Size? {
  require start < photos.size, fewest_from.size == photos.size + 1
  proved require allowed.is_for(photos, screen)
  proved require every later in start + 1..=photos.size {
    fewest_from[later] == fewest_fallbacks(photos, screen, later, photos.size)
  }

  claim result == fewest_fallbacks(photos, screen, start, photos.size)

  last = allowed.last_end(start)
  var fewest: Size? = none
  for end in start + 1..last + 1 {
    invariant fewest == fewest_fallbacks(photos, screen, start, end - 1)

    rest = fewest_from[end] else continue
    if not allowed.has(photos, start, end) { continue }
    total = rest + Int(allowed.is_fallback(start, end))
    fewest = min(total, fewest else total)
  }

  proof validity.refused_rows_save_nothing(photos, screen, start, last, photos.size)
  fewest
}

fn valid_cuts(
  photos: [Photo],
  screen: Screen,
  allowed: Allowed,
  fewest_from: [Size?],
) -> List<Bool> {
  proved require allowed.is_for(photos, screen), are_the_fewest(fewest_from, photos, screen)
  claim are_the_valid_cuts(result, photos, screen)

  var is_valid_cut = List.filled(photos.size + 1, false)
  is_valid_cut[0] = true
  for start in 0..photos.size {
    invariant every end in 0..=photos.size {
      is_valid_cut[end]
        == (end == 0 or any last in 0..start {
          validity.is_valid_cut(photos, screen, last)
            and validity.keeps_to_fewest(photos, screen, last, end)
        })
    }

    if not is_valid_cut[start] { continue }
    for end in start + 1..allowed.last_end(start) + 1 {
      if keeps_to_fewest(photos, allowed, fewest_from, start, end) { is_valid_cut[end] = true }
    }
  }

  is_valid_cut
}

// Whether the row is allowed, and the photos from its start can be laid out with their fewest
// fallback rows if it comes first.
fn keeps_to_fewest(
  photos: [Photo],
  allowed: Allowed,
  fewest_from: [Size?],
  start: Size,
  end: Size,
) -> Bool {
  rest = fewest_from[end] else return false
  fewest_from[start] == rest + Int(allowed.is_fallback(start, end))
    and allowed.has(photos, start, end)
}

pub fn Budget.fallbacks_needed(self) -> Size {
  @fewest_from[0] else panic("a budget is for a layout")
}

// Whether some layout with the fewest fallback rows has this row.
pub fn Budget.is_valid_row(
  self,
  photos: [Photo],
  allowed: Allowed,
  start: Size,
  end: Size,
) -> Bool {
  @is_valid_cut[start] and keeps_to_fewest(photos, allowed, @fewest_from, start, end)
}
