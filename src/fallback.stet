// Works out how few fallback rows a gallery can manage with, and which rows keep to that.
//
// A layout has the fewest just when each of its rows, with the fewest after it, adds up to the
// fewest from its start. So once the other rows are left out, every way to join the rest is a valid
// layout, and nothing that counts or compares layouts has to know about fallback rows.
import ./allowed { Allowed }
import ./gallery { Photo, Screen }
import ./validity { fallbacks_needed, fewest_fallbacks }

// For each position, the fewest fallback rows with which the photos from there on can be laid out,
// or none if they can't be.
pub type Budget { fewest_from: List<Size?> }

pub spec fn Budget.is_for(self, photos: [Photo], screen: Screen) -> Bool {
  opaque

  fallbacks_needed(photos, screen) is not none
    and @fewest_from.size == photos.size + 1
    and every start in 0..=photos.size {
      @fewest_from[start] == fewest_fallbacks(photos, screen, start, photos.size)
    }
}

// Returns none if the screen has no fallback range, or no layout even with it.
pub fn budget_for(photos: [Photo], screen: Screen, allowed: Allowed) -> Budget? {
  proved require allowed.is_for(photos, screen)
  claim result?.total() == fallbacks_needed(photos, screen)
  claim if result is some(budget) { budget.is_for(photos, screen) }

  if screen.fallback is none { return none }
  var fewest_from = List<Size?>.filled(photos.size + 1, none)
  fewest_from[photos.size] = 0
  for start in reverse 0..photos.size {
    // Each position's answer rests on those after it.
    invariant every later in start..=photos.size {
      fewest_from[later] == fewest_fallbacks(photos, screen, later, photos.size)
    }

    fewest_from[start] = fewest_at(photos, screen, allowed, start, fewest_from)
  }

  if fewest_from[0] is none { return none }
  Budget { fewest_from }
}

// The fewest fallback rows from `start` on, given those from each later position.
fn fewest_at(
  photos: [Photo],
  screen: Screen,
  allowed: Allowed,
  start: Size,
  fewest_from: [Size?],
) -> Size? {
  require start < photos.size, fewest_from.size == photos.size + 1
  proved require allowed.is_for(photos, screen)
  proved require every later in start + 1..=photos.size {
    fewest_from[later] == fewest_fallbacks(photos, screen, later, photos.size)
  }

  claim result == fewest_fallbacks(photos, screen, start, photos.size)

  last = allowed.last_end(start)
  var fewest: Size? = none
  for end in start + 1..last + 1 {
    invariant fewest == fewest_fallbacks(photos, screen, start, end - 1)

    rest = fewest_from[end] else continue
    if not allowed.has(photos, start, end) { continue }
    total = rest + Int(allowed.is_fallback(start, end))
    fewest = min(total, fewest else total)
  }

  proof validity.refused_rows_save_nothing(photos, screen, start, last, photos.size)
  fewest
}

pub fn Budget.total(self) -> Size { @fewest_from[0] else panic("a budget is for a layout") }

// Whether the photos from this row's start can't be laid out with their fewest fallback rows, if it
// comes first.
pub fn Budget.is_wasted_by(self, allowed: Allowed, start: Size, end: Size) -> Bool {
  rest = @fewest_from[end] else return true
  @fewest_from[start] != rest + Int(allowed.is_fallback(start, end))
}
