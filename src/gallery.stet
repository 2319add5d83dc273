// What the photographer supplies.
//
// A *position* is a place between photos: 0 is before the first, and the number of photos is after
// the last. A row goes from one position to a later one.

pub type Pixels = Int where it >= 1
pub type Gap = Int where it >= 0

pub data Photo {
  name: Text,
  width: Pixels,
  height: Pixels,
  is_alone: Bool = false,  // It needs a row to itself.
  is_paired_with_next: Bool = false,
}

// The heights from `min` to `max`, with both ends.
pub data Heights { min: Pixels, max: Pixels }

pub data Screen {
  width: Pixels,
  rows: Heights,
  gap: Gap = 0,               // It goes between neighbors in a row, and isn't scaled.
  alone: Heights? = none,     // The limits for the row of a photo that needs a row alone.
  fallback: Heights? = none,  // How far any other row may go outside `rows`, if it has to.
} where if fallback is some(range) { range.min <= rows.min and rows.max <= range.max }

pub data Gallery { photos: List<Photo>, screens: List<Screen> }

// Returns false for a position in the middle of a pair.
pub fn may_break(photos: [Photo], position: Size) -> Bool {
  require position <= photos.size

  position == 0 or position == photos.size or not photos[position - 1].is_paired_with_next
}
