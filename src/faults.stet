// Says why a row isn't allowed.
import ./gallery { Photo, Screen, may_break }
import ./measuring { Row, stays_too_short }
import ./validity { is_allowed_row, is_hopeless, is_inside_pair, is_too_short, is_too_tall }

// Why a row isn't allowed. Each number is a photo's index.
pub type Fault = splits_pair(first: Size) | crowds(loner: Size) | too_tall | too_short

// Whether the row `start..end` really has this fault.
pub spec fn Fault.is_true_of(self, photos: [Photo], screen: Screen, start: Int, end: Int) -> Bool {
  opaque

  match self {
    :splits_pair(first) =>
      (first + 1 == start or first + 1 == end) and is_inside_pair(photos, first + 1)
    :crowds(loner) =>
      end - start > 1 and start <= loner < end <= photos.size and photos[loner].is_alone
    :too_tall => is_too_tall(photos, screen, start, end)
    :too_short => is_too_short(photos, screen, start, end)
  }
}

// Of a row's faults, those that no more photos could mend come first, since they explain the longer
// rows too.
pub fn fault(photos: [Photo], screen: Screen, row: Row) -> Fault? {
  require row.start < row.end <= photos.size
  claim if row.has_true_height(photos, screen) {
    (result is none) == is_allowed_row(photos, screen, row.start, row.end)
      and if result is some(found) { found.is_true_of(photos, screen, row.start, row.end) }
  }

  claim every end in row.end..=photos.size {
    if row.has_true_height(photos, screen) and is_hopeless(photos, screen, row.start, row.end) {
      result is some(found) and found.is_true_of(photos, screen, row.start, end)
    }
  } by {
    stays_too_short(photos, screen, row.start, row.end, end)
  }

  if row.end - row.start > 1 {
    for at in row.start..row.end {
      if photos[at].is_alone { return :crowds(at) }
    }
  }

  if row.is_short(photos, screen) { return :too_short }
  if not may_break(photos, row.start) { return :splits_pair(row.start - 1) }
  if not may_break(photos, row.end) { return :splits_pair(row.end - 1) }
  if row.is_tall(photos, screen) { return :too_tall }
  none
}
