// Finds the runs of photos that make a valid row on one screen.
//
// A *position* is a place between photos: 0 is before the first, and the number of photos is after
// the last. A row goes from one position to a later one.
import big { Integer }
import ./fraction { Fraction }
import ./gallery { Photo, Screen }

// The photos `start..end`, and their height once they're scaled to fill the screen's width.
pub data Row { start: Size, end: Size, height: Fraction }

// Why a row isn't valid. Each number is a photo's index.
pub type Fault = splits_pair(first: Size) | crowds(loner: Size) | too_tall | too_short

// The valid rows of a gallery on one screen.
pub type Rows {
  pub readonly photos: List<Photo>,
  pub readonly screen: Screen,
  pub readonly starting_at: List<List<Row>>,  // Each list has the row with fewest photos first.
}

pub fn Rows.new(photos: [Photo], screen: Screen) -> Rows {
  var starting_at = List<List<Row>>()
  for start in 0..photos.size { starting_at.push(valid_rows(photos, screen, start)) }
  Rows { photos, screen, starting_at }
}

fn valid_rows(photos: [Photo], screen: Screen, start: Size) -> List<Row> {
  candidates(photos, screen, start).filter(row => fault(photos, screen, row) is none)
}

// Returns the rows of one photo, two photos and so on from `start`, up to and including the first
// that's too short. More photos would only make it shorter.
pub fn candidates(photos: [Photo], screen: Screen, start: Size) -> List<Row> {
  var found = List<Row>(), aspect_ratio = Fraction.zero()
  for last in start..photos.size {
    aspect_ratio = aspect_ratio.plus_ratio(photos[last].width, photos[last].height)
    room = Integer.from_int(screen.width).sub(Integer.from_int(screen.gap).mul_int(last - start))
    height = Fraction.quotient(room, aspect_ratio)
    is_too_short = height.is_below(screen.min_height)
    found.push(Row { start, end: last + 1, height })
    if is_too_short { break }
  }

  found
}

pub fn fault(photos: [Photo], screen: Screen, row: Row) -> Fault? {
  require row.start < row.end <= photos.size

  if not may_break(photos, row.start) { return :splits_pair(row.start - 1) }
  if not may_break(photos, row.end) { return :splits_pair(row.end - 1) }
  if row.end - row.start > 1 {
    for at in row.start..row.end {
      if photos[at].is_alone { return :crowds(at) }
    }
  }

  if row.height.is_above(screen.max_height) { return :too_tall }
  if row.height.is_below(screen.min_height) { return :too_short }
  none
}

// Returns false for a position in the middle of a pair.
pub fn may_break(photos: [Photo], position: Size) -> Bool {
  require position <= photos.size

  position == 0 or position == photos.size or not photos[position - 1].is_paired_with_next
}
