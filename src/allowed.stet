// Finds which rows are allowed, and which of those are fallback rows, without measuring each one.
//
// A range that goes down to 1 px allows thousands of rows from each position, whose heights are
// fractions with thousands of digits. But a row only gets shorter as photos are added, so the rows
// from one position that are within a range are next to each other, and two numbers describe them.
import big { Integer }
import ./faults { fault }
import ./gallery { Heights, Photo, Pixels, Screen, may_break }
import ./measuring { row_of_one }
import ./validity { common_height, height_numerator, is_allowed_row, is_fallback_row, joint_width }

part proofs/allowed

// The rows from some position that end after `after`, and no later than `last`.
type Ends { after: Size, last: Size }

fn Ends.has(self, end: Size) -> Bool { @after < end <= @last }

// Each list has an item for each position that a row could start at. They take no account of pairs.
pub type Allowed { within_limits: List<Ends>, not_fallback: List<Ends> }

pub fn Allowed.new(photos: [Photo], screen: Screen) -> Allowed {
  claim result.is_for(photos, screen)

  var not_fallback = ends_within(photos, screen, screen.rows)
  var within_limits = if screen.fallback is some(range) {
    ends_within(photos, screen, range)
  } else {
    not_fallback
  }

  for start, photo in photos {
    invariant within_limits.size == photos.size and not_fallback.size == photos.size
    invariant every at in 0..photos.size {
      if at < start or not photos[at].is_alone {
        tells_the_rows(within_limits[at], not_fallback[at], photos, screen, at)
      }
    }

    // A lone photo has just one row, which may have limits of its own and is never a fallback row.
    if not photo.is_alone { continue }
    fits = fault(photos, screen, row_of_one(photos, screen, start)) is none
    within_limits[start] = Ends { after: start, last: start + Int(fits) }
    not_fallback[start] = within_limits[start]
  }

  Allowed { within_limits, not_fallback }
}

// No allowed row from `start` ends after this.
pub fn Allowed.last_end(self, start: Size) -> Size { @within_limits[start].last }

pub fn Allowed.has(self, photos: [Photo], start: Size, end: Size) -> Bool {
  @within_limits[start].has(end) and may_break(photos, start) and may_break(photos, end)
}

// The row has to be an allowed one.
pub fn Allowed.is_fallback(self, start: Size, end: Size) -> Bool {
  not @not_fallback[start].has(end)
}

// For each start, the rows that are within these heights, and put nothing beside a lone photo.
fn ends_within(photos: [Photo], screen: Screen, heights: Heights) -> List<Ends> {
  claim result.size == photos.size
  claim every start, ends in result { ends.are_within(photos, screen, heights, start) }

  too_tall = longest_rows(photos, screen, :higher_than, heights.max)
  tall_enough = longest_rows(photos, screen, :at_least, heights.min)
  List.filled_by(photos.size, start => Ends { after: too_tall[start], last: tall_enough[start] })
}

type Comparison = at_least | higher_than

// For each start, where the longest row ends that puts nothing beside a lone photo, and compares
// like this with the height. If there's no such row, it's the start.
//
// A later start never has an earlier end, so each photo joins the strip once, and leaves it once.
fn longest_rows(
  photos: [Photo],
  screen: Screen,
  comparison: Comparison,
  height: Pixels,
) -> List<Size> {
  spec goal = Goal { photos, screen, comparison, height }
  claim result.size == photos.size and every start, end in result { goal.is_longest(start, end) }

  var found = List<Size>(), strip = Strip(screen, height), end: Size = 0
  for start in 0..photos.size {
    invariant found.size == start and every at, last in found { goal.is_longest(at, last) }
    invariant goal.is_strip(strip, start, end) and goal.is_on_the_way(start, end)

    while end < photos.size and strip.is_high_enough(comparison) {
      invariant goal.is_strip(strip, start, end) and goal.is_on_the_way(start, end)

      if end > start and (photos[start].is_alone or photos[end].is_alone) { break }
      spec before = strip
      strip.add(photos[end])
      proof strip_grows(goal, before, strip, start, end)
      end += 1
    }

    found.push(if strip.is_high_enough(comparison) { end } else { end - 1 })
    proof longest_is_found(goal, start, end)
    proof next_is_on_the_way(goal, start, end)
    spec full = strip
    strip.remove(photos[start])
    proof strip_shrinks(goal, full, strip, start, end)
  }

  found
}

// Photos side by side at one height, which leave `spare / scale` of the screen's width. If that's
// positive their row is higher than this, and if it's negative their row is lower.
type Strip { height: Pixels, gap: Int, spare: Integer, scale: Integer }

// Each photo takes a gap, and the first needs none.
fn Strip.new(screen: Screen, height: Pixels) -> Strip {
  spare = Integer.from_int(screen.width).add_int(screen.gap)
  Strip { height, gap: screen.gap, spare, scale: Integer.from_int(1) }
}

fn Strip.is_high_enough(self, comparison: Comparison) -> Bool {
  match comparison {
    :at_least => @spare.sign() >= 0
    :higher_than => @spare.sign() > 0
  }
}

fn Strip.add(edit self, photo: Photo) {
  claim @is_with(old self, photo)

  @spare = @spare.mul_int(photo.height).sub(@scale.mul(@room_for(photo)))
  @scale = @scale.mul_int(photo.height)
}

// This undoes `add` exactly, so the numbers are only as long as the photos in the strip make them.
fn Strip.remove(edit self, photo: Photo) {
  claim @is_without(old self, photo)

  @scale = divided(@scale, photo.height)
  @spare = divided(@spare.add(@scale.mul(@room_for(photo))), photo.height)
}

// The width that a photo and its gap take, times the photo's own height.
fn Strip.room_for(self, photo: Photo) -> Integer {
  Integer.from_i128(i128(@height) * photo.width + i128(@gap) * photo.height)
}

fn divided(multiple: Integer, divisor: Pixels) -> Integer {
  claim result.value() == multiple.value().floor_div(divisor)

  division = multiple.div_rem_floor(Integer.from_int(divisor)) else panic("a height isn't 0")
  division.quotient
}
