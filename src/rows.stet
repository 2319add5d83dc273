// Finds the runs of photos that make a valid row on one screen. A row is *allowed* if it has no
// fault, and *valid* if it wastes no fallback rows either.
//
// A *position* is a place between photos: 0 is before the first, and the number of photos is after
// the last. A row goes from one position to a later one.
import big { Integer }
import ./fraction { Fraction }
import ./gallery { Heights, Photo, Screen }
import ./ratio
import ./spans { Spans }
import ./validity {
  common_height, fallbacks_needed, height_numerator, is_allowed_row, is_fallback_row, is_hopeless,
  is_inside_pair, is_lone_row, is_too_short, is_too_tall, is_valid_row, joint_width, limits_of,
}

part proofs/rows

// The photos `start..end`, and their height once they're scaled to fill the screen's width.
pub data Row { start: Size, end: Size, height: Fraction }

// Why a row isn't allowed. Each number is a photo's index.
pub type Fault = splits_pair(first: Size) | crowds(loner: Size) | too_tall | too_short

// Whether the row `start..end` really has this fault.
pub spec fn Fault.is_true_of(self, photos: [Photo], screen: Screen, start: Int, end: Int) -> Bool {
  opaque

  match self {
    :splits_pair(first) =>
      (first + 1 == start or first + 1 == end) and is_inside_pair(photos, first + 1)
    :crowds(loner) =>
      end - start > 1 and start <= loner < end <= photos.size and photos[loner].is_alone
    :too_tall => is_too_tall(photos, screen, start, end)
    :too_short => is_too_short(photos, screen, start, end)
  }
}

// The valid rows of a gallery on one screen.
pub type Rows {
  pub readonly photos: List<Photo>,
  pub readonly screen: Screen,
  pub readonly starting_at: List<List<Row>>,  // Each list has the row with fewest photos first.
  pub readonly fallbacks_needed: Size?,       // It's none without a fallback range or a layout.
}
  claim @fallbacks_needed == fallbacks_needed(@photos, @screen)
  claim @starting_at.size == @photos.size
  claim every start in 0..@photos.size {
    lists_valid_rows(@starting_at[start], @photos, @screen, start)
  }

// Whether the list has every valid row from `start` just once, in order, and nothing else.
pub spec fn lists_valid_rows(list: [Row], photos: [Photo], screen: Screen, start: Int) -> Bool {
  (every row in list {
    row.start == start and is_valid_row(photos, screen, start, row.end)
  })
    and (every row in list { row.has_true_height(photos, screen) })
    and (every j in 0..list.size {
      every i in 0..j { list[i].end < list[j].end }
    })
    and every end in 0..=photos.size {
      if is_valid_row(photos, screen, start, end) {
        any row in list { row.end == end }
      }
    }
}

pub spec fn Row.has_true_height(self, photos: [Photo], screen: Screen) -> Bool {
  opaque
  @height.equals(height_numerator(photos, screen, @start, @end), joint_width(photos, @start, @end))
}

pub fn Rows.new(photos: [Photo], screen: Screen) -> Rows {
  claim result.photos == photos and result.screen == screen

  Rows.of(Spans(photos, screen))
}

pub fn Rows.of(take spans: Spans) -> Rows {
  claim result.photos == (old spans).photos and result.screen == (old spans).screen

  var starting_at = List<List<Row>>()
  for start in 0..spans.photos.size { starting_at.push(valid_rows(spans, start)) }
  fallbacks_needed = spans.fallback_total()
  Rows { photos: spans.photos, screen: spans.screen, starting_at, fallbacks_needed }
}

fn valid_rows(spans: Spans, start: Size) -> List<Row> {
  require start < spans.photos.size
  claim lists_valid_rows(result, spans.photos, spans.screen, start)

  photos = spans.photos
  var valid = List<Row>(), aspect_ratio = Fraction.zero(), next = start
  ends = spans.valid_ends(start)
  for at, end in ends {
    invariant valid.size == at and next == if at == 0 { start } else { ends[at - 1] }
    invariant every i, row in valid {
      row.start == start and row.end == ends[i] and row.has_true_height(photos, spans.screen)
    }

    invariant aspect_ratio.equals(
      joint_width(photos, start, next),
      common_height(photos, start, next),
    )

    while next < end {
      invariant start <= next <= end
      invariant aspect_ratio.equals(
        joint_width(photos, start, next),
        common_height(photos, start, next),
      )

      aspect_ratio = aspect_ratio.plus_ratio(photos[next].width, photos[next].height)
      next += 1
    }

    valid.push(measured(photos, spans.screen, start, end, aspect_ratio))
  }

  valid
}

// The row `start..end`, given the sum of its photos' aspect ratios.
fn measured(
  photos: [Photo],
  screen: Screen,
  start: Size,
  end: Size,
  aspect_ratio: Fraction,
) -> Row {
  proved require start < end <= photos.size
  proved require aspect_ratio.equals(
    joint_width(photos, start, end),
    common_height(photos, start, end),
  )
  claim result.start == start and result.end == end and result.has_true_height(photos, screen)

  room = Integer.from_int(screen.width).sub(Integer.from_int(screen.gap).mul_int(end - start - 1))
  Row { start, end, height: Fraction.quotient(room, aspect_ratio) }
}

// Returns the rows of one photo, two photos and so on from `start`, up to and including the first
// that crowds a lone photo, or is too short and isn't a lone row. More photos couldn't mend that.
pub fn candidates(photos: [Photo], screen: Screen, start: Size) -> List<Row> {
  require start < photos.size
  claim not result.is_empty() and start + result.size <= photos.size
  claim every i, row in result {
    row.start == start and row.end == start + i + 1 and row.has_true_height(photos, screen)
  }

  claim start + result.size == photos.size
    or is_hopeless(photos, screen, start, start + result.size)
  claim every end in start + result.size + 1..=photos.size {
    is_hopeless(photos, screen, start, end)
  }

  // No time is spent past a row that's hopeless.
  claim every end in start + 1..start + result.size { not is_hopeless(photos, screen, start, end) }

  var found = List<Row>(), aspect_ratio = Fraction.zero()
  for last in start..photos.size {
    invariant aspect_ratio.equals(
      joint_width(photos, start, last),
      common_height(photos, start, last),
    )

    aspect_ratio = aspect_ratio.plus_ratio(photos[last].width, photos[last].height)
    row = measured(photos, screen, start, last + 1, aspect_ratio)
    is_crowded = last > start and (photos[start].is_alone or photos[last].is_alone)
    is_last = is_crowded or (row.is_short(photos, screen) and not row.is_lone(photos, screen))
    found.push(row)
    if is_last {
      prove every end in last + 1..=photos.size { is_hopeless(photos, screen, start, end) } by {
        stays_too_short(photos, screen, start, last + 1, end)
      }

      break
    }
  }

  found
}

// Of a row's faults, those that no more photos could mend come first, since they explain the longer
// rows too.
pub fn fault(photos: [Photo], screen: Screen, row: Row) -> Fault? {
  require row.start < row.end <= photos.size
  claim if row.has_true_height(photos, screen) {
    (result is none) == is_allowed_row(photos, screen, row.start, row.end)
      and if result is some(found) { found.is_true_of(photos, screen, row.start, row.end) }
  } by {
    limits_compare_truly(row, photos, screen)
  }

  claim every end in row.end..=photos.size {
    if row.has_true_height(photos, screen) and is_hopeless(photos, screen, row.start, row.end) {
      result is some(found) and found.is_true_of(photos, screen, row.start, end)
    }
  } by {
    stays_too_short(photos, screen, row.start, row.end, end)
  }

  if row.end - row.start > 1 {
    for at in row.start..row.end {
      if photos[at].is_alone { return :crowds(at) }
    }
  }

  if row.is_short(photos, screen) { return :too_short }
  if not may_break(photos, row.start) { return :splits_pair(row.start - 1) }
  if not may_break(photos, row.end) { return :splits_pair(row.end - 1) }
  if row.height.is_above(row.limits(photos, screen).max) { return :too_tall }
  none
}

// Whether this is the row of a photo that needs a row alone, on a screen that has limits for those.
pub fn Row.is_lone(self, photos: [Photo], screen: Screen) -> Bool {
  claim result == is_lone_row(photos, screen, @start, @end)

  screen.has_lone_rows() and @end - @start == 1 and photos[@start].is_alone
}

// Whether this row is outside `rows`, on a screen where it may be.
pub fn Row.is_fallback(self, photos: [Photo], screen: Screen) -> Bool {
  claim if @has_true_height(photos, screen) {
    result == is_fallback_row(photos, screen, @start, @end)
  } by {
    outside_compares_truly(self, photos, screen)
  }

  screen.fallback is not none and not @is_lone(photos, screen) and @is_outside(screen.rows)
}

pub fn Row.is_outside(self, heights: Heights) -> Bool {
  @height.is_below(heights.min) or @height.is_above(heights.max)
}

pub fn Row.is_short(self, photos: [Photo], screen: Screen) -> Bool {
  claim if @has_true_height(photos, screen) {
    result == is_too_short(photos, screen, @start, @end)
  } by {
    limits_compare_truly(self, photos, screen)
  }

  @height.is_below(@limits(photos, screen).min)
}

fn Row.limits(self, photos: [Photo], screen: Screen) -> Heights {
  claim result == limits_of(photos, screen, @start, @end)

  if screen.alone is some(heights) and @is_lone(photos, screen) { return heights }
  screen.fallback else screen.rows
}

// Returns false for a position in the middle of a pair.
pub fn may_break(photos: [Photo], position: Size) -> Bool {
  require position <= photos.size

  position == 0 or position == photos.size or not photos[position - 1].is_paired_with_next
}
