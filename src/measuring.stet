// Measures a row exactly, and compares its height with a screen's limits.
import big { Integer }
import ./fraction { Fraction }
import ./gallery { Heights, Photo, Screen }
import ./ratio
import ./validity {
  common_height, height_numerator, is_fallback_row, is_lone_row, is_too_short, is_too_tall,
  joint_width, limits_of,
}

part proofs/measuring

// The photos `start..end`, and their height once they're scaled to fill the screen's width.
pub data Row { start: Size, end: Size, height: Fraction }

pub spec fn Row.has_true_height(self, photos: [Photo], screen: Screen) -> Bool {
  opaque
  @height.equals(height_numerator(photos, screen, @start, @end), joint_width(photos, @start, @end))
}

// The row that has just the photo at this index.
pub fn row_of_one(photos: [Photo], screen: Screen, at: Size) -> Row {
  require at < photos.size
  claim result.start == at and result.end == at + 1 and result.has_true_height(photos, screen)

  aspect_ratio = Fraction.zero().plus_ratio(photos[at].width, photos[at].height)
  measured(photos, screen, at, at + 1, aspect_ratio)
}

// The row from `start` to each of `ends`. They're in order, so each photo is only added once.
pub fn rows_from(photos: [Photo], screen: Screen, start: Size, ends: [Size]) -> List<Row> {
  proved require every end in ends { start < end <= photos.size }
  proved require every i in 1..ends.size { ends[i - 1] < ends[i] }
  claim result.size == ends.size
  claim every i, row in result {
    row.start == start and row.end == ends[i] and row.has_true_height(photos, screen)
  }

  var found = List<Row>(), aspect_ratio = Fraction.zero(), next = start
  for at, end in ends {
    invariant found.size == at and next == if at == 0 { start } else { ends[at - 1] }
    invariant every i, row in found {
      row.start == start and row.end == ends[i] and row.has_true_height(photos, screen)
    }

    invariant aspect_ratio.equals(
      joint_width(photos, start, next),
      common_height(photos, start, next),
    )

    while next < end {
      invariant start <= next <= end
      invariant aspect_ratio.equals(
        joint_width(photos, start, next),
        common_height(photos, start, next),
      )

      aspect_ratio = aspect_ratio.plus_ratio(photos[next].width, photos[next].height)
      next += 1
    }

    found.push(measured(photos, screen, start, end, aspect_ratio))
  }

  found
}

// The row `start..end`, given the sum of its photos' aspect ratios.
pub fn measured(
  photos: [Photo],
  screen: Screen,
  start: Size,
  end: Size,
  aspect_ratio: Fraction,
) -> Row {
  proved require start < end <= photos.size
  proved require aspect_ratio.equals(
    joint_width(photos, start, end),
    common_height(photos, start, end),
  )
  claim result.start == start and result.end == end and result.has_true_height(photos, screen)

  room = Integer.from_int(screen.width).sub(Integer.from_int(screen.gap).mul_int(end - start - 1))
  Row { start, end, height: Fraction.quotient(room, aspect_ratio) }
}

pub fn Row.is_lone(self, photos: [Photo]) -> Bool {
  claim result == is_lone_row(photos, @start, @end)

  @end - @start == 1 and photos[@start].is_alone
}

// Whether this row is outside `rows`, on a screen where it may be.
pub fn Row.is_fallback(self, photos: [Photo], screen: Screen) -> Bool {
  claim if @has_true_height(photos, screen) {
    result == is_fallback_row(photos, screen, @start, @end)
  } by {
    outside_compares_truly(self, photos, screen)
  }

  screen.fallback is not none and not @is_lone(photos) and @is_outside(screen.rows)
}

pub fn Row.is_outside(self, heights: Heights) -> Bool {
  @height.is_below(heights.min) or @height.is_above(heights.max)
}

pub fn Row.is_short(self, photos: [Photo], screen: Screen) -> Bool {
  claim if @has_true_height(photos, screen) {
    result == is_too_short(photos, screen, @start, @end)
  } by {
    limits_compare_truly(self, photos, screen)
  }

  @height.is_below(@limits(photos, screen).min)
}

pub fn Row.is_tall(self, photos: [Photo], screen: Screen) -> Bool {
  claim if @has_true_height(photos, screen) {
    result == is_too_tall(photos, screen, @start, @end)
  } by {
    limits_compare_truly(self, photos, screen)
  }

  @height.is_above(@limits(photos, screen).max)
}

fn Row.limits(self, photos: [Photo], screen: Screen) -> Heights {
  claim result == limits_of(photos, screen, @start, @end)

  if screen.alone is some(heights) and @is_lone(photos) { return heights }
  screen.fallback else screen.rows
}
