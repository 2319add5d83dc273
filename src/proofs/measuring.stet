part of measuring

proof fn equal_fractions_compare_alike(fraction: Fraction, above: Int, below: Int, limit: Int) {
  require fraction.equals(above, below)
  claim (fraction.numerator.value() < limit * fraction.denominator.value())
    == (above < limit * below)
  claim (fraction.numerator.value() > limit * fraction.denominator.value())
    == (above > limit * below)
}

proof fn limits_compare_truly(row: Row, photos: [Photo], screen: Screen) {
  spec limits = limits_of(photos, screen, row.start, row.end)

  require row.has_true_height(photos, screen)

  claim is_too_short(photos, screen, row.start, row.end)
    == (row.height.numerator.value() < limits.min * row.height.denominator.value())
  claim is_too_tall(photos, screen, row.start, row.end)
    == (row.height.numerator.value() > limits.max * row.height.denominator.value())

  above = height_numerator(photos, screen, row.start, row.end)
  below = joint_width(photos, row.start, row.end)
  equal_fractions_compare_alike(row.height, above, below, limits.min)
  equal_fractions_compare_alike(row.height, above, below, limits.max)
}

pub proof fn outside_compares_truly(row: Row, photos: [Photo], screen: Screen) {
  require row.has_true_height(photos, screen)
  claim row.is_outside(screen.rows) == validity.is_outside_rows(photos, screen, row.start, row.end)

  above = height_numerator(photos, screen, row.start, row.end)
  below = joint_width(photos, row.start, row.end)
  equal_fractions_compare_alike(row.height, above, below, screen.rows.min)
  equal_fractions_compare_alike(row.height, above, below, screen.rows.max)
}

pub proof fn stays_too_short(photos: [Photo], screen: Screen, start: Int, end: Int, later: Int) {
  require 0 <= start < end <= later <= photos.size
  decreases later - end
  claim if is_too_short(photos, screen, start, end)
      and (screen.alone is none or not is_lone_row(photos, start, end)) {
    is_too_short(photos, screen, start, later)
  }

  if later > end { stays_too_short(photos, screen, start, end, later - 1) }
}

pub proof fn true_height_is_exact(row: Row, photos: [Photo], screen: Screen) {
  require row.has_true_height(photos, screen)
  claim row.height.exact().is_same(validity.row_height(photos, screen, row.start, row.end))
}

pub proof fn height_is_written_truly(row: Row, photos: [Photo], screen: Screen, rounding: Round) {
  spec height = validity.row_height(photos, screen, row.start, row.end)

  require row.has_true_height(photos, screen)

  claim row.height.exact().written(rounding) == height.written(rounding)

  ratio.same_ratios_are_written_alike(row.height.exact(), height, rounding)
}

pub proof fn height_has_true_sign(row: Row, photos: [Photo], screen: Screen) {
  spec above = height_numerator(photos, screen, row.start, row.end)

  require row.has_true_height(photos, screen)

  claim (row.height.numerator.value() > 0) == (above > 0)
}
