// Exact fractions for claims. None of this runs, and it calls no code.

pub spec data Ratio { above: Int, below: Int } where below > 0

pub spec fn Ratio.is_at_most(self, other: Ratio) -> Bool {
  opaque
  @above * other.below <= other.above * @below
}

pub spec fn Ratio.is_less(self, other: Ratio) -> Bool { not other.is_at_most(self) }

pub spec fn Ratio.is_same(self, other: Ratio) -> Bool {
  @is_at_most(other) and other.is_at_most(self)
}

pub spec fn Ratio.minus(self, other: Ratio) -> Ratio {
  opaque
  Ratio { above: @above * other.below - other.above * @below, below: @below * other.below }
}

// Whether this times `scale` rounds down to `floor`.
pub spec fn Ratio.has_floor(self, scale: Int, floor: Int) -> Bool {
  opaque
  floor * @below <= @above * scale < (floor + 1) * @below
}

// The number of hundredths in a ratio that isn't negative. Other roundings count as `:half_up`.
pub spec fn Ratio.hundredths(self, rounding: Round) -> Int {
  match rounding {
    :down => (100 * @above).floor_div(@below)
    :up => -(-100 * @above).floor_div(@below)
    else => (200 * @above + @below).floor_div(2 * @below)
  }
}

// A whole number as it is, and any other with two decimal places.
pub spec fn Ratio.written(self, rounding: Round) -> List<u8> {
  opaque

  units = @above.floor_div(@below)
  if units * @below == @above { return signed_decimal(units) }
  with_two_places(@hundredths(rounding))
}

pub spec fn with_two_places(hundredths: Int) -> List<u8> {
  opaque
  signed_decimal(hundredths / 100)
    + "."
    + signed_decimal(hundredths / 10 % 10)
    + signed_decimal(hundredths % 10)
}

pub proof fn order_is_total(a: Ratio, b: Ratio) {
  about a.is_at_most(b)
  claim a.is_at_most(b) or b.is_at_most(a)
}

pub proof fn order_is_transitive(a: Ratio, b: Ratio, c: Ratio) {
  about a.is_at_most(b), b.is_at_most(c)
  claim if a.is_at_most(b) and b.is_at_most(c) { a.is_at_most(c) }
}

pub proof fn floors_keep_order(a: Ratio, b: Ratio, scale: Int, low: Int, high: Int) {
  about a.has_floor(scale, low), b.has_floor(scale, high)
  claim if scale > 0 and a.has_floor(scale, low) and b.has_floor(scale, high) and low < high {
    a.is_less(b)
  }
}

pub proof fn wider_apart(high: Ratio, low: Ratio, higher: Ratio, lower: Ratio) {
  claim if high.is_at_most(higher) and lower.is_at_most(low) {
    high.minus(low).is_at_most(higher.minus(lower))
      and if high.is_less(higher) { high.minus(low).is_less(higher.minus(lower)) }
  }

  subtracting_keeps_order(higher, high, low)
  subtracting_keeps_order(high, higher, low)
  subtracting_keeps_order(lower, low, higher)
}

proof fn subtracting_keeps_order(a: Ratio, b: Ratio, c: Ratio) {
  claim a.minus(c).is_at_most(b.minus(c)) == a.is_at_most(b)
  claim c.minus(b).is_at_most(c.minus(a)) == a.is_at_most(b)
}

pub proof fn no_difference_is_least(same: Ratio, high: Ratio, low: Ratio) {
  require low.is_at_most(high)
  claim same.minus(same).is_at_most(high.minus(low))
}

pub proof fn same_ratios_are_written_alike(a: Ratio, b: Ratio, rounding: Round) {
  require a.is_same(b)
  claim a.written(rounding) == b.written(rounding)

  same_floors(a.above, a.below, b.above, b.below)
  same_floors(100 * a.above, a.below, 100 * b.above, b.below)
  same_floors(-100 * a.above, a.below, -100 * b.above, b.below)
  same_floors(200 * a.above + a.below, 2 * a.below, 200 * b.above + b.below, 2 * b.below)
}

proof fn same_floors(a: Int, b: Int, c: Int, d: Int) {
  require b > 0, d > 0, a * d == c * b
  claim a.floor_div(b) == c.floor_div(d)
  claim (a.floor_div(b) * b == a) == (c.floor_div(d) * d == c)

  floor = a.floor_div(b)
  prove floor * b <= a < (floor + 1) * b
  prove floor * d <= c < (floor + 1) * d
}
