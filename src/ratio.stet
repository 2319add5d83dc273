// Exact fractions for claims. None of this runs, and it calls no code.

pub spec data Ratio { above: Int, below: Int } where below > 0

pub spec fn Ratio.is_at_most(self, other: Ratio) -> Bool {
  opaque
  @above * other.below <= other.above * @below
}

pub spec fn Ratio.is_less(self, other: Ratio) -> Bool { not other.is_at_most(self) }

pub spec fn Ratio.is_same(self, other: Ratio) -> Bool {
  @is_at_most(other) and other.is_at_most(self)
}

pub spec fn Ratio.minus(self, other: Ratio) -> Ratio {
  opaque
  Ratio { above: @above * other.below - other.above * @below, below: @below * other.below }
}

// Whether this times `scale` rounds down to `floor`.
pub spec fn Ratio.has_floor(self, scale: Int, floor: Int) -> Bool {
  opaque
  floor * @below <= @above * scale < (floor + 1) * @below
}

pub proof fn order_is_total(a: Ratio, b: Ratio) {
  about a.is_at_most(b)
  claim a.is_at_most(b) or b.is_at_most(a)
}

pub proof fn order_is_transitive(a: Ratio, b: Ratio, c: Ratio) {
  about a.is_at_most(b), b.is_at_most(c)
  claim if a.is_at_most(b) and b.is_at_most(c) { a.is_at_most(c) }
}

pub proof fn floors_keep_order(a: Ratio, b: Ratio, scale: Int, low: Int, high: Int) {
  about a.has_floor(scale, low), b.has_floor(scale, high)
  claim if scale > 0 and a.has_floor(scale, low) and b.has_floor(scale, high) and low < high {
    a.is_less(b)
  }
}

pub proof fn wider_apart(high: Ratio, low: Ratio, higher: Ratio, lower: Ratio) {
  claim if high.is_at_most(higher) and lower.is_at_most(low) {
    high.minus(low).is_at_most(higher.minus(lower))
      and if high.is_less(higher) { high.minus(low).is_less(higher.minus(lower)) }
  }

  subtracting_keeps_order(higher, high, low)
  subtracting_keeps_order(high, higher, low)
  subtracting_keeps_order(lower, low, higher)
}

proof fn subtracting_keeps_order(a: Ratio, b: Ratio, c: Ratio) {
  claim a.minus(c).is_at_most(b.minus(c)) == a.is_at_most(b)
  claim c.minus(b).is_at_most(c.minus(a)) == a.is_at_most(b)
}

pub proof fn no_difference_is_least(same: Ratio, high: Ratio, low: Ratio) {
  require low.is_at_most(high)
  claim same.minus(same).is_at_most(high.minus(low))
}
