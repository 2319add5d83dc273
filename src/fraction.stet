// Exact fractions of any size. A row's height has a denominator that grows with each photo, so it
// soon outgrows an Int.
import big { Integer }
import ./ratio { Ratio, with_two_places }

part proofs/fraction

// No machine could hold a number that's past this limit, at 8 TB. It tells proofs that the product
// of two always fits in a list, so that a comparison has an answer, as a sort needs.
pub type Term = Integer where it.magnitude.limbs.size < 1 << 40

// It isn't kept in lowest terms, so use `compare` and not `==`.
pub type Fraction { pub readonly numerator: Term, pub readonly denominator: Term }
  claim @denominator.value() > 0

pub spec fn Fraction.exact(self) -> Ratio {
  opaque
  Ratio { above: @numerator.value(), below: @denominator.value() }
}

// Whether this fraction is `above / below`.
pub spec fn Fraction.equals(self, above: Int, below: Int) -> Bool {
  below > 0 and @numerator.value() * below == above * @denominator.value()
}

pub fn Fraction.zero() -> Fraction {
  claim result.equals(0, 1)

  Fraction { numerator: Integer.from_int(0), denominator: Integer.from_int(1) }
}

// Returns this fraction plus `above / below`.
pub fn Fraction.plus_ratio(take self, above: Int, below: Int) -> Fraction {
  require below > 0
  claim result.equals(
    old @numerator.value() * below + old @denominator.value() * above,
    old @denominator.value() * below,
  )

  // A gallery has few different sizes, so reusing the denominator keeps long rows' numbers small.
  division = @denominator.div_rem_floor(Integer.from_int(below)) else panic("below isn't 0")
  if division.remainder.is_zero() {
    return Fraction { ..self, numerator: @numerator.add(division.quotient.mul_int(above)) }
  }

  Fraction {
    numerator: @numerator.mul_int(below).add(@denominator.mul_int(above)),
    denominator: @denominator.mul_int(below),
  }
}

// Returns `dividend / divisor`.
pub fn Fraction.quotient(dividend: Integer, divisor: Fraction) -> Fraction {
  require divisor.numerator.sign() > 0
  claim result.numerator.value() == dividend.value() * divisor.denominator.value()
  claim result.denominator == divisor.numerator

  Fraction { numerator: dividend.mul(divisor.denominator), denominator: divisor.numerator }
}

pub fn Fraction.minus(self, other: Fraction) -> Fraction {
  claim result.exact() == @exact().minus(other.exact())

  Fraction {
    numerator: @numerator.mul(other.denominator).sub(other.numerator.mul(@denominator)),
    denominator: @denominator.mul(other.denominator),
  }
}

// Returns -1, 0 or 1, as this fraction is less than, equal to or greater than `other`.
pub fn Fraction.compare(self, other: Fraction) -> Int {
  claim (result <= 0) == @exact().is_at_most(other.exact())
  claim (result >= 0) == other.exact().is_at_most(@exact())

  @numerator.mul(other.denominator).compare(other.numerator.mul(@denominator))
}

pub fn Fraction.is_below(self, limit: Int) -> Bool {
  claim result == (@numerator.value() < limit * @denominator.value())

  @numerator.compare(@denominator.mul_int(limit)) < 0
}

pub fn Fraction.is_above(self, limit: Int) -> Bool {
  claim result == (@numerator.value() > limit * @denominator.value())

  @numerator.compare(@denominator.mul_int(limit)) > 0
}

// Returns this fraction times 2^bits, rounded down.
pub fn Fraction.fixed_point(self, bits: Size) -> Integer {
  claim @exact().has_floor(big.power(2, bits), result.value())

  @numerator.shl(bits).div_rounded(@denominator, :floor) else panic("a denominator isn't 0")
}

// Writes a whole number as it is, and any other with two decimal places. So "200" is exact, and
// "200.00" is only close.
pub fn Fraction.decimal(self, rounding: Round) -> Text {
  require not @numerator.negative, rounding is :down | :half_up | :up
  claim result == @exact().written(rounding)

  whole = @numerator.div_rem_floor(@denominator) else panic("a denominator isn't 0")
  proof whole_is_written(@exact(), whole.quotient.value(), whole.remainder.value(), rounding)
  if whole.remainder.is_zero() { return whole.quotient.decimal() }
  hundredths =
    @numerator.mul_int(100).div_rounded(@denominator, rounding) else panic("a denominator isn't 0")
  proof rounds_to_hundredths(@exact(), hundredths.value(), rounding)
  digits = hundredths.decimal().pad_start(3, '0')
  proof point_goes_before_last_two(hundredths.value(), digits)
  "{digits.first_bytes(digits.size - 2)}.{digits.last_bytes(2)}"
}
