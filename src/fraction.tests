type Positive = Int where it >= 1

fn ratio(above: Int, below: Int) -> Fraction { Fraction.zero().plus_ratio(above, below) }

test "tenths add up exactly, as floats don't" {
  expect ratio(1, 10).plus_ratio(2, 10).compare(ratio(3, 10)) == 0
}

test "a number on a limit is neither below nor above it" {
  one = ratio(1, 2).plus_ratio(1, 3).plus_ratio(1, 6)
  expect not one.is_below(1) and not one.is_above(1)
  expect one.is_below(2) and one.is_above(0)
}

test "a repeated denominator doesn't grow" {
  var sum = Fraction.zero()
  for _ in 0..100 { sum = sum.plus_ratio(3, 2).plus_ratio(2, 3) }
  expect sum.denominator.to_int() == 6
}

test "comparing agrees with cross-multiplying" (a: Int, b: Positive, c: Int, d: Positive) {
  left = i128(a) * d
  right = i128(c) * b
  expected = if left < right { -1 } else if left == right { 0 } else { 1 }
  expect ratio(a, b).compare(ratio(c, d)) == expected
}

test "subtracting undoes adding" (a: Int, b: Positive, c: Int, d: Positive) {
  expect ratio(a, b).plus_ratio(c, d).minus(ratio(c, d)).compare(ratio(a, b)) == 0
}

test "only a whole number is written without decimal places" {
  expect Fraction.quotient(Integer.from_int(300), ratio(3, 2)).decimal(:half_up) == "200"
  expect Fraction.zero().decimal(:half_up) == "0"
  expect ratio(2, 3).decimal(:half_up) == "0.67"
  expect ratio(1, 20).decimal(:half_up) == "0.05"
  expect ratio(199_999, 1000).decimal(:half_up) == "200.00"
  expect ratio(199_999, 1000).decimal(:down) == "199.99"
  expect ratio(200_001, 1000).decimal(:up) == "200.01"
}
