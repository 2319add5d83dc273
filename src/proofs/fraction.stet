part of fraction

proof fn whole_is_written(number: Ratio, quotient: Int, remainder: Int, rounding: Round) {
  require quotient * number.below + remainder == number.above, 0 <= remainder < number.below
  claim number.written(rounding)
    == if remainder == 0 {
      signed_decimal(quotient)
    } else {
      with_two_places(number.hundredths(rounding))
    }
}

proof fn rounds_to_hundredths(number: Ratio, quotient: Int, rounding: Round) {
  require number.above >= 0, rounding is :down | :half_up | :up
  require big.is_rounded_quotient(quotient, 100 * number.above, number.below, rounding)
  claim quotient == number.hundredths(rounding) and quotient >= 0
}

proof fn point_goes_before_last_two(hundredths: Int, digits: [u8]) {
  require hundredths >= 0, digits == signed_decimal(hundredths).pad_start(3, '0')
  claim digits.size >= 3
    and (every digit in digits { '0' <= digit <= '9' })
    and with_two_places(hundredths) == digits[..digits.size - 2] + "." + digits[digits.size - 2..]

  unfold with_two_places(hundredths)
  unfold decimal(hundredths) 3
  prove digits
      == decimal(hundredths / 100) + decimal(hundredths / 10 % 10) + decimal(hundredths % 10) by {
    cases hundredths < 10, hundredths < 100
  }
}
