test "a count that's just on a fraction meets it, and doesn't exceed it" {
  (third, count) = (Fraction(1, 3), each(32, 33, 34))
  expect third.is_met_by(count, 99) == (count >= 33)
  expect third.is_exceeded_by(count, 99) == (count == 34)
}

expect Fraction(3, 4).times(10.0) == 7.5
