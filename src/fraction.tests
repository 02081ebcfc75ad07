test "fractions compare by size, whatever their terms and signs" {
  expect Fraction(1, 3).is_below(Fraction(1, 2))
  expect not Fraction(2, 4).is_below(Fraction(1, 2))
  expect not Fraction(1, 2).is_below(Fraction(2, 4))
  expect Fraction(1, -2).is_below(Fraction(0))
  expect Fraction(0).is_below(Fraction(-1, -2))
}

test "a mixed number is in its lowest terms" {
  expect Fraction(0, 5).mixed_number() == "0"
  expect Fraction(12, 4).mixed_number() == "3"
  expect Fraction(6, 8).mixed_number() == "3/4"
  expect Fraction(45, 6).mixed_number() == "7 1/2"
}
