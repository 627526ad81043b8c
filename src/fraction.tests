type Small = Int where 1 <= it <= 1000

test "fractions are kept in their lowest terms" {
  expect Fraction(6, 8).exact() == "3/4" and Fraction(8, 4).exact() == "2"
  expect Fraction(0, 7) == Fraction(0) and Fraction(0, 7).is_zero() and Fraction(7, 7).is_one()
  expect Fraction(1).complement() == Fraction(0) and Fraction(0).complement() == Fraction(1)
}

test "arithmetic agrees with whole numbers" (a: u8, b: Small, c: u8, d: Small) {
  expect Fraction(a, b).plus(Fraction(c, d)) == Fraction(a * d + c * b, b * d)
  expect Fraction(a, b).times(Fraction(c, d)) == Fraction(Int(a) * c, b * d)
  expect Fraction(a, b).is_below(Fraction(c, d)) == (a * d < c * b)
  expect Fraction(a, a + b).complement() == Fraction(b, a + b)
}

test "numbers can outgrow 64 bits" {
  tiny = Fraction(1, 1_000_000_000)
  expect tiny.times(tiny).times(tiny).exact() == "1/1{"0".repeat(27)}"
}
