test "a chance that has risen is green, and one that has fallen is red" {
  (low, high) = (Fraction(1, 3), Fraction(1, 2))
  expect trend(low, high).color is :green and trend(high, low).color is :red
  expect trend(low, low).color is :usual
}
