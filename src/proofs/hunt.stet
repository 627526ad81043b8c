// Why rounded powers enclose the true ones, and settle which side of a tenth they're on.
part of hunt

proof fn products_keep_order(a: Int, b: Int, c: Int, d: Int) {
  require 0 <= a <= b, 0 <= c <= d
  claim a * c <= b * d
}

proof fn low_product(x: Int, y: Int, a: Int, b: Int, c: Int, d: Int, scale: Int) {
  require scale > 0, x >= 0, y >= 0, b > 0, d > 0, x * b <= a * scale, y * d <= c * scale
  claim (x * y / scale) * (b * d) <= (a * c) * scale

  products_keep_order(x * b, a * scale, y * d, c * scale)
}

proof fn high_product(x: Int, y: Int, a: Int, b: Int, c: Int, d: Int, scale: Int) {
  require scale > 0, x >= 0, y >= 0, a >= 0, c >= 0, b > 0, d > 0
  require a * scale <= x * b, c * scale <= y * d
  claim (a * c) * scale <= (x * y / scale + 1) * (b * d)

  products_keep_order(x * y, (x * y / scale + 1) * scale, b * d, b * d)
}

proof fn exponents_add_up(x: Bounds, m: Int, y: Bounds, n: Int, base: Fraction, bits: Size) {
  require m >= 0, n >= 0, x.encloses(base, m, bits), y.encloses(base, n, bits)
  claim x.times(y, bits).encloses(base, m + n, bits)

  top = base.top.value()
  bottom = base.bottom.value()
  big.exponents_add(top, m, n)
  big.exponents_add(bottom, m, n)
  low_product(
    x.low.value(),
    y.low.value(),
    power(top, m),
    power(bottom, m),
    power(top, n),
    power(bottom, n),
    power(2, bits),
  )
  high_product(
    x.high.value(),
    y.high.value(),
    power(top, m),
    power(bottom, m),
    power(top, n),
    power(bottom, n),
    power(2, bits),
  )
}

proof fn tenth_is_settled(low: Int, high: Int, top: Int, bottom: Int, scale: Int) {
  require scale > 0, bottom > 0, low * bottom <= top * scale <= high * bottom
  claim if 10 * low > scale { 10 * top > bottom }
  claim if 10 * high <= scale { 10 * top <= bottom }
}
