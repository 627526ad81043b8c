// The rules of arithmetic on ratios.
part of ratio

proof fn lowest_ignores_a_factor(top: Int, bottom: Int, factor: Int) {
  require bottom > 0, factor > 0
  decreases bottom
  claim lowest(top * factor, bottom * factor) == lowest(top, bottom)

  rest = top.floor_mod(bottom)
  quotient_is(top * factor, bottom * factor, top.floor_div(bottom), rest * factor)
  if rest > 0 { lowest_ignores_a_factor(bottom, rest, factor) }
}

proof fn quotient_is(top: Int, bottom: Int, whole: Int, rest: Int) {
  require 0 <= rest < bottom, top == whole * bottom + rest
  claim top.floor_div(bottom) == whole and top.floor_mod(bottom) == rest
}

proof fn lowest_is_unique(a: Int, b: Int, c: Int, d: Int) {
  require b > 0, d > 0, a * d == c * b
  claim lowest(a, b) == lowest(c, d)

  lowest_ignores_a_factor(a, b, d)
  lowest_ignores_a_factor(c, d, b)
}

pub proof fn same_ratio(a: Int, b: Int, c: Int, d: Int) {
  require b > 0, d > 0, a * d == c * b
  claim ratio(a, b) == ratio(c, d)

  lowest_is_unique(a, b, c, d)
}

pub proof fn ratio_of_terms(x: Ratio) { claim ratio(x.top, x.bottom) == x }

pub proof fn ratios_add(a: Int, b: Int, c: Int, d: Int) {
  require b > 0, d > 0
  claim ratio(a, b).plus(ratio(c, d)) == ratio(a * d + c * b, b * d)

  (x, y) = (ratio(a, b), ratio(c, d))
  same_ratio(x.top * y.bottom + y.top * x.bottom, x.bottom * y.bottom, a * d + c * b, b * d)
}

pub proof fn ratios_multiply(a: Int, b: Int, c: Int, d: Int) {
  require b > 0, d > 0
  claim ratio(a, b).times(ratio(c, d)) == ratio(a * c, b * d)

  (x, y) = (ratio(a, b), ratio(c, d))
  same_ratio(x.top * y.top, x.bottom * y.bottom, a * c, b * d)
}

pub proof fn ratio_complement(a: Int, b: Int) {
  require b > 0
  claim ratio(a, b).complement() == ratio(b - a, b)

  x = ratio(a, b)
  same_ratio(x.bottom - x.top, x.bottom, b - a, b)
}

pub proof fn zero_and_one(x: Ratio) {
  claim x.plus(ratio(0, 1)) == x and ratio(0, 1).plus(x) == x
  claim x.times(ratio(1, 1)) == x and ratio(1, 1).times(x) == x
  claim x.times(ratio(0, 1)) == ratio(0, 1)
  claim ratio(0, 1).complement() == ratio(1, 1) and x.complement().complement() == x

  ratio_of_terms(x)
  ratios_add(x.top, x.bottom, 0, 1)
  ratios_multiply(x.top, x.bottom, 1, 1)
  ratios_multiply(x.top, x.bottom, 0, 1)
  same_ratio(0, x.bottom, 0, 1)
  ratio_complement(0, 1)
}
