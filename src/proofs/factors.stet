// Why a Series follows the formula as children's factors are taken out and put back.
part of draw

// The factor 1, which stands in for a child whose own has been taken out.
spec fn no_factor() -> Factor { empty_factor(0) }

// Any factor can be multiplied in last.
proof fn factor_comes_out(factors: [Factor], at: Int, count: Int, reading: Reading) {
  require 0 <= at < factors.size
  decreases factors.size

  spec factor = factors[at]
  spec others = factors.with_item_at(at, no_factor())
  claim product_of(factors, count, reading)
    == factor.scale * product_of(others, count, reading)
      + factor.misses() * product_of(others, count - 1, reading.less(factor.weight))
      - factor.misses() * product_of(others, count - 1, reading)
  claim formula(factors, count, reading)
    == factor.scale * formula(others, count, reading)
      + factor.misses() * formula(others, count - 1, reading.less(factor.weight))
      - factor.misses() * formula(others, count - 1, reading)
      + factor.hits * factor.weight * product_of(others, count, reading)

  (last, rest) = (factors[factors.size - 1], factors[..factors.size - 1])
  if at == rest.size {
    ends_with_no_factor(others, count, reading)
    ends_with_no_factor(others, count - 1, reading)
    return
  }

  prove others[..rest.size] == rest.with_item_at(at, no_factor()) and others.last() == last

  // The two factors can come out in either order.
  prove reading.less(last.weight).less(factor.weight)
    == reading.less(factor.weight).less(last.weight)
  factor_comes_out(rest, at, count, reading)
  factor_comes_out(rest, at, count - 1, reading)
  factor_comes_out(rest, at, count - 1, reading.less(last.weight))
}

proof fn ends_with_no_factor(factors: [Factor], count: Int, reading: Reading) {
  require factors.last() == no_factor()

  spec rest = factors[..factors.size - 1]
  claim product_of(factors, count, reading) == product_of(rest, count, reading)
  claim formula(factors, count, reading) == formula(rest, count, reading)
}

proof fn scale_comes_out(factors: [Factor], at: Int) {
  require 0 <= at < factors.size

  spec others = factors.with_item_at(at, no_factor())
  claim scale_of(factors) == scale_of(others) * factors[at].scale
}

spec fn product_row(factors: [Factor], d: Int, reading: Reading) -> Int {
  opaque
  product_of(factors, d + 1, reading) - product_of(factors, d, reading)
}

spec fn formula_row(factors: [Factor], d: Int, reading: Reading) -> Int {
  opaque
  formula(factors, d + 1, reading) - formula(factors, d, reading)
}

proof fn factor_comes_out_of_row(factors: [Factor], at: Int, d: Int, reading: Reading) {
  require 0 <= at < factors.size

  spec factor = factors[at]
  spec others = factors.with_item_at(at, no_factor())
  spec shifted = reading.less(factor.weight)
  claim product_row(factors, d, reading)
    == factor.scale * product_row(others, d, reading) + factor.misses() * (
      product_row(others, d - 1, shifted) - product_row(others, d - 1, reading)
    )
  claim formula_row(factors, d, reading)
    == factor.scale * formula_row(others, d, reading)
      + factor.misses() * (
        formula_row(others, d - 1, shifted) - formula_row(others, d - 1, reading)
      )
      + factor.hits * factor.weight * product_row(others, d, reading)
  claim product_row(others, -1, shifted) == 0 and product_row(others, -1, reading) == 0
  claim formula_row(others, -1, shifted) == 0 and formula_row(others, -1, reading) == 0

  factor_comes_out(factors, at, d, reading)
  factor_comes_out(factors, at, d + 1, reading)
}

spec fn Series.is_product_of(self, factors: [Factor]) -> Bool {
  opaque
  every d in 0..@rows.size {
    every reading: Reading { @read(d, reading) == product_row(factors, d, reading) }
  }
}

spec fn Series.is_formula_of(self, factors: [Factor]) -> Bool {
  opaque
  every d in 0..@rows.size {
    every reading: Reading { @read(d, reading) == formula_row(factors, d, reading) }
  }
}

proof fn product_gains_a_factor(before: Series, after: Series, factors: [Factor], at: Int) {
  require 0 <= at < factors.size, after.is_product(before, factors[at])
  require before.is_product_of(factors.with_item_at(at, no_factor()))
  claim after.is_product_of(factors) and after.rows.size == before.rows.size

  prove every d in 0..after.rows.size {
    every reading: Reading { after.read(d, reading) == product_row(factors, d, reading) }
  } by {
    factor_comes_out_of_row(factors, at, d, reading)
  }
}

// Dividing has only one answer, since each of its rows follows from the one below.
proof fn row_loses_a_factor(
  before: Series,
  after: Series,
  factors: [Factor],
  at: Int,
  d: Int,
  reading: Reading,
) {
  require 0 <= at < factors.size,
    before.is_product(after, factors[at]),
    before.is_product_of(factors)
  require factors[at].scale == 1, 0 <= d < after.rows.size
  decreases d
  claim after.read(d, reading) == product_row(factors.with_item_at(at, no_factor()), d, reading)

  prove before.read(d, reading) == after.read_times(factors[at], d, reading)
    and before.rows.size == after.rows.size

  factor_comes_out_of_row(factors, at, d, reading)
  if d > 0 {
    row_loses_a_factor(before, after, factors, at, d - 1, reading)
    row_loses_a_factor(before, after, factors, at, d - 1, reading.less(factors[at].weight))
  }
}

proof fn product_loses_a_factor(before: Series, after: Series, factors: [Factor], at: Int) {
  require 0 <= at < factors.size,
    before.is_product(after, factors[at]),
    before.is_product_of(factors)

  require factors[at].scale == 1

  spec others = factors.with_item_at(at, no_factor())
  claim after.is_product_of(others) and after.rows.size == before.rows.size

  prove every d in 0..after.rows.size {
    every reading: Reading { after.read(d, reading) == product_row(others, d, reading) }
  } by {
    row_loses_a_factor(before, after, factors, at, d, reading)
  }
}

proof fn formula_gains_a_factor(
  before: Series,
  scaled: Series,
  after: Series,
  product: Series,
  factors: [Factor],
  at: Int,
) {
  require 0 <= at < factors.size, product.rows.size == before.rows.size
  require before.is_formula_of(factors.with_item_at(at, no_factor()))
  require product.is_product_of(factors.with_item_at(at, no_factor()))
  require scaled.is_product(before, factors[at])
  require after.is_sum(scaled, product, factors[at].hits * factors[at].weight)
  claim after.is_formula_of(factors) and after.rows.size == before.rows.size

  unfold scaled.is_product(before, factors[at])
  unfold product.is_product_of(factors.with_item_at(at, no_factor()))
  prove every d in 0..after.rows.size {
    every reading: Reading { after.read(d, reading) == formula_row(factors, d, reading) }
  } by {
    factor_comes_out_of_row(factors, at, d, reading)
  }
}

proof fn formula_needs_a_holder(factors: [Factor], count: Int, reading: Reading) {
  require every factor in factors { factor.hits == 0 and factor.scale == 1 }
  decreases factors.size
  claim formula(factors, count, reading) == 0 and scale_of(factors) == 1

  if factors.is_empty() { return }
  (last, rest) = (factors[factors.size - 1], factors[..factors.size - 1])
  formula_needs_a_holder(rest, count, reading)
  formula_needs_a_holder(rest, count - 1, reading)
  formula_needs_a_holder(rest, count - 1, reading.less(last.weight))
}

proof fn formula_starts_at_zero(zero: Series, factors: [Factor]) {
  require every factor in factors { factor.hits == 0 and factor.scale == 1 }
  require every row in zero.rows { row.size == 0 }
  claim zero.is_formula_of(factors) and scale_of(factors) == 1

  formula_needs_a_holder(factors, 0, exact_reading(0))
}

proof fn product_of_no_factors(factors: [Factor], count: Int, reading: Reading) {
  require every factor in factors { factor == no_factor() }
  decreases factors.size
  claim product_of(factors, count, reading) == if count > 0 { reading.reciprocal() } else { 0 }

  if factors.is_empty() { return }
  product_of_no_factors(factors[..factors.size - 1], count, reading)
}

proof fn product_starts_at_one(one: Series, factors: [Factor]) {
  require one.is_one(), every factor in factors { factor == no_factor() }
  claim one.is_product_of(factors)

  prove every d in 0..one.rows.size {
    every reading: Reading { one.read(d, reading) == product_row(factors, d, reading) }
  } by {
    product_of_no_factors(factors, d, reading)
  }
}

// The factors of the first `done` children, for an item that none of them holds.
spec fn empty_factors(weights: [Weight], done: Int) -> [Factor] {
  opaque

  claim result.size == weights.size
  claim every at in 0..weights.size {
    result[at] == if at < done { empty_factor(weights[at]) } else { no_factor() }
  }

  range_list(0, weights.size)
    .map(at => if at < done { empty_factor(weights[at]) } else { no_factor() })
}

proof fn rows_add_up(series: Series, factors: [Factor], count: Int, reading: Reading) {
  require series.is_formula_of(factors), 0 <= count <= series.rows.size
  decreases count
  claim series.read_below(count, reading) == formula(factors, count, reading)

  if count == 0 { return }
  rows_add_up(series, factors, count - 1, reading)
}
