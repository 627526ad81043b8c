// Why the formula at the top of draw.stet gives the chance of drawing one child after another.
//
// It needs no integrals. Multiplied by the total weight, the formula splits into a term for each
// child that could be drawn first, and each term holds the same formula for the other children.
// That's how `chance_in_draws` is defined.
part of draw

// A child whose chance of holding the item is hits / scale.
spec data Factor { weight: Int, hits: Int, scale: Int }

spec fn Factor.misses(self) -> Int { @scale - @hits }

// A way to read x^s as a number: 1 / (weight - s), counted in parts of which `unit` make a whole.
spec data Reading { unit: Int, weight: Int }

spec fn Reading.less(self, weight: Int) -> Reading {
  Reading { unit: @unit, weight: @weight - weight }
}

spec fn Reading.reciprocal(self) -> Int {
  opaque
  if @weight > 0 { @unit / @weight } else { 0 }
}

// Whether no reciprocal is rounded, for this weight or a lower one.
spec fn Reading.is_exact(self) -> Bool {
  opaque
  @unit > 0 and every weight in 1..@weight + 1 { @unit % weight == 0 }
}

spec fn factorial(number: Int) -> Int {
  claim result > 0

  if number <= 0 { 1 } else { number * factorial(number - 1) }
}

proof fn factorial_is_a_multiple(number: Int, factor: Int) {
  require 1 <= factor <= number
  decreases number
  claim factorial(number) % factor == 0

  if factor < number { factorial_is_a_multiple(number - 1, factor) }
}

spec fn exact_reading(weight: Int) -> Reading {
  opaque

  claim result.weight == weight and result.unit > 0 and result.is_exact()

  prove every factor in 1..weight + 1 { factorial(weight) % factor == 0 } by {
    factorial_is_a_multiple(weight, factor)
  }

  Reading { unit: factorial(weight), weight }
}

proof fn stays_exact(reading: Reading, weight: Int) {
  require reading.is_exact(), 0 <= weight
  claim reading.less(weight).is_exact() and reading.unit > 0
  claim if weight < reading.weight {
    (reading.weight - weight) * reading.less(weight).reciprocal() == reading.unit
  }
}

spec fn scale_of(factors: [Factor]) -> Int {
  last = factors.last() else return 1
  scale_of(factors[..factors.size - 1]) * last.scale
}

// The product of these factors, without z^count or higher, read as a number.
spec fn product_of(factors: [Factor], count: Int, reading: Reading) -> Int {
  decreases factors.size
  claim if count <= 0 { result == 0 }

  last = factors.last() else return if count > 0 { reading.reciprocal() } else { 0 }
  rest = factors[..factors.size - 1]
  last.scale * product_of(rest, count, reading)
    + last.misses() * product_of(rest, count - 1, reading.less(last.weight))
    - last.misses() * product_of(rest, count - 1, reading)
}

// The whole formula: the sum over j of p[j] w[j] × the product of the other factors.
spec fn formula(factors: [Factor], count: Int, reading: Reading) -> Int {
  decreases factors.size
  claim if count <= 0 { result == 0 }

  last = factors.last() else return 0
  rest = factors[..factors.size - 1]
  last.scale * formula(rest, count, reading)
    + last.misses() * formula(rest, count - 1, reading.less(last.weight))
    - last.misses() * formula(rest, count - 1, reading)
    + last.hits * last.weight * product_of(rest, count, reading)
}

// A certainty, in the formula's units, or nothing if no draw is left.
spec fn whole_of(factors: [Factor], count: Int, reading: Reading) -> Int {
  if count > 0 { reading.unit * scale_of(factors) } else { 0 }
}

// The terms that the product splits into, for the first `among` children.
spec fn product_terms(factors: [Factor], count: Int, reading: Reading, among: Int) -> Int {
  require 0 <= among <= factors.size
  decreases among

  if among == 0 { return 0 }
  (first, others) = (factors[among - 1], factors.without(among - 1))
  product_terms(factors, count, reading, among - 1)
    + first.weight * first.misses() * product_of(others, count - 1, reading.less(first.weight))
}

// The terms that the formula splits into, for the first `among` children.
spec fn formula_terms(factors: [Factor], count: Int, reading: Reading, among: Int) -> Int {
  require 0 <= among <= factors.size
  decreases among

  if among == 0 { return 0 }
  (first, others) = (factors[among - 1], factors.without(among - 1))
  formula_terms(factors, count, reading, among - 1)
    + first.weight * first.hits * whole_of(others, count, reading)
    + first.weight * first.misses() * formula(others, count - 1, reading.less(first.weight))
}

// The last factor can be taken out of the other children's terms.
proof fn last_of_product_terms(factors: [Factor], count: Int, reading: Reading, among: Int) {
  require 0 <= among < factors.size
  decreases among

  spec last = factors[factors.size - 1]
  spec rest = factors[..factors.size - 1]
  claim product_terms(factors, count, reading, among)
    == last.scale * product_terms(rest, count, reading, among)
      + last.misses() * product_terms(rest, count - 1, reading.less(last.weight), among)
      - last.misses() * product_terms(rest, count - 1, reading, among)

  if among == 0 { return }
  last_of_product_terms(factors, count, reading, among - 1)
  (first, others) = (factors[among - 1], factors.without(among - 1))
  prove others[..others.size - 1] == rest.without(among - 1) and others.last() == last
}

proof fn last_of_formula_terms(factors: [Factor], count: Int, reading: Reading, among: Int) {
  require 0 <= among < factors.size
  decreases among

  spec last = factors[factors.size - 1]
  spec rest = factors[..factors.size - 1]
  claim formula_terms(factors, count, reading, among)
    == last.scale * formula_terms(rest, count, reading, among)
      + last.misses() * formula_terms(rest, count - 1, reading.less(last.weight), among)
      - last.misses() * formula_terms(rest, count - 1, reading, among)
      + last.hits * last.weight * product_terms(rest, count, reading, among)

  if among == 0 { return }
  last_of_formula_terms(factors, count, reading, among - 1)
  (first, others) = (factors[among - 1], factors.without(among - 1))
  prove others[..others.size - 1] == rest.without(among - 1) and others.last() == last
  prove scale_of(others) == scale_of(rest.without(among - 1)) * last.scale
  unfold formula(others, count - 1, reading.less(first.weight))
}

spec fn weight_of(factors: [Factor]) -> Int { factors.sum(factor => factor.weight) }

spec fn are_positive(factors: [Factor]) -> Bool {
  every factor in factors { factor.weight > 0 and factor.scale > 0 }
}

proof fn product_splits(factors: [Factor], count: Int, reading: Reading) {
  require are_positive(factors), reading.is_exact(), weight_of(factors) < reading.weight
  decreases factors.size
  claim reading.weight * product_of(factors, count, reading)
    == whole_of(factors, count, reading) + product_terms(factors, count, reading, factors.size)

  if factors.is_empty() { return }
  (last, rest) = (factors[factors.size - 1], factors[..factors.size - 1])
  prove factors.without(rest.size) == rest and weight_of(factors) == weight_of(rest) + last.weight
  product_splits(rest, count, reading)
  product_splits(rest, count - 1, reading)
  product_splits(rest, count - 1, reading.less(last.weight))
  last_of_product_terms(factors, count, reading, rest.size)
}

proof fn formula_splits(factors: [Factor], count: Int, reading: Reading) {
  require are_positive(factors), reading.is_exact(), weight_of(factors) <= reading.weight
  decreases factors.size
  claim reading.weight * formula(factors, count, reading)
    == formula_terms(factors, count, reading, factors.size)

  if factors.is_empty() { return }
  (last, rest) = (factors[factors.size - 1], factors[..factors.size - 1])
  prove factors.without(rest.size) == rest and weight_of(factors) == weight_of(rest) + last.weight
  formula_splits(rest, count, reading)
  formula_splits(rest, count - 1, reading)
  formula_splits(rest, count - 1, reading.less(last.weight))
  product_splits(rest, count, reading)
  last_of_formula_terms(factors, count, reading, rest.size)
}

spec fn are_factors_of(factors: [Factor], children: [Child]) -> Bool {
  factors.size == children.size and every at, factor in factors {
    children[at] == Child { weight: factor.weight, chance: ratio(factor.hits, factor.scale) }
  }
}

proof fn scale_without(factors: [Factor], at: Int) {
  require 0 <= at < factors.size
  decreases factors.size
  claim scale_of(factors) == scale_of(factors.without(at)) * factors[at].scale

  (rest, others) = (factors[..factors.size - 1], factors.without(at))
  if at < rest.size { scale_without(rest, at) }
}

proof fn scale_is_positive(factors: [Factor]) {
  require are_positive(factors)
  claim scale_of(factors) > 0
}

proof fn formula_is_the_chance(factors: [Factor], children: [Child], count: Int, reading: Reading) {
  require are_positive(factors), are_factors_of(factors, children)
  require reading.is_exact(),
    reading.weight == weight_of(factors),
    reading.weight == total_weight(children)
  decreases (factors.size, factors.size + 1)
  claim chance_in_draws(children, count)
    == ratio(formula(factors, count, reading), reading.unit * scale_of(factors))

  scale_is_positive(factors)
  whole = reading.unit * scale_of(factors)
  if count <= 0 or factors.is_empty() { return }

  terms_are_chances(factors, children, count, reading, factors.size)
  formula_splits(factors, count, reading)
  top = formula(factors, count, reading)
  same_ratio(reading.weight * top, reading.weight * whole, top, whole)
}

proof fn terms_are_chances(
  factors: [Factor],
  children: [Child],
  count: Int,
  reading: Reading,
  among: Int,
) {
  require are_positive(factors),
    are_factors_of(factors, children),
    count > 0,
    0 <= among <= factors.size
  require reading.is_exact(),
    reading.weight == weight_of(factors),
    reading.weight == total_weight(children),
    reading.weight > 0
  decreases (factors.size, among)

  spec bottom = reading.weight * (reading.unit * scale_of(factors))
  claim chance_by_first(children, count, among)
    == ratio(formula_terms(factors, count, reading, among), bottom)

  scale_is_positive(factors)
  if among == 0 {
    same_ratio(0, 1, 0, bottom)
    return
  }

  (first, others) = (factors[among - 1], factors.without(among - 1))
  terms_are_chances(factors, children, count, reading, among - 1)
  formula_is_the_chance(others, children.without(among - 1), count - 1, reading.less(first.weight))
  scale_without(factors, among - 1)
  add_a_term(
    formula_terms(factors, count, reading, among - 1),
    formula_terms(factors, count, reading, among),
    bottom,
    first,
    reading.weight,
    formula(others, count - 1, reading.less(first.weight)),
    reading.unit * scale_of(others),
  )
}

// The arithmetic of one more first child, where the other draws' chance is later / whole.
proof fn add_a_term(
  sum: Int,
  next: Int,
  bottom: Int,
  first: Factor,
  weight: Int,
  later: Int,
  whole: Int,
) {
  require first.scale > 0, weight > 0, whole > 0, bottom == weight * (first.scale * whole)
  require next == sum + first.weight * (first.hits * whole + first.misses() * later)

  spec chance = either(ratio(first.hits, first.scale), ratio(later, whole))
  claim ratio(sum, bottom).plus(ratio(first.weight, weight).times(chance)) == ratio(next, bottom)

  both = first.scale * whole
  neither = first.misses() * (whole - later)
  ratio_complement(first.hits, first.scale)
  ratios_multiply(first.misses(), first.scale, whole - later, whole)
  ratio_complement(neither, both)
  ratios_multiply(first.weight, weight, both - neither, both)
  term = first.weight * (both - neither)
  ratios_add(sum, bottom, term, bottom)
  same_ratio(sum * bottom + term * bottom, bottom * bottom, next, bottom)
}
