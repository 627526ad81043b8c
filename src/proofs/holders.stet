// From a draw's holders to their factors, and from the formula's value back to a chance.
part of draw

spec fn weight_sum(weights: [Weight]) -> Int { weights.sum(weight => Int(weight)) }

// Whether these are the factors of the children, apart from the holders from `first` to `end`,
// whose own are taken out. The holders from `end` on count as holding nothing.
spec fn lacks_holders(
  factors: [Factor],
  weights: [Weight],
  holders: [Holder],
  first: Int,
  end: Int,
) -> Bool {
  require 0 <= first <= end <= holders.size

  factors.size == weights.size
    and (every at in 0..end {
      child = holders[at].child
      child < weights.size
        and factors[child]
          == if at < first {
            holding_factor(weights[child], holders[at].chance)
          } else {
            no_factor()
          }
    })
    and every child in 0..weights.size {
      factors[child] == empty_factor(weights[child])
        or any at in 0..end { holders[at].child == child }
    }
}

proof fn weights_agree(factors: [Factor], children: [Child], weights: [Weight]) {
  require factors.size == weights.size, children.size == weights.size
  require every at, weight in weights {
    factors[at].weight == weight and children[at].weight == weight
  }

  decreases weights.size
  claim weight_of(factors) == weight_sum(weights) and total_weight(children) == weight_sum(weights)

  if not weights.is_empty() { weights_agree(factors[1..], children[1..], weights[1..]) }
}

proof fn holders_give_the_chance(
  factors: [Factor],
  weights: [Weight],
  holders: [Holder],
  count: Int,
) {
  require lacks_holders(factors, weights, holders, holders.size, holders.size)

  spec reading = exact_reading(weight_sum(weights))
  spec children = children_of(weights, holders)
  claim chance_in_draws(children, count)
    == ratio(formula(factors, count, reading), reading.unit * scale_of(factors))

  prove every child, factor in factors {
    factor.weight == weights[child]
      and factor.scale > 0
      and held_by(holders, child) == ratio(factor.hits, factor.scale)
  }

  formula_is_the_chance(factors, children, count, reading)
}

// The product of every factor but this child's.
spec fn product_without(weights: [Weight], child: Int, count: Int) -> Int {
  require 0 <= child < weights.size

  others = empty_factors(weights, weights.size).with_item_at(child, no_factor())
  product_of(others, count, exact_reading(weight_sum(weights)))
}

proof fn chance_of_one_holder(weights: [Weight], child: Int, chance: Ratio, count: Int) {
  require 0 <= child < weights.size

  spec reading = exact_reading(weight_sum(weights))
  spec share = weights[child] * product_without(weights, child, count)
  claim chance_in_draws(only_in(weights, child, chance), count)
    == ratio(share, reading.unit).times(chance)

  empty = empty_factors(weights, weights.size)
  factors = empty.with_item_at(child, Factor {
    weight: weights[child],
    hits: chance.top,
    scale: chance.bottom,
  })

  others = empty.with_item_at(child, no_factor())
  ratio_of_terms(chance)

  // The factors and the children have the same total weight, which the formula's reading needs.
  weights_agree(factors, only_in(weights, child, chance), weights)
  formula_is_the_chance(factors, only_in(weights, child, chance), count, reading)
  factor_comes_out(factors, child, count, reading)
  scale_comes_out(factors, child)
  formula_needs_a_holder(others, count - 1, reading)
  formula_needs_a_holder(others, count - 1, reading.less(weights[child]))
  prove formula(factors, count, reading) == share * chance.top
  ratios_multiply(share, reading.unit, chance.top, chance.bottom)
}

// An item that only one child holds appears when that child is drawn and gives it.
pub proof fn one_holder_in_draws(weights: [Weight], child: Int, chance: Ratio, count: Int) {
  require 0 <= child < weights.size
  claim chance_in_draws(only_in(weights, child, chance), count)
    == chance_in_draws(only_in(weights, child, ratio(1, 1)), count).times(chance)

  chance_of_one_holder(weights, child, chance, count)
  chance_of_one_holder(weights, child, ratio(1, 1), count)
  zero_and_one(
    ratio(
      weights[child] * product_without(weights, child, count),
      exact_reading(weight_sum(weights)).unit,
    )
  )
}

proof fn equal_weights_share_equally(weights: [Weight], first: Int, second: Int, count: Int) {
  require 0 <= first < weights.size, 0 <= second < weights.size, weights[first] == weights[second]
  claim chance_in_draws(only_in(weights, first, ratio(1, 1)), count)
    == chance_in_draws(only_in(weights, second, ratio(1, 1)), count)

  if first == second { return }
  without_first = empty_factors(weights, weights.size).with_item_at(first, no_factor())
  without_second = empty_factors(weights, weights.size).with_item_at(second, no_factor())

  // Each product is the same factor times those of all the other children.
  prove without_first.with_item_at(second, no_factor())
    == without_second.with_item_at(first, no_factor())
  prove without_first[second] == without_second[first]
  factor_comes_out(without_first, second, count, exact_reading(weight_sum(weights)))
  factor_comes_out(without_second, first, count, exact_reading(weight_sum(weights)))
  prove product_without(weights, first, count) == product_without(weights, second, count)
  chance_of_one_holder(weights, first, ratio(1, 1), count)
  chance_of_one_holder(weights, second, ratio(1, 1), count)
}

// A Draw counts in parts of its common bottom, and a reading in parts of its unit.
proof fn part_in_units(part: Int, bottom: Int, reading: Reading, sum: Int) {
  require reading.is_exact(), 0 <= sum < reading.weight, part * (reading.weight - sum) == bottom
  claim part * reading.unit == bottom * reading.less(sum).reciprocal()

  stays_exact(reading, sum)
}
