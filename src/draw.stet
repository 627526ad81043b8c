// Exact chances for drawing several children by weight, without repeats.
//
// Listing every order of draws is hopeless beyond a dozen children, so this uses a race instead.
// Give each child a random finishing time, exponential with its weight w as the rate. The first k
// to finish are then distributed just as k draws are.
//
// Say that child i holds an item with chance p[i]. The item appears if some child j is the first to
// finish that holds it, and fewer than k finished before j. Integrating over j's finishing time
// gives
//
//     chance = sum over j of  p[j] w[j] × product over i ≠ j of (1 + (1 - p[i]) z (x^w[i] - 1))
//
// where the product is multiplied out, each term with z^k or higher is dropped, and each remaining
// z^d x^s is read as 1 / (total weight - s). So the work depends on how many different sums of
// weights there are, and not on how many orders.
part proofs/factors, proofs/holders, proofs/race, proofs/series

import big { Integer, Nat }
import ./fraction { Fraction, nat, without_factor }
import ./meaning { Child, chance_by_first, chance_in_draws, either, only_in, total_weight }
import ./ratio {
  Ratio, ratio, ratio_complement, ratio_of_terms, ratios_add, ratios_multiply, same_ratio,
  zero_and_one,
}
import ./tables { Weight }

// Each different sum of weights adds digits to the answer, and their number can double with each
// child. A draw that's past one of these limits is refused, so that it can't freeze the editor.
const max_sums = 10_000
const max_steps = 5_000_000
const max_bits = 40_000

pub data TooIntricate {}

// The chance that the child at this position holds some item, given that it's drawn.
pub data Holder { child: Size, chance: Fraction }

pub spec fn are_in_order(holders: [Holder]) -> Bool {
  every second in 0..holders.size {
    every first in 0..second { holders[first].child < holders[second].child }
  }
}

// A child that isn't among the holders never holds the item.
pub spec fn held_by(holders: [Holder], child: Int) -> Ratio {
  at = holders.find_where(holder => holder.child == child) else return ratio(0, 1)
  holders[at].chance.value()
}

pub spec fn children_of(weights: [Weight], holders: [Holder]) -> [Child] {
  range_list(0, weights.size)
    .map(child => Child { weight: weights[child], chance: held_by(holders, child) })
}

// A polynomial in x and z. `rows[d]` maps s to the coefficient of z^d x^s, and higher powers of z
// than it has rows for are dropped.
type Series { rows: List<Map<Int, Integer>> }

fn Series.zero(row_count: Size) -> Series { Series { rows: List.filled_by(row_count, _ => Map()) } }

fn Series.one(row_count: Size) -> Series {
  claim result.is_one() and result.rows.size == row_count

  var one = Series.zero(row_count)
  one.rows[0][0] = Integer.from_int(1)
  one
}

fn add_term(edit row: Map<Int, Integer>, sum: Int, amount: Integer) {
  claim every reading: Reading {
    read_row(row, reading) == read_row(old row, reading) + read_term(sum, amount, reading)
  }

  edit coefficient = row.get_or_insert(sum, Integer.from_int(0))
  spec before = coefficient
  coefficient = coefficient.add(amount)
  prove every reading: Reading {
    read_term(sum, coefficient, reading)
      == read_term(sum, before, reading) + read_term(sum, amount, reading)
  }

  if coefficient.is_zero() { _ = row.swap_remove(sum) }
}

// Adds amount × `other` to the row.
fn add_row(edit row: Map<Int, Integer>, other: Map<Int, Integer>, amount: Integer) {
  claim every reading: Reading {
    read_row(row, reading) == read_row(old row, reading) + amount.value() * read_row(other, reading)
  }

  for sum, coefficient in other {
    spec done = other.entry_list()[..other.size - _rest.size()]

    invariant every reading: Reading {
      read_row(row, reading)
        == read_row(old row, reading) + amount.value() * read_terms(done, reading)
    }

    add_term(edit row, sum, coefficient.mul(amount))
  }
}

// Adds amount × (x^weight - 1) × `lower` to the row.
fn add_shifted(
  edit row: Map<Int, Integer>,
  lower: Map<Int, Integer>,
  weight: Int,
  amount: Integer,
) {
  claim every reading: Reading {
    shifted = read_row(lower, reading.less(weight)) - read_row(lower, reading)
    read_row(row, reading) == read_row(old row, reading) + amount.value() * shifted
  }

  for sum, coefficient in lower {
    spec done = lower.entry_list()[..lower.size - _rest.size()]

    invariant every reading: Reading {
      shifted = read_terms(done, reading.less(weight)) - read_terms(done, reading)
      read_row(row, reading) == read_row(old row, reading) + amount.value() * shifted
    }

    term = coefficient.mul(amount)
    add_term(edit row, sum + weight, term)
    add_term(edit row, sum, term.neg())
  }
}

fn scale_row(edit row: Map<Int, Integer>, scale: Integer) {
  claim every reading: Reading {
    read_row(row, reading) == scale.value() * read_row(old row, reading)
  }

  spec terms = row.entry_list()
  for _, edit coefficient in row { coefficient = coefficient.mul(scale) }
  prove every reading: Reading {
    read_terms(row.entry_list(), reading) == scale.value() * read_terms(terms, reading)
  } by {
    terms_scale(row.entry_list(), terms, scale.value(), reading)
  }
}

// Multiplies by the factor of a child that never holds the item, 1 + z (x^weight - 1).
fn Series.include(edit self, weight: Weight) {
  claim @is_product(old self, empty_factor(weight))

  for d in reverse 1..@rows.size {
    invariant every high in d..@rows.size {
      every reading: Reading {
        @read(high, reading) == (old self).read_times(empty_factor(weight), high, reading)
      }
    }

    add_shifted(edit @rows[d], @rows[d - 1], weight, Integer.from_int(1))
  }
}

// Undoes `include`.
fn Series.exclude(edit self, weight: Weight) {
  claim (old self).is_product(self, empty_factor(weight))

  for d in 1..@rows.size {
    invariant every low in 0..min(d, @rows.size) {
      every reading: Reading {
        (old self).read(low, reading) == @read_times(empty_factor(weight), low, reading)
      }
    }

    add_shifted(edit @rows[d], @rows[d - 1], weight, Integer.from_int(-1))
  }
}

// Multiplies by the factor of a child that may hold the item. To keep to whole numbers, the factor
// is scaled up by the bottom of the chance.
fn Series.include_holder(edit self, weight: Weight, chance: Fraction) {
  spec factor = holding_factor(weight, chance)
  claim @is_product(old self, factor)

  scale = chance.bottom.to_integer()
  misses = scale.sub(chance.top.to_integer())
  for d in reverse 0..@rows.size {
    invariant every high in d..@rows.size {
      every reading: Reading {
        @read(high, reading) == (old self).read_times(factor, high, reading)
      }
    }

    scale_row(edit @rows[d], scale)
    if d > 0 { add_shifted(edit @rows[d], @rows[d - 1], weight, misses) }
  }
}

fn Series.add_multiple(edit self, other: Series, amount: Integer) {
  claim @is_sum(old self, other, amount.value())

  for d, row in other.rows { add_row(edit @rows[d], row, amount) }
}

// Returns the product of every child's factor, for an item that none of them holds.
fn Series.of_children(weights: [Weight], count: Size) -> Series {
  claim result.is_product_of(empty_factors(weights, weights.size)) and result.rows.size == count

  var product = Series.one(count)
  proof product_starts_at_one(product, empty_factors(weights, 0))
  for at, weight in weights {
    spec before = product
    product.include(weight)
    proof product_gains_a_factor(before, product, empty_factors(weights, at + 1), at)
  }

  product
}

pub type Draw {
  pub readonly weights: List<Weight>,
  // The product of every child's factor, for an item that none of them holds.
  product: Series,
  // For each sum s, 1 / (total weight - s) is `parts[s] / common_bottom`.
  parts: Map<Int, Integer>,
  common_bottom: Nat,
}
  claim @product.is_product_of(empty_factors(@weights, @weights.size))
  claim every sum, part in @parts {
    0 <= sum < weight_sum(@weights)
      and part.value() * (weight_sum(@weights) - sum) == @common_bottom.value()
  }

// How many children are drawn.
pub spec fn Draw.count(self) -> Int { @product.rows.size }

// Returns every sum of fewer than `count` of the weights. It also measures the work that a draw
// takes, before any is done, by counts that don't depend on the order of the weights.
fn sums_of_fewer(weights: [Weight], count: Size) -> List<Int> {
  claim if succeeds {
    every sum in result { sum >= 0 }
  }

  // For each sum, the fewest weights that make it.
  var fewest = Map.of_pairs([(0, 0)])
  var terms = count
  for weight in weights {
    invariant every sum, _ in fewest { sum >= 0 }

    for sum, used in copy fewest {
      if used + 1 == count { continue }
      edit best = fewest.get_or_insert(sum + weight, count)
      terms += max(best - (used + 1), 0)
      best = min(best, used + 1)
    }

    if fewest.size > max_sums or terms > max_steps / weights.size { fail TooIntricate {} }
  }

  fewest.keys()
}

fn least_common_multiple(numbers: [Int]) -> Nat {
  var multiple = nat(1)
  for number in numbers {
    multiple = multiple.mul(without_factor(nat(number), multiple.gcd(nat(number))))
    if multiple.bit_length() > max_bits { fail TooIntricate {} }
  }

  multiple
}

pub fn Draw.new(weights: [Weight], count: Size) -> Draw {
  require 1 <= count <= weights.size
  claim if succeeds { result.weights == weights and result.count() == count }

  sums = sums_of_fewer(weights, count)
  total = weights.sum(weight => Int(weight))
  common_bottom = least_common_multiple(sums.map(sum => total - sum))
  parts = Map.of(sums, sum => (sum, without_factor(common_bottom, nat(total - sum)).to_integer()))

  Draw { weights: copy weights, product: Series.of_children(weights, count), parts, common_bottom }
}

// Reads each z^d x^s as 1 / (total weight - s), and divides the sum by `scale`.
fn Draw.evaluate(self, series: Series, scale: Nat) -> Fraction {
  spec reading = exact_reading(weight_sum(@weights))
  spec units = series.read_below(series.rows.size, reading)
  claim result.value() == ratio(units, reading.unit * scale.value())

  var by_sum = Map<Int, Integer>(), top = Integer.from_int(0)
  for d, row in series.rows {
    invariant read_row(by_sum, reading) == series.read_below(d, reading)

    for sum, coefficient in row {
      spec done = row.entry_list()[..row.size - _rest.size()]

      invariant read_row(by_sum, reading)
        == series.read_below(d, reading) + read_terms(done, reading)

      add_term(edit by_sum, sum, coefficient)
    }
  }

  for sum, coefficient in by_sum {
    spec done = by_sum.entry_list()[..by_sum.size - _rest.size()]

    invariant top.value() * reading.unit == @common_bottom.value() * read_terms(done, reading)

    top = top.add(coefficient.mul(@parts[sum]))
    proof part_in_units(@parts[sum].value(), @common_bottom.value(), reading, sum)
    prove coefficient.value() * @parts[sum].value() * reading.unit
      == @common_bottom.value() * read_term(sum, coefficient, reading)
    prove read_terms(by_sum.entry_list()[..done.size + 1], reading)
      == read_terms(done, reading) + read_term(sum, coefficient, reading)
  }

  if top.negative { panic("a chance isn't negative") }
  bottom = @common_bottom.mul(scale)
  prove top.value() * reading.unit == @common_bottom.value() * units
  proof if bottom.value() > 0 {
    same_ratio(top.value(), bottom.value(), units, reading.unit * scale.value())
  }

  Fraction.of(top.magnitude, bottom)
}

// Returns the chance that at least one of these children is drawn and holds the item.
pub fn Draw.chance_of_any(self, holders: [Holder]) -> Fraction {
  proved require are_in_order(holders)
  claim result.value() == chance_in_draws(children_of(@weights, holders), @count())

  var product = copy @product
  spec var factors = empty_factors(@weights, @weights.size)
  for at, holder in holders {
    invariant lacks_holders(factors, @weights, holders, 0, at)

    spec before = product
    product.exclude(@weights[holder.child])
    proof product_loses_a_factor(before, product, factors, holder.child)
    spec factors = factors.with_item_at(holder.child, no_factor())
  }

  // The sum over j grows by one holder at a time, as the derivative of a product does.
  var sum = Series.zero(product.rows.size), scale = nat(1)
  proof formula_starts_at_zero(sum, factors)
  for at, holder in holders {
    invariant lacks_holders(factors, @weights, holders, at, holders.size)
    invariant at == holders.size
      or (product.is_product_of(factors) and product.rows.size == @count())
    invariant scale.value() == scale_of(factors)

    weight = @weights[holder.child]
    spec (old_sum, old_product, old_factors) = (sum, product, factors)
    spec factors = factors.with_item_at(holder.child, holding_factor(weight, holder.chance))
    prove factors.with_item_at(holder.child, no_factor()) == old_factors

    sum.include_holder(weight, holder.chance)
    spec scaled = sum
    sum.add_multiple(product, holder.chance.top.to_integer().mul_int(weight))
    if at + 1 < holders.size { product.include_holder(weight, holder.chance) }
    scale = scale.mul(holder.chance.bottom)

    proof {
      formula_gains_a_factor(old_sum, scaled, sum, old_product, factors, holder.child)
      if at + 1 < holders.size {
        product_gains_a_factor(old_product, product, factors, holder.child)
      }

      scale_comes_out(factors, holder.child)
    }
  }

  proof rows_add_up(sum, factors, @count(), exact_reading(weight_sum(@weights)))
  proof holders_give_the_chance(factors, @weights, holders, @count())
  @evaluate(sum, scale)
}

// Returns each child's chance of being drawn.
pub fn Draw.shares(self) -> List<Fraction> {
  claim result.size == @weights.size
  claim every child, share in result {
    share.value() == chance_in_draws(only_in(@weights, child, ratio(1, 1)), @count())
  }

  var by_weight = Map<Weight, Fraction>()
  for child, weight in @weights {
    invariant every other in 0..@weights.size {
      if by_weight.get(@weights[other]) is some(share) {
        share.value() == chance_in_draws(only_in(@weights, other, ratio(1, 1)), @count())
      }
    }

    if not by_weight.has(weight) {
      alone = [Holder { child, chance: Fraction(1) }]
      by_weight[weight] = @chance_of_any(alone)
      prove children_of(@weights, alone) == only_in(@weights, child, ratio(1, 1))
      prove every other in 0..@weights.size {
        if @weights[other] == weight {
          by_weight[weight].value()
            == chance_in_draws(only_in(@weights, other, ratio(1, 1)), @count())
        }
      } by {
        equal_weights_share_equally(@weights, child, other, @count())
      }
    }
  }

  @weights.map(weight => by_weight[weight])
}
