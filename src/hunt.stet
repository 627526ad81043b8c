// How many chests nine players in ten need to open to find an item.
//
// That's the least n for which miss^n is at most 1/10. For a rare item the exact power has far too
// many digits, so a search proposes n from rounded powers, and a check accepts it only if bounds on
// both sides of the true powers leave no doubt.
part proofs/hunt

import big { Nat, power }
import ./fraction { Fraction, nat }

// Whether at most one player in ten misses the item in every one of so many chests.
pub spec fn is_enough(miss: Fraction, chests: Int) -> Bool {
  10 * power(miss.top.value(), chests) <= power(miss.bottom.value(), chests)
}

// Limits on a number, in units of 2^-bits.
data Bounds { low: Nat, high: Nat }

// Whether base^exponent is within these bounds.
spec fn Bounds.encloses(self, base: Fraction, exponent: Int, bits: Size) -> Bool {
  top = power(base.top.value(), exponent)
  bottom = power(base.bottom.value(), exponent)
  @low.value() * bottom <= top * power(2, bits) <= @high.value() * bottom
}

fn Bounds.of(number: Fraction, bits: Size) -> Bounds {
  claim result.encloses(number, 1, bits)

  division = number.top.shl(bits).div_rem(number.bottom) else panic("a bottom isn't zero")
  Bounds { low: division.quotient, high: division.quotient.add(nat(1)) }
}

fn Bounds.times(self, other: Bounds, bits: Size) -> Bounds {
  Bounds { low: @low.mul(other.low).shr(bits), high: @high.mul(other.high).shr(bits).add(nat(1)) }
}

fn bounds_of_power(base: Fraction, exponent: Nat, bits: Size) -> Bounds {
  claim result.encloses(base, exponent.value(), bits)

  var product = Bounds { low: nat(1).shl(bits), high: nat(1).shl(bits) }
  var square = Bounds.of(base, bits), rest = copy exponent
  spec var done = 0
  spec var step = 1
  while not rest.is_zero() {
    invariant done >= 0 and step >= 1 and done + step * rest.value() == exponent.value()

    // `product` stands for base^done, and `square` for base^step.
    invariant product.encloses(base, done, bits) and square.encloses(base, step, bits)

    if rest.is_odd() {
      proof exponents_add_up(product, done, square, step, base, bits)
      product = product.times(square, bits)
      spec done += step
    }

    proof exponents_add_up(square, step, square, step, base, bits)
    square = square.times(square, bits)
    spec step += step
    rest = rest.shr(1)
  }

  product
}

fn is_over_a_tenth(units: Nat, bits: Size) -> Bool {
  units.mul(nat(10)).compare(nat(1).shl(bits)) > 0
}

// Returns none if this many bits can't tell.
fn check_enough(miss: Fraction, chests: Nat, bits: Size) -> Bool? {
  claim if result is some(answer) { answer == is_enough(miss, chests.value()) }

  bounds = bounds_of_power(miss, chests, bits)
  proof tenth_is_settled(
    bounds.low.value(),
    bounds.high.value(),
    power(miss.top.value(), chests.value()),
    power(miss.bottom.value(), chests.value()),
    power(2, bits),
  )

  if is_over_a_tenth(bounds.low, bits) { return false }
  if is_over_a_tenth(bounds.high, bits) { none } else { true }
}

// Estimates the most chests that are still too few, one binary digit at a time.
fn estimate_too_few(miss: Fraction, bits: Size) -> Nat {
  var squares = List<Nat>(), square = Bounds.of(miss, bits).low
  while is_over_a_tenth(square, bits) {
    squares.push(square)
    square = square.mul(square).shr(bits)
  }

  var chests = nat(0), product = nat(1).shl(bits)
  for factor in squares.reversed() {
    chests = chests.shl(1)
    next = product.mul(factor).shr(bits)
    if is_over_a_tenth(next, bits) { (chests, product) = (chests.add(nat(1)), next) }
  }

  chests
}

// Returns none for an item that can't be found.
pub fn chests_needed(chance: Fraction) -> Nat? {
  claim (result is none) == chance.is_zero()
  claim if result is some(chests) {
    chests.value() >= 1
      and is_enough(chance.complement(), chests.value())
      and not is_enough(chance.complement(), chests.value() - 1)
  }

  if chance.is_zero() { return none }
  miss = chance.complement()
  if miss.top.mul(nat(10)).compare(miss.bottom) <= 0 { return nat(1) }

  // No higher power of a fraction is exactly 1/10, so enough bits always settle it.
  var bits = Size(64 + 2 * (chance.bottom.bit_length() - chance.top.bit_length()))
  loop {
    too_few = estimate_too_few(miss, bits)
    enough = too_few.add(nat(1))
    if check_enough(miss, too_few, bits) == false and check_enough(miss, enough, bits) == true {
      return enough
    }

    bits *= 2
  }
}
