// Exact fractions of any size that are never negative.
import big { Nat }
import ./ratio { Ratio, ratio, ratio_complement, ratios_add, ratios_multiply, same_ratio }

// A fraction in its lowest terms, so `==` compares values.
pub type Fraction { pub readonly top: Nat, pub readonly bottom: Nat } where not bottom.is_zero()

pub fn nat(number: Int) -> Nat {
  require number >= 0

  Nat.from_u64(u64(number))
}

// Divides by a number that's known to be a factor.
pub fn without_factor(number: Nat, factor: Nat) -> Nat {
  claim factor.value() > 0 and result.value() * factor.value() == number.value()

  division = number.div_rem(factor) else panic("a factor isn't zero")
  if not division.remainder.is_zero() { panic("a factor leaves no remainder") }
  division.quotient
}

// Whether this fraction has the value top / bottom.
pub spec fn Fraction.equals(self, top: Int, bottom: Int) -> Bool {
  @top.value() * bottom == top * @bottom.value()
}

pub spec fn Fraction.value(self) -> Ratio {
  opaque
  ratio(@top.value(), @bottom.value())
}

pub fn Fraction.of(top: Nat, bottom: Nat) -> Fraction {
  require not bottom.is_zero()
  claim result.equals(top.value(), bottom.value())
  claim result.value() == ratio(top.value(), bottom.value())

  common = top.gcd(bottom)
  reduced = Fraction { top: without_factor(top, common), bottom: without_factor(bottom, common) }
  proof same_ratio(reduced.top.value(), reduced.bottom.value(), top.value(), bottom.value())
  reduced
}

pub fn Fraction.new(top: Int, bottom: Int = 1) -> Fraction {
  require top >= 0, bottom > 0
  claim result.value() == ratio(top, bottom)

  Fraction.of(nat(top), nat(bottom))
}

pub fn Fraction.is_zero(self) -> Bool {
  claim result == @equals(0, 1)

  @top.is_zero()
}

pub fn Fraction.is_one(self) -> Bool {
  claim result == @equals(1, 1)

  @top.compare(@bottom) == 0
}

pub fn Fraction.is_below(self, other: Fraction) -> Bool {
  @top.mul(other.bottom).compare(other.top.mul(@bottom)) < 0
}

pub fn Fraction.plus(self, other: Fraction) -> Fraction {
  claim result.equals(
    @top.value() * other.bottom.value() + other.top.value() * @bottom.value(),
    @bottom.value() * other.bottom.value(),
  )
  claim result.value() == @value().plus(other.value())

  proof ratios_add(@top.value(), @bottom.value(), other.top.value(), other.bottom.value())
  Fraction.of(@top.mul(other.bottom).add(other.top.mul(@bottom)), @bottom.mul(other.bottom))
}

pub spec fn total_value(numbers: [Fraction]) -> Ratio {
  last = numbers.last() else return ratio(0, 1)
  total_value(numbers[..numbers.size - 1]).plus(last.value())
}

pub fn total(numbers: [Fraction]) -> Fraction {
  claim result.value() == total_value(numbers)

  var sum = Fraction(0)
  for number in numbers { sum = sum.plus(number) }
  sum
}

pub fn Fraction.times(self, other: Fraction) -> Fraction {
  claim result.equals(@top.value() * other.top.value(), @bottom.value() * other.bottom.value())
  claim result.value() == @value().times(other.value())

  proof ratios_multiply(@top.value(), @bottom.value(), other.top.value(), other.bottom.value())
  Fraction.of(@top.mul(other.top), @bottom.mul(other.bottom))
}

// Returns one minus this chance.
pub fn Fraction.complement(self) -> Fraction {
  claim result.equals(@bottom.value() - @top.value(), @bottom.value())
  claim result.value() == @value().complement()

  proof ratio_complement(@top.value(), @bottom.value())
  top = @bottom.checked_sub(@top) else panic("a chance is at most 1")
  Fraction { top, bottom: @bottom }
}

// Returns one divided by this number.
pub fn Fraction.reciprocal(self) -> Fraction {
  require not @top.is_zero()

  Fraction { top: @bottom, bottom: @top }
}

// Returns the whole part.
pub fn Fraction.floor(self) -> Nat {
  division = @top.div_rem(@bottom) else panic("a fraction's bottom isn't zero")
  division.quotient
}

// Returns text such as "3/8", or "2" for a whole number.
pub fn Fraction.exact(self) -> Text {
  if @bottom == nat(1) { @top.decimal() } else { "{@top.decimal()}/{@bottom.decimal()}" }
}
