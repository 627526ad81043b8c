// How exact numbers are written for people.
import big { Nat }
import ./fraction { Fraction, nat }

// A fraction with more bits than this takes over 50 columns, which is too many for a sentence.
const max_bits_in_sentence = 160

// A count is shortened from here on, to fit a narrow column.
const ten_million = 10_000_000

// Returns number × 10^places, rounded to the nearest whole number, with a half going up.
fn scaled(number: Fraction, places: Size) -> Nat {
  spec twice = 2 * number.top.value() * big.power(10, places)
  spec bottom = number.bottom.value()
  claim (2 * result.value() - 1) * bottom <= twice < (2 * result.value() + 1) * bottom

  doubled = number.top.mul(nat(10).pow(places)).shl(1).add(number.bottom)
  division = doubled.div_rem(number.bottom.shl(1)) else panic("a fraction's bottom isn't zero")
  division.quotient
}

fn with_point(units: Nat, places: Size) -> Text {
  digits = units.decimal().pad_start(places + 1, '0')
  "{digits[..digits.size - places]}.{digits[digits.size - places..]}"
}

// Only zero itself is "0.00".
pub fn decimal(number: Fraction, places: Size = 2) -> Text {
  units = scaled(number, places)
  if units.is_zero() and not number.is_zero() { return "<{with_point(nat(1), places)}" }
  with_point(units, places)
}

// Only an impossible chance is "0%", and only a certain one is "100%".
pub fn percent(chance: Fraction, places: Size = 2) -> Text {
  if chance.is_zero() { return "0%" }
  if chance.is_one() { return "100%" }

  units = scaled(chance, places + 2)
  if units.is_zero() { return "<{with_point(nat(1), places)}%" }
  if units == nat(10).pow(places + 2) { return ">99.{"9".repeat(places)}%" }
  "{with_point(units, places)}%"
}

// Returns the fraction if it fits, since a part of one would read as another number.
pub fn exact_within(number: Fraction, columns: Size) -> Text? {
  claim if result is some(shown) { shown == number.exact() and shown.size <= columns }

  // A digit holds under 4 bits, so this avoids writing out a fraction that's far too long.
  if number.top.bit_length() + number.bottom.bit_length() > 4 * (columns + 1) { return none }
  text = number.exact()
  if text.size <= columns { text } else { none }
}

// Rounds both sides of a change, with enough places to tell them apart.
pub fn rounded_apart(
  before: Fraction,
  after: Fraction,
  rounded: fn(Fraction, Size) -> Text,
) -> (Text, Text) {
  var places: Size = 2
  while before != after and rounded(before, places) == rounded(after, places) { places *= 2 }
  (rounded(before, places), rounded(after, places))
}

// Writes a change, such as "3/100 (3.00%) → 1/40 (2.50%)". A long fraction is left out.
pub fn change(before: Fraction, after: Fraction, rounded: fn(Fraction, Size) -> Text) -> Text {
  (first, second) = rounded_apart(before, after, rounded)
  "{both_forms(before, first)} → {both_forms(after, second)}"
}

// Writes, say, "3/100 (3.00%)", however long the fraction is. A whole number needs just one form.
pub fn both_forms_in_full(number: Fraction, rounded: Str) -> Text {
  if number.bottom == nat(1) { rounded } else { "{number.exact()} ({rounded})" }
}

// Does the same, but leaves out a fraction that's too long for a sentence.
pub fn both_forms(number: Fraction, rounded: Str) -> Text {
  bits = number.top.bit_length() + number.bottom.bit_length()
  if bits <= max_bits_in_sentence { both_forms_in_full(number, rounded) } else { rounded }
}

pub fn chance(number: Fraction) -> Text { both_forms(number, percent(number)) }

pub fn chest_count(count: Nat) -> Text {
  if count == nat(1) { "1 chest" } else { "{count.decimal().with_commas()} chests" }
}

// Fits a count in a narrow column, by rounding a long one to its nearest two digits.
pub fn brief_count(count: Nat) -> Text {
  if count.compare(nat(ten_million)) < 0 {
    count.decimal().with_commas()
  } else {
    two_digits(count)
  }
}

// Writes a count of 100 or more as, say, "~2.3e7". A half goes up.
fn two_digits(count: Nat) -> Text {
  half_step = nat(5).mul(nat(10).pow(count.decimal().size - 3))
  rounded = count.add(half_step).decimal()
  "~{rounded[..1]}.{rounded[1..2]}e{rounded.size - 1}"
}

// What there is to say of N in "1 in N".
type OneIn =
  | impossible
  | certain
  | almost_certain  // N would round to 1.
  | tenths(Nat)
  | whole(Nat)
  | huge(Nat)  // N's whole part, which is still to be rounded to two digits.

// Whether `rounded` is the nearest whole number to top / bottom, with a half going up.
spec fn is_nearest(rounded: Int, top: Int, bottom: Int) -> Bool {
  (2 * rounded - 1) * bottom <= 2 * top < (2 * rounded + 1) * bottom
}

fn OneIn.of(chance: Fraction) -> OneIn {
  // The exact N is bottom / top.
  spec top = chance.top.value()
  spec bottom = chance.bottom.value()
  claim match result {
    :impossible => top == 0
    :certain => top == bottom
    :almost_certain => top != bottom and 20 * bottom < 21 * top
    :tenths(n) => bottom < 100 * top and is_nearest(n.value(), 10 * bottom, top)
    :whole(n) =>
      100 <= n.value() < 10_000_000 and 100 * top <= bottom and is_nearest(n.value(), bottom, top)
    :huge(n) => 2 * bottom >= 19_999_999 * top and n.value() * top <= bottom < (n.value() + 1) * top
  }

  // No chance looks impossible or certain unless it is, and so no N is rounded to 1.
  claim (result is :impossible) == (top == 0) and (result is :certain) == (top == bottom)
  claim if result is :tenths(n) { n.value() > 10 }

  if chance.is_zero() { return :impossible }
  if chance.is_one() { return :certain }

  tries = chance.reciprocal()
  whole_part = tries.floor()
  if whole_part.compare(nat(100)) < 0 {
    tenths = scaled(tries, 1)
    return if tenths.compare(nat(10)) <= 0 { :almost_certain } else { :tenths(tenths) }
  }

  whole = scaled(tries, 0)
  if whole.compare(nat(ten_million)) < 0 { return :whole(whole) }

  // Shortening `whole` would round twice, and take 22,499,999.6 to ~2.3e7.
  :huge(whole_part)
}

// Only an impossible chance is "never", and only a certain one is "1 in 1".
pub fn one_in(chance: Fraction) -> Text {
  match OneIn.of(chance) {
    :impossible => "never"
    :certain => "1 in 1"
    :almost_certain => "1 in <1.1"
    :tenths(tenths) => "1 in {with_point(tenths, 1).trim_suffix(".0")}"
    :whole(whole) => "1 in {whole.decimal().with_commas()}"
    :huge(whole) => "1 in {two_digits(whole)}"
  }
}
