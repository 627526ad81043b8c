expect decimal(Fraction(2, 3)) == "0.67" and decimal(Fraction(1234)) == "1234.00"
expect percent(Fraction(1, 8)) == "12.50%" and percent(Fraction(1, 800)) == "0.13%"

test "rounding never makes a chance look impossible or certain" {
  expect percent(Fraction(0)) == "0%" and percent(Fraction(1)) == "100%"
  expect percent(Fraction(1, 20_001)) == "<0.01%" and percent(Fraction(1, 20_000)) == "0.01%"
  expect percent(Fraction(19_999, 20_000)) == ">99.99%"
  expect percent(Fraction(19_998, 19_999)) == "99.99%"
}

test "a fraction is never cut short" {
  expect exact_within(Fraction(11, 120), 6) == "11/120"
  expect exact_within(Fraction(11, 120), 5) is none
}

test "the two sides of a change never read the same" {
  expect change(Fraction(3, 100), Fraction(0), percent) == "3/100 (3.00%) → 0%"
  expect change(Fraction(1, 3), Fraction(33_333, 100_000), percent)
    == "1/3 (33.3333%) → 33333/100000 (33.3330%)"

  tiny = Fraction.of(nat(1), nat(10).pow(60))
  expect change(Fraction(1, 2), Fraction(1, 2).plus(tiny), decimal)
    == "1/2 (0.5{"0".repeat(63)}) → 0.5{"0".repeat(58)}10000"
}

expect brief_count(nat(9_999_999)) == "9,999,999" and brief_count(nat(23_025_850)) == "~2.3e7"
expect brief_count(nat(99_499_999)) == "~9.9e7" and brief_count(nat(99_500_000)) == "~1.0e8"
expect both_forms(Fraction(7, 2), decimal(Fraction(7, 2))) == "7/2 (3.50)"
expect both_forms(Fraction(7), decimal(Fraction(7))) == "7.00"

type Count = Int where 1 <= it <= 1_000_000_000

test "any uncertain chance is the nearest percentage, or says which end it's close to" (
  hits: Count,
  misses: Count,
) {
  (places, unit) = each((2, 100), (4, 10_000))
  nearest = Int(hits).mul_div(100 * unit, hits + misses, :half_up) else panic("it's small")
  expected = if nearest == 0 {
    "<0.{1.zero_pad(places)}%"
  } else if nearest == 100 * unit {
    ">99.{unit - 1}%"
  } else {
    "{nearest / unit}.{(nearest % unit).zero_pad(places)}%"
  }

  expect percent(Fraction(hits, hits + misses), places) == expected
}

type Leading = Int where 100 <= it <= 999
type MoreDigits = Int where 5 <= it <= 12

test "a brief count is the nearest number with two digits" (
  leading: Leading,
  more: MoreDigits,
  rest: Size,
) {
  count = leading * 10.pow(more) + rest % 10.pow(more)
  shown = brief_count(nat(count))
  (digits, some(power)) = shown.cut('e') else panic("it has no exponent")
  tenths = digits.trim_prefix("~").replace(".", "").to_int() else panic("it has no digits")
  exponent = power.to_int() else panic("it has no exponent")
  expect 10 <= tenths <= 99 and digits == "~{tenths / 10}.{tenths % 10}"
  expect (tenths * 10.pow(exponent - 1) - count).abs() <= 5 * 10.pow(more)
}

test "a rounded figure reads as zero only if it is zero" (top: u8, bottom: Count) {
  (number, places) = (Fraction(top, bottom + 255), Size(each(2, 4, 8)))
  for shown in [decimal(number, places), percent(number, places)] {
    expect shown.char_list().all(char => char is '0' | '.' | '%') == (top == 0)
  }
}

test "1 in N has a decimal place below 100, commas from there, and two digits from ten million" {
  expect one_in(Fraction(3, 100)) == "1 in 33.3" and one_in(Fraction(1, 50)) == "1 in 50"
  expect one_in(Fraction(1, 10)) == "1 in 10" and one_in(Fraction(10, 999)) == "1 in 99.9"
  expect one_in(Fraction(20, 1999)) == "1 in 100" and one_in(Fraction(1, 100)) == "1 in 100"
  expect one_in(Fraction(1, 20_000)) == "1 in 20,000"
  expect one_in(Fraction(40, 3_793_041)) == "1 in 94,826"
  expect one_in(Fraction(10, 99_999_994)) == "1 in 9,999,999"
  expect one_in(Fraction(10, 99_999_995)) == "1 in ~1.0e7"
  expect one_in(Fraction(1, 23_000_000)) == "1 in ~2.3e7"
  expect one_in(Fraction.of(nat(3), nat(10).pow(400))) == "1 in ~3.3e399"
}

test "1 in N is rounded once, from the exact chance, and a half goes up" {
  expect one_in(Fraction(20, 667)) == "1 in 33.4" and one_in(Fraction(1000, 33_349)) == "1 in 33.3"
  expect one_in(Fraction(2, 201)) == "1 in 101" and one_in(Fraction(100, 10_049)) == "1 in 100"
  expect one_in(Fraction(1, 22_500_000)) == "1 in ~2.3e7"
  expect one_in(Fraction(10, 224_999_996)) == "1 in ~2.2e7"
  expect one_in(Fraction(1, 99_500_000)) == "1 in ~1.0e8"
  expect one_in(Fraction(10, 994_999_999)) == "1 in ~9.9e7"
}

test "1 in N never makes a chance look impossible or certain" {
  expect one_in(Fraction(0)) == "never" and one_in(Fraction(1)) == "1 in 1"
  expect one_in(Fraction(20, 21)) == "1 in 1.1" and one_in(Fraction(21, 22)) == "1 in <1.1"
  expect one_in(Fraction.of(nat(1), nat(10).pow(60)).complement()) == "1 in <1.1"
}

// Writes `tries` / `hits`, which is over 1, with plain integers.
fn plain_n(hits: Int, tries: Int) -> Text {
  if tries < 100 * hits {
    tenths = (20 * tries + hits) / (2 * hits)
    if tenths == 10 { return "<1.1" }
    return if tenths % 10 == 0 { "{tenths / 10}" } else { "{tenths / 10}.{tenths % 10}" }
  }

  whole = (2 * tries + hits) / (2 * hits)
  if whole < 10_000_000 { return whole.with_commas() }
  var exponent = 7
  loop {
    step = hits * 10.pow(exponent - 1)
    leading = (2 * tries + step) / (2 * step)
    if leading < 100 { return "~{leading / 10}.{leading % 10}e{exponent}" }
    exponent += 1
  }
}

type Hits = Int where 1 <= it <= 10_000
type Magnitude = Int where 0 <= it <= 11

test "1 in N matches plain arithmetic, at every size and on each side of a half" (
  hits: Hits,
  leading: Leading,
  magnitude: Magnitude,
) {
  tries = hits * (leading + each(0, 5 - leading % 10)) * 10.pow(magnitude) + each(-1, 0, 1)
  if tries > 100 * hits {
    expect one_in(Fraction(100 * hits, tries)) == "1 in {plain_n(100 * hits, tries)}"
  }
}
