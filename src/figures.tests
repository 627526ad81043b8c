expect decimal(Fraction(2, 3)) == "0.67" and decimal(Fraction(1234)) == "1234.00"
expect percent(Fraction(1, 8)) == "12.50%" and percent(Fraction(1, 800)) == "0.13%"

test "rounding never makes a chance look impossible or certain" {
  expect percent(Fraction(0)) == "0%" and percent(Fraction(1)) == "100%"
  expect percent(Fraction(1, 20_001)) == "<0.01%" and percent(Fraction(1, 20_000)) == "0.01%"
  expect percent(Fraction(19_999, 20_000)) == ">99.99%"
  expect percent(Fraction(19_998, 19_999)) == "99.99%"
}

test "a fraction is never cut short" {
  expect exact_within(Fraction(11, 120), 6) == "11/120"
  expect exact_within(Fraction(11, 120), 5) is none
}

test "the two sides of a change never read the same" {
  expect change(Fraction(3, 100), Fraction(0), percent) == "3/100 (3.00%) → 0%"
  expect change(Fraction(1, 3), Fraction(33_333, 100_000), percent)
    == "1/3 (33.3333%) → 33333/100000 (33.3330%)"

  tiny = Fraction.of(nat(1), nat(10).pow(60))
  expect change(Fraction(1, 2), Fraction(1, 2).plus(tiny), decimal)
    == "1/2 (0.5{"0".repeat(63)}) → 0.5{"0".repeat(58)}10000"
}

expect brief_count(nat(9_999_999)) == "9,999,999" and brief_count(nat(23_025_850)) == "~2.3e7"
expect brief_count(nat(99_499_999)) == "~9.9e7" and brief_count(nat(99_500_000)) == "~1.0e8"
expect gold(Fraction(7, 2)) == "7/2 (3.50) gold" and gold(Fraction(7)) == "7.00 gold"

type Count = Int where 1 <= it <= 1_000_000_000

test "any uncertain chance is the nearest percentage, or says which end it's close to" (
  hits: Count,
  misses: Count,
) {
  (places, unit) = each((2, 100), (4, 10_000))
  nearest = Int(hits).mul_div(100 * unit, hits + misses, :half_up) else panic("it's small")
  expected = if nearest == 0 {
    "<0.{1.zero_pad(places)}%"
  } else if nearest == 100 * unit {
    ">99.{unit - 1}%"
  } else {
    "{nearest / unit}.{(nearest % unit).zero_pad(places)}%"
  }

  expect percent(Fraction(hits, hits + misses), places) == expected
}

type Leading = Int where 100 <= it <= 999
type MoreDigits = Int where 5 <= it <= 12

test "a brief count is the nearest number with two digits" (
  leading: Leading,
  more: MoreDigits,
  rest: Size,
) {
  count = leading * 10.pow(more) + rest % 10.pow(more)
  shown = brief_count(nat(count))
  (digits, some(power)) = shown.cut('e') else panic("it has no exponent")
  tenths = digits.trim_prefix("~").replace(".", "").to_int() else panic("it has no digits")
  exponent = power.to_int() else panic("it has no exponent")
  expect 10 <= tenths <= 99 and digits == "~{tenths / 10}.{tenths % 10}"
  expect (tenths * 10.pow(exponent - 1) - count).abs() <= 5 * 10.pow(more)
}

test "a rounded figure reads as zero only if it is zero" (top: u8, bottom: Count) {
  (number, places) = (Fraction(top, bottom + 255), Size(each(2, 4, 8)))
  for shown in [decimal(number, places), percent(number, places)] {
    expect shown.char_list().all(char => char is '0' | '.' | '%') == (top == 0)
  }
}
