type Tenths = Int where 0 <= it <= 10
type SmallWeight = Int where 1 <= it <= 9

// Draws one child at a time, trying every order, and returns the chance of missing the item.
fn slow_miss(children: [(Weight, Fraction)], count: Int) -> Fraction {
  if count == 0 { return Fraction(1) }
  total = children.sum(child => Int(child.0))
  var miss = Fraction(0)
  for at, (weight, chance) in children {
    rest = slow_miss(children[..at] + children[at + 1..], count - 1)
    miss = miss.plus(Fraction(weight, total).times(chance.complement()).times(rest))
  }

  miss
}

fn expect_slow_answer(children: [(Weight, Fraction)]) {
  var holders = List<Holder>()
  for child, (_, chance) in children {
    if not chance.is_zero() { holders.push(Holder { child, chance }) }
  }

  for count in 1..=children.size {
    drawn = Draw(children.map(child => child.0), count)
    expect drawn.chance_of_any(holders) == slow_miss(children, count).complement()
  }
}

test "two draws from weights of 5, 3 and 2" {
  // The last child is left out after 5 then 3, or 3 then 5: 5/10 × 3/5 + 3/10 × 5/7 = 18/35.
  expect Draw([5, 3, 2], 2).shares() == [Fraction(47, 56), Fraction(27, 40), Fraction(17, 35)]
}

test "it agrees with trying every order, when sums of weights coincide" (
  children: List<(SmallWeight, Tenths)>,
) {
  expect_slow_answer(children.first_items(6).map(child => (Weight(child.0), Fraction(child.1, 10))))
}

test "it agrees with trying every order, for any weights" (children: List<(Weight, Tenths)>) {
  expect_slow_answer(children.first_items(5).map(child => (child.0, Fraction(child.1, 10))))
}

test "a large draw gives just as many children as it should" {
  shares = Draw(List.filled_by(40, at => Weight(1 + at * 7 % 50)), 8).shares()
  expect fraction.total(shares) == Fraction(8)
}

test "ten of thirty children with weights up to 1,000 are within the limits" {
  set_time_limit(120s)
  expect Draw(List.filled_by(30, at => Weight(1 + at * at * 37 % 1000)), 10) succeeds
}

test "a draw is refused if its exact answer is out of reach" {
  expect Draw(List.filled_by(29, at => Weight(1 << at)), 15) fails TooIntricate {}
  expect Draw(
    List.filled_by(13, at => Weight(900_000_000 + (1 << (at * 2)))),
    8,
  ) fails TooIntricate {}
  expect Draw(List.filled(2000, Weight(1)), 1000) fails TooIntricate {}
}
