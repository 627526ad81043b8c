type Part = Int where 1 <= it <= 200

fn needed(chance: Fraction) -> Text { chests_needed(chance)?.decimal() else "never" }

test "known answers" {
  expect needed(Fraction(0)) == "never" and needed(Fraction(1)) == "1"
  expect needed(Fraction(1, 2)) == "4" and needed(Fraction(1, 100)) == "230"
  expect needed(Fraction(1, 1_000_000_000)) == "2302585092"
  expect needed(Fraction.of(nat(1), nat(10).pow(30))) == "2302585092994045684017991454684"
}

test "exactly nine in ten is enough" {
  expect needed(Fraction(9, 10)) == "1" and needed(Fraction(899_999_999, 1_000_000_000)) == "2"
}

test "a hair's breadth on either side of the line" {
  // Two chests are enough if the chance of a miss is at most the square root of 1/10.
  bottom = nat(10).pow(100)
  root = nat(10).pow(199).sqrt()
  expect needed(Fraction.of(root, bottom).complement()) == "2"
  expect needed(Fraction.of(root.add(nat(1)), bottom).complement()) == "3"
}

test "it agrees with opening one chest after another" (hits: Part, misses: Part) {
  var chests = 0, unlucky = nat(1), everyone = nat(1)
  while unlucky.mul(nat(10)).compare(everyone) > 0 {
    unlucky = unlucky.mul(nat(misses))
    everyone = everyone.mul(nat(hits + misses))
    chests += 1
  }

  expect chests_needed(Fraction(hits, hits + misses)) == nat(chests)
}
