import ./helpers { Kind, Line, generated_chest, item_named, outline }
import ./sample { sample_tables }

fn chance(text: Str, name: Str) -> Text {
  written = outline(text)
  Odds.of(written.chests()[0]).chance_of(item_named(written, name)).exact()
}

test "chances multiply down the outline" {
  expect chance("1 Chest one\n  1 -\n  3 Bag one\n    1 Sword\n    4 Axe", "Sword") == "3/20"
}

test "an item in several branches is counted once in its chance, and each time in the average" {
  twice = """
    1 Chest all
      1 Left one
        1 Sword
        1 -
      1 Right one
        1 Sword
        1 -
    """
  expect chance(twice, "Sword") == "3/4"
  expect Odds.of(outline(twice).chests()[0]).average == Fraction(5)
  expect chance("1 Chest all\n  1 Sword\n  1 Sword", "Sword") == "1"
  expect chance("1 Chest one\n  1 Sword\n  1 Sword\n  1 -", "Sword") == "2/3"

  // Two draws can't both be the one child that misses.
  expect chance("1 Chest 2\n  1 Sword\n  1 Sword\n  9 -", "Sword") == "1"
}

test "a draw of more children than there are gives them all" {
  expect chance("1 Chest 5\n  1 Sword\n  9 Axe", "Sword") == "1"
}

test "an empty group can be picked, and gives nothing" {
  expect chance("1 Chest one\n  1 Sword\n  2 Empty one", "Sword") == "1/3"
  expect Odds.of(outline("1 Chest 2").chests()[0]).average.is_zero()
}

test "the sample's potion is in both the gear and the supplies" {
  sample = sample_tables()

  // 1 - (1 - 3/10) × (1 - 17/35)
  expect Odds.of(sample.chests()[0]).chance_of(item_named(sample, "Potion")) == Fraction(16, 25)
}

// The model below follows the spec's words, by listing every way that a chest can turn out.

// One way for a roll to go. `given` has the position of each entry that it gives.
data Outcome { chance: Fraction, given: List<Size> }

fn both(first: [Outcome], second: [Outcome]) -> List<Outcome> {
  first.flat_map(a => second.map(b => Outcome {
    chance: a.chance.times(b.chance),
    given: a.given + b.given,
  }))
}

fn outcomes_of_draws(entries: [Entry], children: [Size], count: Int) -> List<Outcome> {
  if count == 0 or children.is_empty() { return [Outcome { chance: Fraction(1), given: [] }] }
  total = children.sum(child => Int(entries[child].weight))
  children.flat_map(child => {
    drawn = both(
      [Outcome { chance: Fraction(entries[child].weight, total), given: [] }],
      outcomes(entries, child),
    )
    both(drawn, outcomes_of_draws(entries, children.filter(other => other != child), count - 1))
  })
}

fn outcomes(entries: [Entry], at: Size) -> List<Outcome> {
  var all: List<Outcome> = [Outcome { chance: Fraction(1), given: [at] }], children = List<Size>()
  :group(group) = entries[at].content else return all
  for below in at + 1..entries.size {
    if entries[below].depth <= entries[at].depth { break }
    if entries[below].depth == entries[at].depth + 1 { children.push(below) }
  }

  match group.rule {
    :one => all = both(all, outcomes_of_draws(entries, children, 1))
    :draw(count) => all = both(all, outcomes_of_draws(entries, children, count))
    :all => for child in children { all = both(all, outcomes(entries, child)) }
  }

  all
}

fn expect_model_odds(chest: Chest) {
  odds = Odds.of(chest)
  all = outcomes(chest.entries, 0)
  for at in 0..chest.entries.size {
    giving = all.filter(outcome => outcome.given.has(at))
    expect odds.reach[at] == fraction.total(giving.map(outcome => outcome.chance))
  }

  for item, _ in chest.values {
    finding =
      all.filter(outcome => outcome.given.any(at => chest.entries[at].content == :item(item)))
    expect odds.chance_of(item) == fraction.total(finding.map(outcome => outcome.chance))
  }

  worth = all.map(outcome => {
    gold = outcome.given.sum(at => if chest.entries[at].content is :item(item) {
      Int(chest.values[item])
    } else {
      0
    })

    outcome.chance.times(Fraction(gold))
  })

  expect odds.average == fraction.total(worth) and odds.chances.size == chest.values.size
}

test "the odds are those of listing every outcome" (root: Kind, lines: [Line; 12]) {
  expect_model_odds(outline(generated_chest(root, lines)).chests()[0])
}

test "so are the sample's" {
  for chest in sample_tables().chests() { expect_model_odds(chest) }
}
