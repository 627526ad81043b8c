import random
import ./helpers { Kind, Line, generated_chest, item_named, outline }
import ./sample { sample_tables }

fn chance(text: Str, name: Str) -> Text {
  written = outline(text)
  Odds.of(written.chests()[0]).chance_of(item_named(written, name)).exact()
}

test "chances multiply down the outline" {
  expect chance("1 Chest one\n  1 -\n  3 Bag one\n    1 Sword\n    4 Axe", "Sword") == "3/20"
}

test "an item in several branches is counted once in its chance, and each time in the average" {
  twice = """
    1 Chest all
      1 Left one
        1 Sword
        1 -
      1 Right one
        1 Sword
        1 -
    """
  expect chance(twice, "Sword") == "3/4"
  expect Odds.of(outline(twice).chests()[0]).average == Fraction(5)
  expect chance("1 Chest all\n  1 Sword\n  1 Sword", "Sword") == "1"
  expect chance("1 Chest one\n  1 Sword\n  1 Sword\n  1 -", "Sword") == "2/3"

  // Two draws can't both be the one child that misses.
  expect chance("1 Chest 2\n  1 Sword\n  1 Sword\n  9 -", "Sword") == "1"
}

test "a draw of more children than there are gives them all" {
  expect chance("1 Chest 5\n  1 Sword\n  9 Axe", "Sword") == "1"
}

test "an empty group can be picked, and gives nothing" {
  expect chance("1 Chest one\n  1 Sword\n  2 Empty one", "Sword") == "1/3"
  expect Odds.of(outline("1 Chest 2").chests()[0]).average.is_zero()
}

test "the sample's potion is in both the gear and the supplies" {
  sample = sample_tables()

  // 1 - (1 - 3/10) × (1 - 17/35)
  expect Odds.of(sample.chests()[0]).chance_of(item_named(sample, "Potion")) == Fraction(16, 25)
}

// The model below follows the spec's words, by listing every way that a chest can turn out.

// One way for a roll to go. `given` has the position of each entry that it gives.
data Outcome { chance: Fraction, given: List<Size> }

fn both(first: [Outcome], second: [Outcome]) -> List<Outcome> {
  first.flat_map(a => second.map(b => Outcome {
    chance: a.chance.times(b.chance),
    given: a.given + b.given,
  }))
}

fn outcomes_of_draws(entries: [Entry], children: [Size], count: Int) -> List<Outcome> {
  if count == 0 or children.is_empty() { return [Outcome { chance: Fraction(1), given: [] }] }
  total = children.sum(child => Int(entries[child].weight))
  children.flat_map(child => {
    drawn = both(
      [Outcome { chance: Fraction(entries[child].weight, total), given: [] }],
      outcomes(entries, child),
    )
    both(drawn, outcomes_of_draws(entries, children.filter(other => other != child), count - 1))
  })
}

fn outcomes(entries: [Entry], at: Size) -> List<Outcome> {
  var all: List<Outcome> = [Outcome { chance: Fraction(1), given: [at] }], children = List<Size>()
  :group(group) = entries[at].content else return all
  for below in at + 1..entries.size {
    if entries[below].depth <= entries[at].depth { break }
    if entries[below].depth == entries[at].depth + 1 { children.push(below) }
  }

  match group.rule {
    :one => all = both(all, outcomes_of_draws(entries, children, 1))
    :draw(count) => all = both(all, outcomes_of_draws(entries, children, count))
    :all => for child in children { all = both(all, outcomes(entries, child)) }
  }

  all
}

fn expect_model_odds(chest: Chest) {
  odds = Odds.of(chest)
  all = outcomes(chest.entries, 0)
  for at in 0..chest.entries.size {
    giving = all.filter(outcome => outcome.given.has(at))
    expect odds.reach[at] == fraction.total(giving.map(outcome => outcome.chance))
  }

  for item, _ in chest.values {
    finding =
      all.filter(outcome => outcome.given.any(at => chest.entries[at].content == :item(item)))
    expect odds.chance_of(item) == fraction.total(finding.map(outcome => outcome.chance))
  }

  worth = all.map(outcome => {
    gold = outcome.given.sum(at => if chest.entries[at].content is :item(item) {
      Int(chest.values[item])
    } else {
      0
    })

    outcome.chance.times(Fraction(gold))
  })

  expect odds.average == fraction.total(worth) and odds.chances.size == chest.values.size
}

test "the odds are those of listing every outcome" (root: Kind, lines: [Line; 12]) {
  expect_model_odds(outline(generated_chest(root, lines)).chests()[0])
}

test "so are the sample's" {
  for chest in sample_tables().chests() { expect_model_odds(chest) }
}

// A large chest has too many outcomes to list, so this second model lists only the sets of children
// that each group can choose, and works from the leaves up.

// Returns the chance of each set of children, with a bit for each child.
fn chosen_sets(weights: [Int], count: Int) -> Map<Int, Fraction> {
  if count >= weights.size {
    return Map.of_pairs([((1 << weights.size) - 1, Fraction(1))])
  }

  if count == 0 { return Map.of_pairs([(0, Fraction(1))]) }

  var sets = Map<Int, Fraction>()
  for drawn, chance in chosen_sets(weights, count - 1) {
    left = List.filled_by(weights.size, child => child).filter(child => (drawn >> child) % 2 == 0)
    total = left.sum(child => weights[child])
    for child in left {
      edit larger = sets.get_or_insert(drawn | (1 << child), Fraction(0))
      larger = larger.plus(chance.times(Fraction(weights[child], total)))
    }
  }

  sets
}

// What an entry gives once it's chosen. `misses` has the chance of not getting each of the chest's
// items, and `reach` has the entry's own line and those of its contents.
data Yield { misses: List<Fraction>, reach: List<Fraction>, average: Fraction }

fn yield_of(chest: Chest, at: Size) -> Yield {
  entry = chest.entries[at]
  var whole = Yield {
    misses: chest.values.map(
      (item, _) => Fraction(if entry.content == :item(item) { 0 } else { 1 })
    ),
    reach: [Fraction(1)],
    average: Fraction(if entry.content is :item(item) { chest.values[item] } else { 0 }),
  }

  :group(group) = entry.content else return whole

  var children = List<Yield>(), weights = List<Int>(), next = at + 1
  while chest.entries.get(next) is some(child) and child.depth > entry.depth {
    weights.push(child.weight)
    children.push(yield_of(chest, next))
    next += children[children.size - 1].reach.size
  }

  sets = chosen_sets(weights, match group.rule {
    :one => 1
    :all => weights.size
    :draw(count) => count
  })

  for index, child in children {
    share = fraction.total(sets.filter_map((set, chance) => if (set >> index) % 2 == 1 {
      chance
    } else {
      none
    }))

    whole.reach += child.reach.map(reach => share.times(reach))
    whole.average = whole.average.plus(share.times(child.average))
  }

  for item, edit miss in whole.misses {
    miss = fraction.total(sets.map((set, chance) => {
      var all_miss = copy chance
      for index, child in children {
        if (set >> index) % 2 == 1 { all_miss = all_miss.times(child.misses[item]) }
      }

      all_miss
    }))
  }

  whole
}

// Returns the text of an entry that has this many lines, with up to eight children in a group.
fn random_entry(edit rng: random.Rng, depth: Int, lines: Int) -> Text {
  start = "{"  ".repeat(depth)}{1 + rng.below(30)}"
  if lines == 1 {
    return "{start} {["Axe", "Sword", "Ring", "Amulet", "-", "Empty one"][rng.below(6)]}"
  }

  var sizes = List.filled(min(2 + rng.below(7), lines - 1), 1)
  for _ in sizes.size..lines - 1 {
    sizes[min(rng.below(sizes.size), rng.below(sizes.size))] += 1
  }

  rng.shuffle(edit sizes)
  rule = ["one", "all", "2", "3", "4", "5", "7"][rng.below(7)]
  var text = "{start} Bag {rule}"
  for size in sizes { text += "\n{random_entry(edit rng, depth + 1, size)}" }
  text
}

test "a large chest's odds are those of listing what each group can choose" (seed: u32) {
  set_time_limit(120s)
  var rng = random.new(seed)
  chest = outline(random_entry(edit rng, 0, 150)).chests()[0]
  (odds, expected) = (Odds.of(chest), yield_of(chest, 0))
  expect odds.reach == expected.reach and odds.average == expected.average
  expect chest.values.map((item, _) => odds.chance_of(item).complement()) == expected.misses
}
