import ./helpers { Kind, Line, generated_chest, item_named, outline }

test "each chest has its own odds, and a changed one isn't taken from before" {
  before = Survey(outline("1 A one\n  1 Axe\n  1 -\n1 B one\n  1 Axe\n  2 -"))
  after = Survey(outline("1 A one\n  1 Axe\n  1 -\n1 B one\n  1 Axe\n  3 -"), before.chests)
  axe = item_named(after.tables, "Axe")
  expect after.chance(EntryId(0), axe) == Fraction(1, 2)
  expect after.chance(EntryId(3), axe) == Fraction(1, 4) and after.reach(5) == Fraction(3, 4)
}

test "a chest has the odds that it would have alone, wherever it is in the outline" (
  chests: [(Kind, [Line; 5]); 3],
) {
  texts = chests.map(((root, lines)) => generated_chest(root, lines))
  whole = Survey(outline(texts.join("\n")))
  var start = 0
  for text in texts {
    alone = outline(text)
    expected = Odds.of(alone.chests()[0])
    chest = EntryId(start)
    expect whole.average(chest) == expected.average
    expect whole.items_in(chest).map(item => copy whole.tables.item(item)) == alone.items.values()
    for at, reach in expected.reach { expect whole.reach(start + at) == reach }
    for item, about in whole.tables.items {
      chance = alone.item_named(about.name).map(own => expected.chance_of(own)) else Fraction(0)
      expect whole.chance(chest, item) == chance
    }

    start += alone.entries.size
  }
}

test "a new value alone changes the average" {
  before = Survey(outline("1 A one\n  1 Axe\n  1 -"))
  var dearer = copy before.tables
  dearer.set_value(item_named(dearer, "Axe"), 9)
  expect Survey(dearer, before.chests).average(EntryId(0)) == Fraction(9, 2)
}

test "a link is a fresh roll of its chest, as that is now" {
  before =
    Survey(outline("1 A all\n  1 >B\n  1 >B\n1 B one\n  1 Axe\n  1 -\n1 C one\n  1 >A\n  1 -"))
  (a, c, axe) = (EntryId(0), EntryId(6), ItemId(0))
  expect before.chance(a, axe) == Fraction(3, 4) and before.average(a) == Fraction(3)
  expect before.chance(c, axe) == Fraction(3, 8) and before.items_in(c) == [axe]

  var edited = copy before.tables
  edited.set_weight(5, 2)
  expect Survey(edited, before.chests).chance(c, axe) == Fraction(5, 18)
  edited.set_value(axe, 30)
  expect Survey(edited, before.chests).average(c) == Fraction(10)
}
