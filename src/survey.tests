import ./helpers { item_named, outline }

test "each chest has its own odds, and a changed one isn't taken from before" {
  before = Survey(outline("1 A one\n  1 Axe\n  1 -\n1 B one\n  1 Axe\n  2 -"))
  after = Survey(outline("1 A one\n  1 Axe\n  1 -\n1 B one\n  1 Axe\n  3 -"), before.chests)
  axe = item_named(after.tables, "Axe")
  expect after.chance(EntryId(0), axe) == Fraction(1, 2)
  expect after.chance(EntryId(3), axe) == Fraction(1, 4) and after.reach(5) == Fraction(3, 4)
}
