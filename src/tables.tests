fn line(depth: Size, take content: Content) -> Entry {
  Entry { id: EntryId(depth), depth, weight: 1, content }
}

const bag: Content = :group(Group { name: "Bag", rule: :one })

test "an outline starts with a chest, and only groups hold entries" {
  expect Tables.of([line(0, bag), line(1, bag), line(2, :nothing)], Map()).entries.size == 3
  expect Tables.of([], Map()) fails :no_chest
  expect Tables.of([line(0, :nothing)], Map()) fails :misplaced(0)
  expect Tables.of([line(1, bag)], Map()) fails :misplaced(0)
  expect Tables.of([line(0, bag), line(2, :nothing)], Map()) fails :misplaced(1)
  expect Tables.of([line(0, bag), line(1, :nothing), line(2, :nothing)], Map()) fails :misplaced(2)
  expect Tables.of([line(0, bag), line(1, :item(ItemId(7)))], Map()) fails :unknown_item(1)
}

test "a name is one printable line" {
  expect is_name("Épée +1")
  expect not is_name(each("", " ", " a", "a ", "a\nb", "a\tb", "a\x1b[2J"))
}
