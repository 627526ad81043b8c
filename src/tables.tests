import ./helpers { Kind, Line, generated_chest, outline }

fn line(depth: Size, take content: Content) -> Entry {
  Entry { id: EntryId(depth), depth, weight: 1, content }
}

const bag: Content = :group(Group { name: "Bag", rule: :one })

test "an outline starts with a chest, and only groups hold entries" {
  expect Tables.of([line(0, bag), line(1, bag), line(2, :nothing)], Map()).entries.size == 3
  expect Tables.of([], Map()) fails :no_chest
  expect Tables.of([line(0, :nothing)], Map()) fails :misplaced(0)
  expect Tables.of([line(1, bag)], Map()) fails :misplaced(0)
  expect Tables.of([line(0, bag), line(2, :nothing)], Map()) fails :misplaced(1)
  expect Tables.of([line(0, bag), line(1, :nothing), line(2, :nothing)], Map()) fails :misplaced(2)
  expect Tables.of([line(0, bag), line(1, :item(ItemId(7)))], Map()) fails :unknown_item(1)
  expect Tables.of([line(0, bag), line(1, :link(EntryId(1)))], Map()) fails :unknown_chest(1)
  expect Tables.of([line(0, bag), line(1, :link(EntryId(0)))], Map()) fails :looped(["Bag"])
}

test "a name is one printable line" {
  expect is_name("Épée +1")
  expect not is_name(each("", " ", " a", "a ", "a\nb", "a\tb", "a\x1b[2J"))
}

// Writes the outline's shape, such as "Chest( Bag( Axe ) Ring )".
fn shape(whole: Tables) -> Text {
  var words = List<Text>(), open = 0
  for entry in whole.entries {
    while open > entry.depth {
      words.push(")")
      open -= 1
    }

    words.push("{whole.name_of(entry)}{if entry.is_group() { "(" } else { "" }}")
    if entry.is_group() { open += 1 }
  }

  words.join(" ") + " )".repeat(open)
}

test "an entry can be moved to each place in each group, in the order of the outline" {
  before = outline("1 A all\n  1 Axe\n  1 Bag one\n    1 Ring\n1 B all")
  expect before.places_for(1).map(place => shape(before.moved(1, place.slot))) == [
    "A( Axe Bag( Ring ) ) B( )",
    "A( Bag( Axe Ring ) ) B( )",
    "A( Bag( Ring Axe ) ) B( )",
    "A( Bag( Ring ) Axe ) B( )",
    "A( Bag( Ring ) ) B( Axe )",
  ]
}

test "a group takes its contents along, and can't go inside itself" {
  before = outline("1 A all\n  1 Bag one\n    1 Box one\n      1 Ring\n  1 Sack one")
  expect before.places_for(1).map(place => shape(before.moved(1, place.slot))) == [
    "A( Bag( Box( Ring ) ) Sack( ) )",
    "A( Sack( Bag( Box( Ring ) ) ) )",
    "A( Sack( ) Bag( Box( Ring ) ) )",
  ]
}

// Returns each entry's weight, content and parent.
fn facts(whole: Tables) -> Map<EntryId, (Weight, Content, EntryId?)> {
  var known = Map<EntryId, (Weight, Content, EntryId?)>()
  for at, entry in whole.entries {
    known[entry.id] =
      (entry.weight, entry.content, whole.parent_of(at).map(up => whole.entries[up].id))
  }

  known
}

test "a move changes no more than one entry's parent" (root: Kind, lines: [Line; 10], choice: u8) {
  before = outline(generated_chest(root, lines[..6]) + "\n" + generated_chest(root, lines[6..]))
  at = choice % before.entries.size
  entry = before.entries[at]
  if entry.depth == 0 { return }
  expect before.places_for(at).any(place => place.slot == Slot { at, depth: entry.depth })

  for place in before.places_for(at) {
    var expected = facts(before)
    expected[entry.id].2 = place.group
    expect facts(before.moved(at, place.slot)) == expected
  }
}

test "an entry is added first in a group, or after an item, and a chest at the end" {
  var edited = outline("1 A all\n  1 Bag one\n    1 Axe\n  1 Ring"), ids = Ids.after(edited)
  cape = edited.define_item(Item { name: "Cape", value: 3 }, edit ids)
  expect edited.add(2, :item(cape), edit ids) == 3 and edited.add(1, :nothing, edit ids) == 2
  expect edited.add_chest("B", edit ids) == 6
  expect shape(edited) == "A( Bag( Nothing Axe Cape ) Ring ) B( )"
  expect Set.of(edited.entries.map(entry => entry.id)).size == 7
}

test "a group is deleted with its contents, but the last chest stays" {
  var edited = outline("1 A all\n  1 Axe\n1 B all\n  1 Bag one\n    1 Axe\n  1 Ring")
  edited.delete(3)
  edited.delete(0)
  expect edited.delete(0) fails :last_chest
  expect shape(edited) == "B( Ring )"
}

test "an item is renamed everywhere, but not to another listed item's name" {
  var edited = outline("1 A all\n  1 Axe\n  1 Axe\n  1 Ring")
  edited.rename_item(ItemId(0), "AXE")
  expect edited.rename_item(ItemId(0), "ring") fails :name_taken
  expect shape(edited) == "A( AXE AXE Ring )"

  edited.delete(3)
  edited.rename_item(ItemId(0), "ring")
  expect shape(edited) == "A( ring ring )" and edited.items.size == 1
}

test "only a group has a rule, and a chest has no weight" {
  var edited = outline("1 A all\n  1 Axe")
  expect edited.set_rule(1, :one) fails :not_a_group
  expect edited.set_weight(0, 2) fails :chest_weight
  edited.set_rule(0, :draw(2))
  edited.set_weight(1, 7)
  expect edited == outline("1 A 2\n  7 Axe")
}

test "a chest that's linked to stays until its links are gone" {
  var edited = outline("1 A all\n  1 Bag one\n    1 >C\n    1 >C\n1 B all\n  1 >A\n1 C all")
  expect edited.names_linking_to(EntryId(6)) == ["A"]
  expect edited.delete(0) fails LinkedFrom { chests: ["B"] }
  expect edited.delete(6) fails LinkedFrom { chests: ["A"] }
  edited.delete(1)
  edited.delete(3)
  expect shape(edited) == "A( ) B( → A )"
}

test "an entry can't be moved to a chest that a link in it leads to, however far" {
  before = outline("1 A all\n  1 Bag one\n    1 >B\n1 B all\n  1 >C\n1 C all\n  1 Box one\n1 D all")
  expect before.places_for(1).map(place => place.group) == [EntryId(0), EntryId(7)]
  expect before.places_for(4).map(place => Int(place.group)) == [0, 1, 1, 0, 3, 7]
}
