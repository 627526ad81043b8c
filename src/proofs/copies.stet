// Why a copy of a chest has that chest's chances, wherever it is in an outline.
part of meaning

proof fn copied_children_are_shifted(
  entries: [Entry],
  start: Int,
  chest: [Entry],
  group: Int,
  from: Int,
) {
  require is_copy_at(entries, start, chest), 0 <= group < from <= chest.size
  decreases chest.size - from
  claim children_from(entries, start + group, start + from)
    == children_from(chest, group, from).map(child => start + child)

  if from == chest.size { return }
  copied_children_are_shifted(entries, start, chest, group, end_of(chest, from))
}

proof fn copied_children_are_alike(
  entries: [Entry],
  rolls: Rolls,
  start: Int,
  chest: [Entry],
  chest_rolls: Rolls,
  group: Int,
  count: Int,
  item: ItemId,
) {
  require is_copy_at(entries, start, chest), have_same_rolls(chest, rolls, chest_rolls)
  require 0 <= group < chest.size
  require children_at(entries, start + group)
    == children_at(chest, group).map(child => start + child)
  require 0 <= count <= children_at(chest, group).size
  decreases (chest.size - group, 0, count)
  claim children_for(entries, rolls, start + group, count, item)
    == children_for(chest, chest_rolls, group, count, item)

  if count == 0 { return }
  copied_children_are_alike(entries, rolls, start, chest, chest_rolls, group, count - 1, item)
  last = children_at(chest, group)[count - 1]
  a_copy_has_the_same_chances(entries, rolls, start, chest, chest_rolls, last, item)
}
