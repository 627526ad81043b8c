// The treasure tables, as an outline of chests, groups and items. This module knows nothing about
// chances.
part chest_names, editing, linking, moving

import graph
import unicode

// An id stays with an entry or an item when it's moved or renamed. Ids last for one run.
pub type EntryId = distinct Int
pub type ItemId = distinct Int

pub const max_weight = 1_000_000_000

pub type Name = Text
  where is_name(it), "must be printable, not blank, and have no space at its ends"

pub type Weight = Int where 1 <= it <= max_weight
pub type Gold = Int where it >= 0
pub type DrawCount = Int where it >= 1

// Which of its children a group gives: one by weight, all of them, or several without repeats.
pub type Rule = one | all | draw(DrawCount)

pub data Group { name: Name, rule: Rule }
pub data Item { name: Name, value: Gold }

// When a link is chosen, the chest with that id is rolled afresh.
pub type Content = group(Group) | item(ItemId) | link(EntryId) | nothing

// This comes before a chest's name wherever a link to it is shown.
pub const link_mark = "→ "

// One line of the outline. A group's contents are the deeper lines that follow it, and a group at
// depth 0 is a chest.
pub data Entry { id: EntryId, depth: Size, weight: Weight, content: Content }

pub type Tables { pub readonly entries: List<Entry>, pub readonly items: Map<ItemId, Item> }
  // It starts with a chest, and every other line is in a group.
  claim @entries.size > 0 and every at in 0..@entries.size { is_in_outline(@entries, at) }

fn is_name(text: Str) -> Bool {
  not text.is_empty()
    and unicode.trim(text) == text
    and not text.char_list().any(char => char.is_unsafe_to_print() or char is '\t' | '\n' | '\r')
}

pub fn Rule.describe(self) -> Text {
  match self {
    :one => "pick one"
    :all => "give all"
    :draw(count) => "draw {count}"
  }
}

pub fn Entry.is_group(self) -> Bool { @content is :group(_) }

// A line that isn't a chest is either beside or above the line before it, or that group's first
// child.
spec fn is_in_outline(entries: [Entry], at: Int) -> Bool {
  depth = entries[at].depth
  if depth == 0 { return entries[at].content is :group(_) }
  at > 0
    and depth <= entries[at - 1].depth + (if entries[at - 1].content is :group(_) { 1 } else { 0 })
}

// Returns the greatest depth that a line put at this position can have.
fn max_depth_at(entries: [Entry], at: Size) -> Int {
  if at == 0 { return 0 }
  above = entries[at - 1]
  if above.is_group() { above.depth + 1 } else { above.depth }
}

fn fits_outline(entries: [Entry], at: Size) -> Bool {
  entries[at].depth <= max_depth_at(entries, at)
    and (entries[at].depth > 0 or entries[at].is_group())
}

// Why a list of entries isn't an outline. `at` is the position of the first wrong one.
pub type Malformed =
  | no_chest
  | misplaced(at: Size)
  | unknown_item(at: Size)
  | unknown_chest(at: Size)
  | looped(chests: List<Text>)

pub fn Tables.of(take entries: List<Entry>, take items: Map<ItemId, Item>) -> Tables {
  if entries.is_empty() { fail Malformed.no_chest }
  chests = Set.of(entries.filter(entry => entry.depth == 0).map(entry => entry.id))
  for at, entry in entries {
    if not fits_outline(entries, at) { fail Malformed.misplaced(at) }
    if entry.content is :item(id) and not items.has(id) { fail Malformed.unknown_item(at) }
    if entry.content is :link(id) and not chests.has(id) { fail Malformed.unknown_chest(at) }
  }

  whole = Tables { entries, items }
  if whole.link_order() is :cycle(looped) {
    fail Malformed.looped(looped.map(chest => whole.chest_name(chest)))
  }

  whole
}

pub fn Tables.item(self, id: ItemId) -> read Item {
  @items.get(id) else panic("every item that's listed is in the catalog")
}

pub fn Tables.name_of(self, entry: Entry) -> Text {
  match entry.content {
    :group(group) => group.name
    :item(id) => @item(id).name
    :link(chest) => "{link_mark}{@chest_name(chest)}"
    :nothing => "Nothing"
  }
}

// Returns the name of each item and each group.
pub fn Tables.names(self) -> List<Str> {
  var names = List<Str>()
  for _, item in @items { names.push(item.name) }
  for entry in @entries {
    if entry.content is :group(group) { names.push(group.name) }
  }

  names
}

// Returns the position after the last line of the entry at this position and its contents.
pub fn Tables.end_of(self, at: Size) -> Size {
  require at < @entries.size

  claim at < result <= @entries.size
  claim every inside in at + 1..result { @entries[inside].depth > @entries[at].depth }
  claim result == @entries.size or @entries[result].depth <= @entries[at].depth

  var end: Size = at + 1
  while end < @entries.size and @entries[end].depth > @entries[at].depth { end += 1 }
  end
}

// Returns the position of the group that holds the entry at this position, or none for a chest.
pub fn Tables.parent_of(self, at: Size) -> Size? {
  @entries[..at].find_last_where(entry => entry.depth < @entries[at].depth)
}

// Returns the position of the chest that the entry at this position is in, or is.
pub fn Tables.chest_start(self, at: Size) -> Size {
  claim result <= at < @entries.size and @entries[result].depth == 0
  claim every inside in result + 1..at + 1 { @entries[inside].depth > 0 }

  @entries[..at + 1].find_last_where(entry => entry.depth == 0) else panic("a chest comes first")
}

pub fn Tables.chest_of(self, at: Size) -> EntryId { @entries[@chest_start(at)].id }

// Returns the position of the chest with this id.
pub fn Tables.chest_line(self, chest: EntryId) -> Size {
  @entries.find_where(entry => entry.id == chest) else panic("the chest exists")
}

pub fn Tables.chest_name(self, chest: EntryId) -> Text { @name_of(@entries[@chest_line(chest)]) }

// All that one chest's odds depend on, besides the chests that it links to: its lines, and the
// values of the items that they list.
pub data Chest { id: EntryId, entries: List<Entry>, values: Map<ItemId, Gold> }

// Whether this is a chest's own line and then only lines inside it, with their items' values.
spec fn is_one_chest(chest: Chest, items: Map<ItemId, Item>) -> Bool {
  chest.entries.size > 0 and chest.id == chest.entries[0].id and every at, entry in chest.entries {
    (entry.depth == 0) == (at == 0)
      and if entry.content is :item(id) {
        items.get(id) is some(item) and chest.values.get(id) == item.value
      } else {
        true
      }
  }
}

pub fn Tables.chests(self) -> List<Chest> {
  claim result.flat_map(chest => chest.entries) == @entries
  claim every chest in result { is_one_chest(chest, @items) }

  var chests = List<Chest>()
  for at, entry in @entries {
    invariant chests.flat_map(done => done.entries) == @entries[..at]
    invariant every done in chests { is_one_chest(done, @items) }

    if entry.depth == 0 {
      chests.push(Chest { id: entry.id, entries: [], values: Map() })
    }

    edit chest = chests[chests.size - 1]
    chest.entries.push(entry)
    if entry.content is :item(id) { chest.values[id] = @item(id).value }
  }

  chests
}
