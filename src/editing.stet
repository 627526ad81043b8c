// Adding, deleting and changing entries.
part of tables

pub table Mistake  | message: Str {
  last_chest       | "The last chest can't be deleted."
  name_taken       | "Another item already has that name."
  chest_name_taken | "Another chest already has that name."
  not_a_group      | "Select a group first."
  not_inner_group  | "Select a group inside a chest first."
  not_a_link       | "Select a link first."
  chest_first      | "Select the link's chest first, with →."
  no_such_chest    | "No chest has that name."
  several_chests   | "More than one chest has that name. Rename one first."
  looping_link     | "That would make a loop: a chest can't contain itself."
  chest_weight     | "A chest has no weight."
}

// Hands out ids. It's kept apart from the tables so that an undo doesn't free an id to be reused.
pub type Ids { next: Int }

pub fn Ids.after(known: Tables) -> Ids {
  used = known.entries.map(entry => Int(entry.id)) + known.items.map((id, _) => Int(id))
  Ids { next: (used.max() else panic("there's always a chest")) + 1 }
}

fn Ids.fresh(edit self) -> Int { replace(edit @next, @next + 1) }

// Names that differ only in case are the same item's.
pub fn Tables.item_named(self, name: Str) -> ItemId? {
  key = unicode.name_key(name)
  @items.keys().first_where(id => unicode.name_key(@item(id).name) == key)
}

// Puts a new item in the catalog. It isn't listed anywhere yet.
pub fn Tables.define_item(edit self, take item: Item, edit ids: Ids) -> ItemId {
  if @item_named(item.name) is not none { fail Mistake.name_taken }
  id = ItemId(ids.fresh())
  @items[id] = item
  id
}

// Adds an entry first in the group at this position, or else after the entry there. Returns its
// position. A link has to come through `add_link`, which looks for a loop.
pub fn Tables.add(edit self, near: Size, take content: Content, edit ids: Ids) -> Size {
  require near < @entries.size

  depth = max_depth_at(@entries, near + 1)
  @entries.insert(near + 1, Entry { id: EntryId(ids.fresh()), depth, weight: 1, content })
  near + 1
}

spec fn are_namesakes(a: Entry, b: Entry) -> Bool {
  a.depth == 0 and a.content is :group(group) and is_chest_named(b, group.name)
}

// Whether any two chests that share a name already did, as they may in a file that's opened.
spec fn has_no_new_namesakes(before: [Entry], after: [Entry]) -> Bool {
  every second in 0..after.size {
    every first in 0..second {
      if are_namesakes(after[first], after[second]) {
        second < before.size and are_namesakes(before[first], before[second])
      }
    }
  }
}

// Adds an empty chest at the end, and returns its position.
pub fn Tables.add_chest(edit self, take name: Name, edit ids: Ids) -> Size {
  claim has_no_new_namesakes(old @entries, @entries)
  claim fails == any entry in old @entries { is_chest_named(entry, name) }
  claim if fails { identical(self, old self) }

  if @has_chest_named(name) { fail Mistake.chest_name_taken }
  content: Content = :group(Group { name, rule: :all })
  @entries.push(Entry { id: EntryId(ids.fresh()), depth: 0, weight: 1, content })
  @entries.size - 1
}

// A chest can't be deleted, since the chests with these names link to it.
pub data LinkedFrom { chests: List<Text> }

// Deletes the entry and its contents. Its items stay in the catalog, with their values.
pub fn Tables.delete(edit self, at: Size) {
  linking = @names_linking_to(@entries[at].id)
  if not linking.is_empty() { fail LinkedFrom { chests: linking } }
  rest = @lines_without(at)
  if rest.is_empty() { fail Mistake.last_chest }
  @entries = rest
}

pub fn Tables.set_weight(edit self, at: Size, weight: Weight) {
  if @entries[at].depth == 0 { fail Mistake.chest_weight }
  @entries[at].weight = weight
}

pub fn Tables.set_rule(edit self, at: Size, rule: Rule) {
  :group(group) = edit @entries[at].content else fail Mistake.not_a_group
  group.rule = rule
}

pub fn Tables.rename_group(edit self, at: Size, take name: Name) {
  claim has_no_new_namesakes(old @entries, @entries)
  claim if fails { identical(self, old self) }

  // A chest may always keep its name, and a group inside one may have any.
  spec renamed = old @entries[at]
  claim fails
    == (not renamed.is_group()
      or (renamed.depth == 0
        and not is_chest_named(renamed, name)
        and any entry in old @entries { is_chest_named(entry, name) }))

  :group(group) = @entries[at].content else fail Mistake.not_a_group
  is_new_name = unicode.name_key(name) != unicode.name_key(group.name)
  if @entries[at].depth == 0 and is_new_name and @has_chest_named(name) {
    fail Mistake.chest_name_taken
  }

  @entries[at].content = :group(Group { name, rule: group.rule })
}

// An item has one value and one name, wherever it's listed.
pub fn Tables.set_value(edit self, item: ItemId, value: Gold) { @items[item].value = value }

pub fn Tables.rename_item(edit self, item: ItemId, take name: Name) {
  if @item_named(name) is some(other) and other != item {
    if @entries.any(entry => entry.content == :item(other)) { fail Mistake.name_taken }

    // The designer can't see an item that isn't listed, so it doesn't get to keep its name.
    @items.retain((id, _) => id != other)
  }

  @items[item].name = name
}
