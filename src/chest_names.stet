// Looking up a chest by its name, in which case doesn't count.
part of tables

// The chests that have each name. A file may have several with one name.
pub type ChestNames { ids: Map<Text, List<EntryId>> }
  claim every _, chests in @ids { not chests.is_empty() }

pub fn ChestNames.new() -> ChestNames { ChestNames { ids: Map() } }

pub fn ChestNames.add(edit self, name: Str, chest: EntryId) {
  claim every key: Text {
    @ids.has(key) == ((old @ids).has(key) or key == unicode.name_key(name))
  }

  @ids.get_or_insert(unicode.name_key(name), []).push(chest)
}

pub fn ChestNames.find(self, name: Str) -> List<EntryId> {
  @ids.get(unicode.name_key(name)) else []
}

// Whether this line is a chest with this name, in any case.
spec fn is_chest_named(entry: Entry, name: Str) -> Bool {
  entry.depth == 0
    and entry.content is :group(group)
    and unicode.name_key(group.name) == unicode.name_key(name)
}

// A claim that uses `is_chest_named` needs to know that `name_key` returns for each chest.
spec fn has_key(entry: Entry) -> Bool {
  if entry.depth == 0 and entry.content is :group(chest) {
    unicode.name_key(chest.name) returns _
  } else {
    true
  }
}

fn Tables.chests_named(self, name: Str) -> List<EntryId> {
  claim result.is_empty() != any entry in @entries { is_chest_named(entry, name) }
  claim every entry in @entries { has_key(entry) }

  spec key = unicode.name_key(name)
  var names = ChestNames()
  for at, entry in @entries {
    invariant names.ids.has(key) == any earlier in @entries[..at] { is_chest_named(earlier, name) }
    invariant every earlier in @entries[..at] { has_key(earlier) }

    if entry.depth == 0 and entry.content is :group(chest) { names.add(chest.name, entry.id) }
  }

  names.find(name)
}

fn Tables.has_chest_named(self, name: Str) -> Bool { not @chests_named(name).is_empty() }
