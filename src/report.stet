// Describes everything that differs between two designs. It compares them and doesn't replay edits,
// so an edit that was undone leaves no trace.
import ./design { Design }
import ./figures
import ./hunt { chests_needed }
import ./fraction { Fraction }
import ./survey { Survey }
import ./tables { Entry, EntryId, Tables }

// An entry, and the group that it's in.
data Placed { entry: Entry, name: Text, parent: EntryId? }

// The outline's entries by id, in order.
type Index { placed: Map<EntryId, Placed> }

fn Index.new(outline: Tables) -> Index {
  var placed = Map<EntryId, Placed>(), ancestors = List<EntryId>()
  for entry in outline.entries {
    ancestors.truncate(entry.depth)
    placed[entry.id] = Placed { entry, name: outline.name_of(entry), parent: ancestors.last() }
    ancestors.push(entry.id)
  }

  Index { placed }
}

// Returns text such as "Goblin chest > Gear > Potion".
fn Index.path(self, id: EntryId) -> Text {
  var names = List<Text>(), next: EntryId? = id
  while next is some(step) {
    names.push(@placed[step].name)
    next = @placed[step].parent
  }

  names.reversed().join(" > ")
}

// Returns each group's children that are also its children in `other`, in this index's order.
fn Index.staying(self, other: Index) -> Map<EntryId, List<EntryId>> {
  var children = Map<EntryId, List<EntryId>>()
  for id, child in @placed {
    if child.parent is some(parent) and other.placed.get(id)?.parent == child.parent {
      children.get_or_insert(parent, []).push(id)
    }
  }

  children
}

fn addition(after: Index, now: Placed) -> Text {
  rule = if now.entry.content is :group(group) { " ({group.rule.describe()})" } else { "" }
  weight = if now.parent is none { "" } else { ", with weight {now.entry.weight}" }
  "Added {after.path(now.entry.id)}{rule}{weight}"
}

fn entry_changes(before: Index, after: Index) -> List<Text> {
  var lines = List<Text>()
  for id, now in after.placed {
    was = before.placed.get(id) else {
      lines.push(addition(after, now))
      continue
    }

    if was.parent != now.parent and was.parent is some(from) and now.parent is some(to) {
      lines.push("Moved {now.name} from {before.path(from)} to {after.path(to)}")
    }

    if was.entry.weight != now.entry.weight {
      lines.push("Weight of {after.path(id)}: {was.entry.weight} → {now.entry.weight}")
    }

    if was.entry.content is :group(first) and now.entry.content is :group(second) {
      if first.name != second.name { lines.push("Renamed {before.path(id)} to {second.name}") }
      if first.rule != second.rule {
        lines.push("Rule of {after.path(id)}: {first.rule.describe()} → {second.rule.describe()}")
      }
    }
  }

  for id, _ in before.placed {
    if not after.placed.has(id) { lines.push("Deleted {before.path(id)}") }
  }

  old_orders = before.staying(after)
  for group, order in after.staying(before) {
    if order != old_orders[group] { lines.push("Reordered {after.path(group)}") }
  }

  lines
}

fn item_changes(before: Tables, after: Tables) -> List<Text> {
  // Each item that was added, renamed, given another value or deleted has its line.
  claim every id, now in after.items {
    if before.items.get(id) is some(was) {
      (was.name == now.name or result.has("Renamed {was.name} to {now.name}"))
        and (was.value == now.value
          or result.has("Value of {now.name}: {was.value} → {now.value} gold"))
    } else {
      result.has("Added {now.name}, worth {now.value} gold")
    }
  }

  claim every id, was in before.items {
    after.items.has(id) or result.has("Deleted {was.name}, worth {was.value} gold")
  }

  var lines = List<Text>()
  for id, now in after.items {
    was = before.items.get(id) else {
      lines.push("Added {now.name}, worth {now.value} gold")
      continue
    }

    if was.name != now.name { lines.push("Renamed {was.name} to {now.name}") }
    if was.value != now.value {
      lines.push("Value of {now.name}: {was.value} → {now.value} gold")
    }
  }

  for id, was in before.items {
    if not after.items.has(id) { lines.push("Deleted {was.name}, worth {was.value} gold") }
  }

  lines
}

fn locks_only_in(first: Design, second: Design, verb: Str) -> List<Text> {
  first.locks
    .filter(lock => not second.locks.has(lock))
    .map(lock => "{verb} {first.describe(lock)} at {figures.chance(lock.chance)}")
}

fn hunt_length(chance: Fraction) -> Text {
  chests_needed(chance).map(count => figures.chest_count(count)) else "never"
}

// Another item or chest may have the name by now.
fn as_deleted(name: Str) -> Text { "{name} (deleted)" }

fn odds_changes(before: Survey, after: Survey, chest: EntryId) -> List<Text> {
  var lines = List<Text>()
  if before.average(chest) != after.average(chest) {
    change = figures.change(before.average(chest), after.average(chest), figures.decimal)
    lines.push("Average value: {change} gold")
  }

  for item in Set.of(after.items_in(chest) + before.items_in(chest)) {
    was = before.chance(chest, item)
    now = after.chance(chest, item)
    if was == now { continue }
    name = if after.tables.items.has(item) {
      after.tables.item(item).name
    } else {
      as_deleted(before.tables.item(item).name)
    }

    change = figures.change(was, now, figures.percent)
    lines.push("{name}: {change}; 9 in 10: {hunt_length(was)} → {hunt_length(now)}")
  }

  lines
}

fn section(title: Str, lines: [Text]) -> List<Text> {
  if lines.is_empty() { [] } else { ["{title}"] + lines.map(line => "  {line}") }
}

// Returns no lines if the designs are the same.
pub fn changes(before: Design, after: Design) -> List<Text> {
  was = before.survey.tables
  now = after.survey.tables
  var lines = section("Entries", entry_changes(Index(was), Index(now)))
  lines += section("Items", item_changes(was, now))
  lines += section(
    "Locks",
    locks_only_in(before, after, "Unlocked") + locks_only_in(after, before, "Locked"),
  )

  for chest in Set.of((after.survey.chests + before.survey.chests).map(rated => rated.chest.id)) {
    name = if after.survey.rated(chest) is none {
      as_deleted(was.chest_name(chest))
    } else {
      now.chest_name(chest)
    }

    lines += section("Odds in {name}", odds_changes(before.survey.value, after.survey.value, chest))
  }

  lines
}
