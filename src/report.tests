import ./helpers { Kind, Line, SmallWeight, design_of, generated_chest, outline }
import ./tables { Group, Ids, Item, ItemId, Name, Rule, Slot }

const start = """
  1 Chest all
    1 Gear one
      1 Sword
      3 Axe
    1 Pouch one
      1 Ring
  1 Hoard one
    1 Ring
  """

fn report_to(take after: Tables) -> Text {
  changes(design_of(outline(start)), design_of(after)).join("\n")
}

test "a move is reported with the odds that it changed, and no others" {
  expect report_to(outline(start).moved(2, Slot { at: 4, depth: 2 })) == """
    Entries
      Moved Sword from Chest > Gear to Chest > Pouch
    Odds in Chest
      Axe: 3/4 (75.00%) → 100%; 9 in 10: 2 chests → 1 chest
      Sword: 1/4 (25.00%) → 1/2 (50.00%); 9 in 10: 9 chests → 4 chests
      Ring: 100% → 1/2 (50.00%); 9 in 10: 1 chest → 4 chests
    """
}

test "a move within a group is a reordering" {
  expect report_to(outline(start).moved(2, Slot { at: 3, depth: 2 }))
    == "Entries\n  Reordered Chest > Gear"
}

test "each other kind of edit is reported" {
  var after = outline(start), ids = Ids.after(after)
  after.delete(6)
  after.rename_group(1, "Arms")
  after.set_rule(4, :draw(2))
  after.set_weight(3, 1)
  after.rename_item(ItemId(0), "Blade")
  after.set_value(ItemId(1), 10)
  cape = after.define_item(Item { name: "Cape", value: 2 }, edit ids)
  _ = after.add(4, :item(cape), edit ids)
  expect report_to(after) == """
    Entries
      Renamed Chest > Gear to Arms
      Weight of Chest > Arms > Axe: 3 → 1
      Rule of Chest > Pouch: pick one → draw 2
      Added Chest > Pouch > Cape, with weight 1
      Deleted Hoard
      Deleted Hoard > Ring
    Items
      Renamed Sword to Blade
      Value of Axe: 3 → 10 gold
      Added Cape, worth 2 gold
    Odds in Chest
      Average value: 15/2 (7.50) → 27/2 (13.50) gold
      Blade: 1/4 (25.00%) → 1/2 (50.00%); 9 in 10: 9 chests → 4 chests
      Axe: 3/4 (75.00%) → 1/2 (50.00%); 9 in 10: 2 chests → 4 chests
      Cape: 0% → 100%; 9 in 10: never → 1 chest
    Odds in Hoard (deleted)
      Average value: 4.00 → 0.00 gold
      Ring: 100% → 0%; 9 in 10: 1 chest → never
    """
}

test "locks are reported" {
  open = design_of(outline(start))
  locked = open.with_lock_toggled(EntryId(0), ItemId(0))
  expect changes(open, locked) == ["Locks", "  Locked Sword in Chest at 1/4 (25.00%)"]
  expect changes(locked, open) == ["Locks", "  Unlocked Sword in Chest at 1/4 (25.00%)"]
  expect changes(locked, locked) == []
}

test "a lock that was lifted and made again at another chance is reported" {
  var heavier = outline(start)
  heavier.set_weight(2, 3)
  before = design_of(outline(start)).with_lock_toggled(EntryId(0), ItemId(0))
  after = design_of(heavier).with_lock_toggled(EntryId(0), ItemId(0))
  expect changes(before, after)
    .join("\n")
    .contains(
      "Locks\n  Unlocked Sword in Chest at 1/4 (25.00%)\n  Locked Sword in Chest at 1/2 (50.00%)\n"
    )
}

test "an unlisted item that loses its name to another is reported as deleted" {
  var after = outline(start)
  after.delete(3)
  after.rename_item(ItemId(0), "Axe")
  expect report_to(after).contains("Items\n  Renamed Sword to Axe\n  Deleted Axe, worth 3 gold\n")
}

test "the odds of a deleted item or chest can't be taken for those of one with its name" {
  var after = outline(start), ids = Ids.after(after)
  after.delete(6)
  after.delete(3)
  after.rename_item(ItemId(0), "Axe")
  _ = after.add(after.add_chest("Hoard", edit ids), :item(ItemId(2)), edit ids)
  report = report_to(after)
  expect report.contains("  Axe: 1/4 (25.00%) → 100%")
  expect report.contains("  Axe (deleted): 3/4 (75.00%) → 0%")
  expect report.contains("Odds in Hoard\n  Average value: 0.00 → 4.00 gold")
  expect report.contains("Odds in Hoard (deleted)\n  Average value: 4.00 → 0.00 gold")
}

test "links are reported with their mark, and so are the odds of a chest that changed through one" {
  var shared = outline(start), ids = Ids.after(shared)
  shared.make_chest(1, edit ids)
  _ = shared.add_link(4, "gear", edit ids)
  expect report_to(shared).starts_with("""
    Entries
      Added Chest > → Gear, with weight 1
      Added Hoard > → Gear, with weight 1
      Added Gear (pick one)
      Moved Sword from Chest > Gear to Gear
      Moved Axe from Chest > Gear to Gear
      Deleted Chest > Gear
    Odds in Hoard
    """)

  var after = shared.moved(1, Slot { at: 2, depth: 2 })
  after.set_weight(2, 3)
  after.rename_group(7, "Arms")
  after.delete(5)
  expect changes(design_of(shared), design_of(after))[..6] == [
    "Entries",
    "  Moved → Arms from Chest to Chest > Pouch",
    "  Weight of Chest > Pouch > → Arms: 1 → 3",
    "  Renamed Gear to Arms",
    "  Deleted Hoard > → Gear",
    "Odds in Chest",
  ]
}

// The model below looks everything up in both designs, one entry, item, lock and chance at a time.

fn position(whole: Tables, id: EntryId) -> Size? {
  whole.entries.find_where(entry => entry.id == id)
}

fn path(whole: Tables, at: Size) -> Text {
  name = match whole.entries[at].content {
    :link(chest) => "→ {path(whole, position(whole, chest) else panic("it has no chest"))}"
    else => whole.name_of(whole.entries[at])
  }

  if whole.parent_of(at) is some(parent) { "{path(whole, parent)} > {name}" } else { name }
}

fn children(whole: Tables, group: Size) -> List<EntryId> {
  var found = List<EntryId>()
  for at, entry in whole.entries {
    if whole.parent_of(at) == group { found.push(entry.id) }
  }

  found
}

// Compares an entry that's in both outlines, at `from` and at `to`.
fn entry_differences(was: Tables, from: Size, now: Tables, to: Size) -> List<Text> {
  var lines = List<Text>()
  (first, second) = (was.entries[from], now.entries[to])
  if was.parent_of(from) is some(left) and now.parent_of(to) is some(joined) {
    if was.entries[left].id != now.entries[joined].id {
      lines.push("Moved {now.name_of(second)} from {path(was, left)} to {path(now, joined)}")
    }
  }

  if first.weight != second.weight {
    lines.push("Weight of {path(now, to)}: {first.weight} → {second.weight}")
  }

  (:group(one), :group(other)) = (first.content, second.content) else return lines
  if one.name != other.name { lines.push("Renamed {path(was, from)} to {other.name}") }
  if one.rule != other.rule {
    lines.push("Rule of {path(now, to)}: {one.rule.describe()} → {other.rule.describe()}")
  }

  (earlier, later) = (children(was, from), children(now, to))
  if earlier.filter(id => later.has(id)) != later.filter(id => earlier.has(id)) {
    lines.push("Reordered {path(now, to)}")
  }

  lines
}

fn outline_differences(was: Tables, now: Tables) -> List<Text> {
  var lines = List<Text>()
  for from, entry in was.entries {
    match position(now, entry.id) {
      some(to) => lines += entry_differences(was, from, now, to)
      none => lines.push("Deleted {path(was, from)}")
    }
  }

  for to, entry in now.entries {
    if position(was, entry.id) is not none { continue }
    var line = "Added {path(now, to)}"
    if entry.content is :group(group) { line += " ({group.rule.describe()})" }
    if entry.depth > 0 { line += ", with weight {entry.weight}" }
    lines.push(line)
  }

  lines
}

fn items_of_both(before: Design, after: Design) -> Set<ItemId> {
  Set.of(before.survey.tables.items.keys() + after.survey.tables.items.keys())
}

fn odds_differences(before: Design, after: Design, chest: EntryId) -> List<Text> {
  var lines = List<Text>()
  averages = [before, after].map(side => side.survey.average(chest))
  if averages[0] != averages[1] {
    lines.push("Average value: {figures.change(averages[0], averages[1], figures.decimal)} gold")
  }

  for item in items_of_both(before, after) {
    chances = [before, after].map(side => side.survey.chance(chest, item))
    if chances[0] == chances[1] { continue }
    (latest, mark) = if after.survey.tables.items.has(item) {
      (after, "")
    } else {
      (before, " (deleted)")
    }

    name = "{latest.survey.tables.item(item).name}{mark}"
    change = figures.change(chances[0], chances[1], figures.percent)
    hunts =
      chances.map(chance => chests_needed(chance).map(n => figures.chest_count(n)) else "never")
    lines.push("{name}: {change}; 9 in 10: {hunts[0]} → {hunts[1]}")
  }

  lines
}

// Returns each line that the report should have, after the title of its section.
fn differences(before: Design, after: Design) -> List<Text> {
  (was, now) = (before.survey.tables, after.survey.tables)
  var lines = outline_differences(was, now).map(line => "Entries: {line}")
  for item in items_of_both(before, after) {
    if not was.items.has(item) {
      lines.push("Items: Added {now.item(item).name}, worth {now.item(item).value} gold")
    } else if not now.items.has(item) {
      lines.push("Items: Deleted {was.item(item).name}, worth {was.item(item).value} gold")
    } else {
      (first, second) = (was.item(item), now.item(item))
      if first.name != second.name { lines.push("Items: Renamed {first.name} to {second.name}") }
      if first.value != second.value {
        lines.push("Items: Value of {second.name}: {first.value} → {second.value} gold")
      }
    }
  }

  for lock in before.locks + after.locks {
    chance = figures.chance(lock.chance)
    if not after.locks.has(lock) {
      lines.push("Locks: Unlocked {before.describe(lock)} at {chance}")
    }

    if not before.locks.has(lock) {
      lines.push("Locks: Locked {after.describe(lock)} at {chance}")
    }
  }

  // A chest that's in both goes by its later name.
  chests = (was.entries + now.entries).filter(entry => entry.depth == 0)
  var names = Map<EntryId, Text>()
  for chest in chests {
    mark = if position(now, chest.id) is none { " (deleted)" } else { "" }
    names[chest.id] = "{now.name_of(chest)}{mark}"
  }

  for chest, name in names {
    lines += odds_differences(before, after, chest).map(line => "Odds in {name}: {line}")
  }

  lines
}

fn with_titles(report: [Text]) -> List<Text> {
  var lines = List<Text>(), title = ""
  for line in report {
    if line.strip_prefix("  ") is some(rest) { lines.push("{title}: {rest}") } else { title = line }
  }

  lines
}

// With so few names, an item often takes one that another had.
table Word | text: Name {
  axe      | "Axe"
  ring     | "Ring"
  cape     | "Cape"
}

type Change =
  | move(place: u8)
  | delete
  | add_item(Word)
  | add_group(Rule)
  | add_nothing
  | add_chest(Word)
  | add_link(Word)
  | make_chest
  | copy_chest
  | weight(SmallWeight)
  | rule(Rule)
  | rename_group(Word)
  | rename_item(Word)
  | value(SmallWeight)
  | lock

// `target` chooses both an entry and an item.
data Edit { target: u8, change: Change }

fn edited(current: Design, step: Edit, edit ids: Ids) -> Design {
  var draft = copy current.survey.tables
  at = (1 + Int(step.target)) % draft.entries.size
  item = draft.items.keys()[step.target % draft.items.size]
  match step.change {
    :move(place) => if draft.entries[at].depth > 0 {
      places = draft.places_for(at)
      draft = draft.moved(at, places[place % places.size].slot)
    }
    :delete => draft.delete(at)
    :add_item(word) => {
      added = draft.item_named(word.text)
        else draft.define_item(Item { name: word.text, value: 7 }, edit ids)
      _ = draft.add(at, :item(added), edit ids)
    }
    :add_group(rule) => _ = draft.add(at, :group(Group { name: "Box", rule }), edit ids)
    :add_nothing => _ = draft.add(at, :nothing, edit ids)
    :add_chest(word) => _ = draft.add_chest(word.text, edit ids)
    :add_link(word) => _ = draft.add_link(at, word.text, edit ids)
    :make_chest => draft.make_chest(draft.parent_of(at) else at, edit ids)
    :copy_chest => {
      link = draft.entries[at..].find_where(entry => entry.content is :link(_)) else 0
      draft.copy_linked_chest(at + link, edit ids)
    }
    :weight(weight) => draft.set_weight(at, weight)
    :rule(rule) => draft.set_rule(draft.parent_of(at) else at, rule)
    :rename_group(word) => draft.rename_group(draft.parent_of(at) else at, word.text)
    :rename_item(word) => {
      // Another item gives up its name only once it's no longer listed.
      if draft.item_named(word.text) is some(other) and other != item {
        while draft.entries.find_where(entry => entry.content == :item(other)) is some(listed) {
          draft.delete(listed)
        }
      }

      draft.rename_item(item, word.text)
    }
    :value(gold) => draft.set_value(item, gold)
    :lock => {
      chest = draft.chest_of(at)
      if current.survey.items_in(chest).has(item) { return current.with_lock_toggled(chest, item) }
    }
  }

  current.revised(Frozen.of(Survey(draft, current.survey.chests)))
}

test "a report has every difference between two designs, and nothing else" (
  root: Kind,
  lines: [Line; 6],
  edits: [Edit; 12],
) {
  // The last two chests share a name, as they may in a file.
  linked = "1 Cape one\n  1 >Chest\n  2 >Ring\n1 Ring all\n  1 >Hoard"
  first = outline("{start}\n{linked}\n{generated_chest(root, lines)}\n1 Bag all")
  var versions = List.filled(1, design_of(first))
  var ids = Ids.after(versions[0].survey.tables)
  for at, step in edits {
    // An edit that's refused changes nothing, as in the editor.
    versions.push(edited(versions[at], step, edit ids) catch _ { versions[at] })
  }

  // An undo can go back past a save, so the later version is sometimes the saved one.
  for (saved, current) in [(0, 12), (6, 12), (8, 9), (12, 4)] {
    (before, after) = (versions[saved], versions[current])
    report = changes(before, after)
    expect with_titles(report).sorted() == differences(before, after).sorted()
    expect report.is_empty() == before.is_same_as(after)
  }
}

test "a line of the odds that has an item's name is about the item that now has it" (
  edits: [Edit; 8],
) {
  first = design_of(outline("1 Chest one\n  1 Axe\n  2 Ring\n  4 Cape\n  8 Sword"))
  var last = copy first, ids = Ids.after(first.survey.tables)
  for step in edits {
    last = edited(last, step, edit ids) catch _ { last }
  }

  for (before, after) in [(first, last), (last, first)] {
    lines = with_titles(changes(before, after))
    chest = after.survey.tables.entries[0]
    for item, about in after.survey.tables.items {
      needed = chests_needed(after.survey.chance(chest.id, item))
      ending = needed.map(count => figures.chest_count(count)) else "never"
      label = "Odds in {after.survey.tables.name_of(chest)}: {about.name}: "
      expect lines.all(line => not line.starts_with(label) or line.ends_with("→ {ending}"))
    }
  }
}
