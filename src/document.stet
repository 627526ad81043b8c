// The saved file, which is JSON. It holds the tables and the report of each save together, so that
// neither can be saved without the other.
import json { Json }
import time
import unicode
import ./design { Design }
import ./survey { Survey }
import ./tables {
  ChestNames, Content, Entry, EntryId, Group, Item, ItemId, Malformed, Name, Rule, Tables, Weight,
}

pub data Report { saved_at: Moment, lines: List<Text> }

type Depth = Size where it >= 1

// `locks` maps an item's name to its chance, as a fraction in its lowest terms.
data ChestLine { name: Name, rule: Rule, locks: Map<Text, Text> = Map() }
data GroupLine { depth: Depth, weight: Weight, name: Name, rule: Rule }
data ItemLine { depth: Depth, weight: Weight, name: Name }

// `name` is that of the chest that it links to.
data LinkLine { depth: Depth, weight: Weight, name: Name }
data NothingLine { depth: Depth, weight: Weight }

type Line =
  | chest(ChestLine)
  | group(GroupLine)
  | item(ItemLine)
  | link(LinkLine)
  | nothing(NothingLine)

Line is Json { tag = :member("type") }

data Document { items: List<Item>, outline: List<Line>, reports: List<Report> = [] }
Document is Json { is_saved = true }

// Why a file can't be opened.
pub data Invalid { reason: Text }

fn line_of(saved: Design, entry: Entry) -> Line {
  outline = saved.survey.tables
  match entry.content {
    :group(group) if entry.depth == 0 => {
      held = saved.locks.filter(lock => lock.chest == entry.id)
      locks = Map.of(held, lock => ("{outline.item(lock.item).name}", lock.chance.exact()))
      :chest(ChestLine { name: group.name, rule: group.rule, locks })
    }
    :group(group) => :group(GroupLine {
      depth: entry.depth,
      weight: entry.weight,
      name: group.name,
      rule: group.rule,
    })
    :item(item) =>
      :item(ItemLine { depth: entry.depth, weight: entry.weight, name: outline.item(item).name })
    :link(chest) =>
      :link(LinkLine { depth: entry.depth, weight: entry.weight, name: outline.chest_name(chest) })
    :nothing => :nothing(NothingLine { depth: entry.depth, weight: entry.weight })
  }
}

pub fn encode(saved: Design, reports: [Report]) -> Text {
  whole = Document {
    items: saved.survey.tables.items.values(),
    outline: saved.survey.tables.entries.map(entry => line_of(saved, entry)),
    reports: copy reports,
  }

  json.pretty(json.encode(whole)) + "\n"
}

fn find_item(ids: Map<Text, ItemId>, name: Str) -> ItemId {
  ids.get(unicode.name_key(name)) else fail Invalid { reason: "{name} isn't among the items" }
}

fn find_chest(chests: ChestNames, name: Str) -> EntryId {
  found = chests.find(name)
  if found is [only] { return only }
  owners = if found.is_empty() { "no chest has" } else { "{found.size} chests have" }
  fail Invalid { reason: "there's a link to {name}, but {owners} that name" }
}

fn entry_of(line: Line, id: EntryId, ids: Map<Text, ItemId>, chests: ChestNames) -> Entry {
  (depth, weight, content): (Size, Weight, Content) = match line {
    :chest(chest) => (0, 1, :group(Group { name: chest.name, rule: chest.rule }))
    :group(group) =>
      (group.depth, group.weight, :group(Group { name: group.name, rule: group.rule }))
    :item(item) => (item.depth, item.weight, :item(find_item(ids, item.name)))
    :link(link) => (link.depth, link.weight, :link(find_chest(chests, link.name)))
    :nothing(nothing) => (nothing.depth, nothing.weight, :nothing)
  }

  Entry { id, depth, weight, content }
}

fn explain(problem: Malformed) -> Text {
  match problem {
    :no_chest => "it has no chest"
    :misplaced(at) => "outline[{at}] is too deep for the line before it"
    :looped(chests) => "its links make a loop: {chests.join(" → ")} → {chests[0]}"
    :unknown_item(_) | :unknown_chest(_) => panic("find_item and find_chest give only known ids")
  }
}

// A lock holds against edits that are made to the file by hand, too.
fn with_locks(
  take loaded: Design,
  chest: EntryId,
  line: ChestLine,
  ids: Map<Text, ItemId>,
) -> Design {
  for name, locked in line.locks {
    item = find_item(ids, name)
    chance = loaded.survey.chance(chest, item)
    if chance.exact() != locked {
      fail Invalid {
        reason: "{name} in {line.name} is locked at {locked}, but the tables give {chance.exact()}; undo the change or remove the lock",
      }
    }

    if chance.is_zero() {
      fail Invalid { reason: "{name} is locked in {line.name}, which doesn't list it" }
    }

    if not loaded.is_locked(chest, item) { loaded = loaded.with_lock_toggled(chest, item) }
  }

  loaded
}

pub fn decode(bytes: [u8]) -> (Design, List<Report>) {
  whole = json.decode_strict<Document>(bytes) catch e { fail Invalid { reason: "{e}" } }
  var ids = Map<Text, ItemId>(), items = Map<ItemId, Item>()
  for at, item in whole.items {
    key = unicode.name_key(item.name)
    if ids.has(key) { fail Invalid { reason: "two items are named {item.name}" } }
    ids[key] = ItemId(at)
    items[ItemId(at)] = item
  }

  // A link may come before its chest.
  var chests = ChestNames()
  for at, line in whole.outline {
    if line is :chest(chest) { chests.add(chest.name, EntryId(at)) }
  }

  var entries = List<Entry>()
  for at, line in whole.outline { entries.push(entry_of(line, EntryId(at), ids, chests)) }

  outline = Tables.of(entries, items) catch problem { fail Invalid { reason: explain(problem) } }
  surveyed = Survey(outline) catch group {
    fail Invalid { reason: "{group.name} is too big a draw to work out exactly" }
  }

  var loaded = Design(Frozen.of(surveyed))
  for at, line in whole.outline {
    if line is :chest(chest) { loaded = with_locks(loaded, EntryId(at), chest, ids) }
  }

  (loaded, whole.reports)
}

// Writes the reports for people to read, with the newest first.
pub fn report_text(reports: [Report]) -> Text {
  reports.reversed()
    .map(report => "Saved at {time.format(report.saved_at)}\n\n{report.lines.join("\n")}\n")
    .join("\n\n")
}
