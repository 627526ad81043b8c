// Ways to make tables for tests.
import ./design { Design }
import ./survey { Survey }
import ./tables { Content, Entry, EntryId, Group, Item, ItemId, Tables }

// Reads an outline with two spaces for each level, and lines such as "3 Bag one", "1 Bag 2" for a
// draw, "5 Sword", "4 >Chest" for a link and "2 -" for nothing. An item is worth as much gold as
// its name has letters.
pub fn outline(text: Str) -> Tables {
  var entries = List<Entry>(), items = Map<ItemId, Item>()
  for at, line in text.lines() {
    words = line.words().list()
    name = words[1]
    content: Content = match words.get(2) {
      some("one") => :group(Group { name, rule: :one })
      some("all") => :group(Group { name, rule: :all })
      some(count) => :group(Group { name, rule: :draw(count.to_int() else panic("not a rule")) })
      none if name == "-" => :nothing
      none if name.strip_prefix(">") is some(chest) => {
        start = text.lines().find_where(other => other.starts_with("1 {chest} "))
        :link(EntryId(start else panic("no such chest")))
      }
      none => {
        id = items.keys().first_where(known => items[known].name == name) else ItemId(items.size)
        items[id] = Item { name, value: name.size }
        :item(id)
      }
    }

    depth = (line.size - line.trim_start().size) / 2
    weight = words[0].to_int() else panic("not a weight")
    entries.push(Entry { id: EntryId(at), depth, weight, content })
  }

  Tables.of(entries, items)
}

pub fn surveyed(take tables: Tables) -> Frozen<Survey> {
  Frozen.of(Survey(tables) catch _ { panic("a test's draws are small") })
}

pub fn design_of(take tables: Tables) -> Design { Design(surveyed(tables)) }

pub fn item_named(tables: Tables, name: Str) -> ItemId {
  tables.items.keys().first_where(id => tables.item(id).name == name) else panic("no such item")
}

// Returns the weight of the first line that has this name.
pub fn weight_of(tables: Tables, name: Str) -> Int {
  line = tables.entries.first_where(entry => tables.name_of(entry) == name) else panic("no {name}")
  line.weight
}

// With few items and small weights, generated branches often share them.
pub table Kind | words: Str {
  one          | "Bag one"
  all          | "Bag all"
  draw_two     | "Bag 2"
  draw_three   | "Bag 3"
  axe          | "Axe"
  sword        | "Sword"
  ring         | "Ring"
  nothing      | "-"
}

pub type SmallWeight = Int where 1 <= it <= 6
pub type Climb = Int where 0 <= it <= 3

// A line goes as deep as it can, less a level for each step that `climb` is above 1.
pub data Line { kind: Kind, weight: SmallWeight, climb: Climb }

// Returns the text of one chest.
pub fn generated_chest(root: Kind, lines: [Line]) -> Text {
  var text = if root.words.starts_with("Bag") { "1 {root.words}" } else { "1 Bag 2" }, room = 1
  for line in lines {
    depth = max(1, room - max(0, line.climb - 1))
    text.add("\n{"  ".repeat(depth)}{line.weight} {line.kind.words}")
    room = if line.kind.words.starts_with("Bag") { depth + 1 } else { depth }
  }

  text
}
