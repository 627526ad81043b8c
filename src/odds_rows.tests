// The rows of the odds: wrapped names, and which rows are in sight.
import ./editor { Editor, Prize, drawing, odds_on }
import ./fixtures { Columns, NameLength, Rarity }
import ./keyboard { down, end, escape, home, page_down, page_up, right, up }

test "names that would look alike if they were shortened can be told apart" {
  prizes = [
    Prize { name: "Scroll of protection from the fires of the north", weight: 1 },
    Prize { name: "Scroll of protection from the fires of the south", weight: 2 },
    Prize { name: "Wand of the wandering wizard of the western wastes", weight: 5 },
  ]
  var editor = Editor.of(drawing(1), prizes)
  expect editor.odds_lines("")[1..] == [
    "Item Chance 9 in 10",
    "Scroll of protection from the 12.50% 18",
    "fires of the north",
    "Scroll of protection from the 25.00% 9",
    "fires of the south",
    "Wand of the wandering wizard … 62.50% 3",
  ]
}

test "what sets two names apart is in sight, wherever it comes in them" (
  shared: NameLength,
  after: NameLength,
  columns: Columns,
  is_locked: Bool,
) {
  prizes = ["Q", "Z"].map(mark => Prize {
    name: "{"x".repeat(shared)}{mark}{"x".repeat(after)}",
    weight: 1,
  })

  var editor = Editor.of(drawing(1), prizes, (columns, 40))
  odds = editor.odds_lines(if is_locked { "{down}{down}l" } else { "" }).join("\n")
  expect odds.contains("Q") and odds.contains("Z")
}

fn potions_and_swords() -> List<Prize> {
  prizes_named("Potion of", ["fire", "frost", "luck", "mana", "might"], 1)
    + [Prize { name: "Sword", weight: 1 }, Prize { name: "Sword +1", weight: 1000 }]
}

test "the last row of the odds doesn't read as the item above it" {
  var editor = Editor.of(rare_chest, potions_and_swords())
  expect editor.odds_lines("{down}%+").filter(line => line.starts_with("Sword"))
    == ["Sword 1 in 2,001,006 1 in 2,001,007", "Sword +1 1 in 2,001 1 in 2,001"]
}

test "the last row of the odds has its whole name while an entry is carried" {
  var editor = Editor.of(rare_chest_with_bag, potions_and_swords())
  expect editor.odds_lines("%{end}{up}m{right}").filter(line => line.starts_with("Sword"))
    == ["Sword 1 in 2,001,007 1 in 2,000,007", "Sword +1 1 in 2,001 1 in 2,000,007"]
}

test "no name at the foot of the odds is left as its first line, at any height" {
  kinds: List<Str> = ["fire", "frost", "luck", "mana", "might", "haste", "stone", "storm", "war"]
  prizes = prizes_named("Ancient dragon scale armor of", kinds, 1)
  var editor = Editor.of(rare_chest, prizes, (80, each(8..=30)))
  odds = editor.odds_lines("{down}w1000000\r")
  expect odds.count(line => line.starts_with("Ancient dragon scale") and not line.contains("…"))
    == odds.count(line => line.starts_with("armor of "))
}

test "a row that doesn't fit is out of sight, unless the pane is too low for it alone" {
  prizes =
    prizes_named("Ancient dragon scale armor of the far north wind and of", ["fire", "ice"], 1)
  var editor = Editor.of(rare_chest, prizes, (80, 10))
  start = "Ancient dragon scale armor <0.01% 4,605,174"
  expect editor.odds_lines("")[2..] == [start, "of the far north wind and of", "fire"]
  expect editor.odds_lines("\t{down}")[2..] == [start, "of the far north wind and of", "ice"]

  editor.session.resize((80, 9))
  expect editor.odds_lines("")[2..] == [start, "of the far north wind and o…"]
}

test "both chests of a move show only whole rows, at any height" {
  names = ["Q", "R", "S", "T", "U", "V"].map(mark => "{"x".repeat(40)}{mark}")
  text = "1 A one{names.map(name => "\n  1 {name}").join("")}\n1 B one{names.map(name => "\n  2 {name}").join("")}"
  var editor = Editor.of(text, size: (80, each(16..=30)))
  odds = editor.odds_lines("{down}m{end}")
  expect odds.count(line => line.starts_with("Item")) == 2
  expect odds.count(line => line.contains("%"))
    == odds.count(line => line.last_bytes(1) is "Q" | "R" | "S" | "T" | "U" | "V")
}

// Names that start alike, so that they wrap, and that start or end with the whole of another.
// They're in the odds' order, and no word has over five letters.
const kindred_names: List<Text> = [
  "Great scale armor",
  "Great scale armor of the far north wind and the ice of fire",
  "Great scale armor of the far north wind and the ice of frost",
  "Iron Sword",
  "Iron Sword of the old king",
  "Ring of the old Sword",
  "Ring of the old Sword of fire",
  "Sword",
  "Sword of fire",
  "Sword of fire and frost",
  "Sword of frost",
  "Whelp",
]

// A row of the odds as it's read: a line that has figures, and the lines under it that have none.
data ReadRow { name: List<Text>, figures: Text }

fn read_rows(lines: [Text]) -> List<ReadRow> {
  var rows = List<ReadRow>()
  for line in lines {
    if line.find_in(ascii_set("0123456789<>")) is some(at) {
      rows.push(ReadRow { name: ["{line[..at].trim()}"], figures: line[at..] })
    } else {
      expect not rows.is_empty()  // It would be the end of a name, without its start.
      rows[rows.size - 1].name.push(line)
    }
  }

  rows
}

// Whether the row has this item's figures, and its whole name or else a start of it and "…".
fn ReadRow.is_of(self, item: Map<Text, Text>, headings: [Text]) -> Bool {
  (shown, whole) = (@name.join("").replace(" ", ""), item["Item"].replace(" ", ""))
  numbers = headings[1..].map(heading => item[heading]).filter(number => not number.is_empty())
  (shown == whole or (shown.strip_suffix("…") is some(start) and whole.starts_with(start)))
    and [item["Exactly"], "…"].any(
      exact => @figures
        == numbers.map(number => if number == item["Exactly"] { exact } else { number }).join(" ")
    )
}

fn expect_whole_rows(app: App, screen: Str, columns: Int) {
  ReadOdds { headings, lines, .. } = read_odds(screen)
  rows = read_rows(lines)
  expect not rows.is_empty()

  // The rows are those of items that follow one another. A move puts those that it affects first.
  var items = List.filled_by(kindred_names.size, at => odds_in_full(app, ItemId(at)))
  if app.move is not none { items.sort_by(item => item["Was"].is_empty()) }
  starts = List.filled_by(items.size - rows.size + 1, first => first).filter(first => {
    List.filled_by(rows.size, at => rows[at].is_of(items[first + at], headings)).all(fits => fits)
  })

  selected = if app.move is none { Int(app.item else ItemId(0)) } else { 0 }
  first = starts.last_where(start => start <= selected) else panic("wrong rows in {screen}")
  expect selected < first + rows.size
  if columns < 80 { return }

  // Lines are left blank only if the next row needs more.
  blanks = screen.count("││") - odds_on(screen).size
  if items.get(first + rows.size) is some(next) { expect blanks < next["Item"].words().count() }

  // "9 in 10" is left out only for Was, and never makes a name of twelve cells wrap or shorten.
  expect headings.has("Was") or headings.has("9 in 10")
  for at, row in rows {
    item = items[first + at]
    expect headings.has("Was") or item["Was"].is_empty()
    expect headings.has("Gold")
      or tui.display_width(item["Item"]) > 12
      or row.name == [item["Item"]]
  }
}

// Keys for the odds, which have the focus before and after each.
table OddsKeys | keys: Str {
  next         | down
  previous     | up
  three_on     | down.repeat(3)
  page_down    | page_down
  page_up      | page_up
  end          | end
  home         | home
  lock         | "l"
  save         | "s"
  switch       | "%"
}

type PaneColumns = Int where 50 <= it <= 120
type PaneRows = Int where 8 <= it <= 30
type OddsStep = press(OddsKeys) | resize(PaneColumns, PaneRows)

test "every row of the odds has its own item's name and figures, wherever it is in the pane" (
  rarities: [Rarity; 12],
  first_rows: PaneRows,
  is_one_in: Bool,
  steps: [OddsStep; 8],
) {
  set_time_limit(120s)
  prizes = List.filled_by(12, at => Prize {
    name: kindred_names[at],
    weight: min(rarities[at].weight, 50_000),
  })

  var columns = 80
  var editor = Editor.of(rare_chest_with_bag, prizes, (columns, first_rows))

  // This carries the Whelp into the bag and puts it back, and then edits the Nothing.
  carrying = editor.press("{if is_one_in { "%" } else { "" }}{end}{up}m{right}")
  expect_whole_rows(editor.app, carrying, columns)
  _ = editor.press(escape)
  edited = editor.press("{home}{down}+\t")
  expect_whole_rows(editor.app, edited, columns)
  for step in steps {
    keys = match step {
      :press(pressed) => pressed.keys
      :resize(width, height) => {
        columns = width
        editor.session.resize((width, height))
        ""
      }
    }

    screen = editor.press(keys)
    expect_whole_rows(editor.app, screen, columns)
    expect editor.press("") == screen  // It doesn't flicker.
  }
}
