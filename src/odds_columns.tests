// Which columns the odds have, and how wide. The widths are worked out here afresh, and never by
// the pane's own code.
import ./editor { Editor, Prize, drawing }
import ./fixtures { Columns, NameLength, Stock, loot, loot_editor, name_of_length, prizes_of }
import ./keyboard { down, end, escape, home, left }

fn has_every_name(odds: [Text]) -> Bool {
  loot.all(prize => odds.any(line => line.starts_with("{prize.name} ")))
}

test "long fractions leave the names and headings whole after an edit" {
  var editor = loot_editor(160)
  odds = editor.odds_lines("+")
  expect has_every_name(odds) and odds.has("Item Was Chance Exactly 9 in 10 Gold")
  expect odds.has("Ruby 24.95% 25.27% 150504116735074880/595606127426088779 8 10")
  expect odds.has("Elven bow 0.42% 0.42% 28670065094906269/6780746681466241484 544 10")
}

test "names and fractions stay whole after a save, an undo and a resize" {
  var editor = loot_editor(160)
  _ = editor.press("+")
  for (keys, columns) in [("s", 160), ("u", 160), ("", 140), ("", 200), ("", 80)] {
    editor.session.resize((columns, 24))
    odds = editor.odds_lines(keys)
    expect has_every_name(odds)
    expect keys == "s" or odds.any(line => line.starts_with("Ruby 25.27% 24.95% "))
    for at, prize in loot {
      exact = editor.app.shown().chance(EntryId(0), ItemId(at)).exact()
      shown = if columns == 80 { " … " } else { " {exact} " }
      expect odds.any(line => line.starts_with(prize.name) and line.contains(shown))
    }
  }
}

test "long fractions leave the names whole while an entry is carried" {
  var editor = loot_editor(160)
  odds = editor.odds_lines("m{left}")
  expect has_every_name(odds) and odds.has("Ruby 24.95% 100% 1 1 10")
  expect odds.has("Leather cap 21.63% 24.79% 4770603156036321/19246776151352750 9 10")
}

test "a very narrow pane keeps its chances" {
  prizes = [Prize { name: "Longsword", weight: 999_999 }, Prize { name: "Axe", weight: 1 }]
  var editor = Editor.of(drawing(1), prizes, (30, 24))
  expect editor.odds_lines("").last_items(3) == ["Item Chance", "Axe <0.01%", "Longsw… >99.99%"]
}

test "a very narrow pane keeps each 1 in N that fits, and shows no part of another" {
  var editor = Editor.of("1 Chest one\n  1 Axe\n  1000 Bow\n  18999 -", size: (30, 24))
  expect editor.odds_lines("%").last_items(3) == ["Item Chance", "Axe …", "Bow 1 in 20"]
}

test "9 in 10 stays beside a short 1 in N" {
  var editor = Editor()
  odds = editor.odds_lines("{down.repeat(8)}+%")
  expect odds[1] == "Item Was Chance 9 in 10" and odds.has("Flame sword 1 in 33.3 1 in 18.3 42")
}

// Opens a chest that picks one of these two items or a far likelier Nothing, and shows "1 in N".
// The first item has just been made heavier.
fn rare_editor(first: Str, second: Str, size: (Int, Int)) -> Editor {
  prizes = [Prize { name: first, weight: 1 }, Prize { name: second, weight: 3 }]
  var editor = Editor.of("1 Chest one\n  *\n  4000000 -", prizes, size)
  _ = editor.press("{down}+%")
  editor
}

test "at 80 columns, Was stays beside the longest 1 in N, and so does 9 in 10 if the names fit" {
  var short = rare_editor("Pearl", "Ruby", (80, 24))
  expect short.odds_lines("")[1..] == [
    "Item Was Chance 9 in 10",
    "Pearl 1 in 4,000,004 1 in 2,000,003 4,605,175",
    "Ruby 1 in 1,333,335 1 in 1,333,335 3,070,117",
  ]

  var long = rare_editor("Dragon egg", "Ruby", (80, 24))
  expect long.odds_lines("")[1..] == [
    "Item Was Chance",
    "Dragon egg 1 in 4,000,004 1 in 2,000,003",
    "Ruby 1 in 1,333,335 1 in 1,333,335",
  ]
  expect long.footer_lines("")[1].ends_with(" within 4,605,175 chests.")
}

test "9 in 10 stays if it leaves the names twelve cells, and not eleven" {
  var twelve = rare_editor("Legendary warglaive", "Ruby", (92, 24))
  expect twelve.odds_lines("").has("Legendary w… 1 in 4,000,004 1 in 2,000,003 4,605,175")
  var eleven = rare_editor("Legendary warglaive", "Ruby", (91, 24))
  expect eleven.odds_lines("").has("Legendary warglaive 1 in 4,000,004 1 in 2,000,003")
}

test "below 80 columns too, 9 in 10 gives way to Was, until Was gives way to it" {
  (columns, headings) =
    each((62, "Item Was Chance 9 in 10"), (60, "Item Was Chance"), (54, "Item Chance 9 in 10"))
  var editor = Editor((columns, 24))
  expect read_odds(editor.press("{down.repeat(8)}+")).headings.join(" ") == headings
}

test "names can be told apart in the room that the longest 1 in N leaves them" (
  shared: NameLength,
  after: NameLength,
  is_wide: Bool,
  is_locked: Bool,
) {
  (head, tail) = (name_of_length(shared / 2, is_wide), name_of_length(after / 2, is_wide))
  var editor = rare_editor("{head}Q{tail}", "{head}Z{tail}", (80, 60))
  odds = editor.odds_lines(if is_locked { "l" } else { "" }).join("\n")
  expect odds.contains("Q") and odds.contains("Z")
  expect odds.contains("1 in 4,000,004 1 in 2,000,003")
}

test "a rare item has its figures, and 9 in 10 gives way to the names until Was goes" {
  potions = prizes_named("Potion of", ["fire", "frost", "haste", "healing", "luck", "mana"], 10_000)
  var editor = Editor.of(rare_chest, potions + [Prize { name: "Whelp", weight: 1 }])
  odds = editor.odds_lines("{down}%+")
  expect odds[odds.size - 1] == "Whelp 1 in 2,060,001 1 in 2,060,002"
  expect odds[1] == "Item Was Chance" and odds.size == 2 + 7

  saved = editor.odds_lines("s")
  expect saved[1] == "Item Chance 9 in 10" and saved.has("Whelp 1 in 2,060,002 4,743,329")
}

fn column_width(rows: [Map<Text, Text>], heading: Str) -> Int {
  max(heading.size, rows.map(row => Int(tui.display_width(row[heading]))).max() else 0)
}

fn expect_readable_odds(app: App, screen: Str, columns: Int) {
  ReadOdds { above, headings, lines } = read_odds(screen)
  expect not lines.is_empty() or app.shown().items_in(app.chest()).is_empty()
  expect lines.all(line => not line.starts_with("…"))
  expect above.contains(figures.decimal(app.shown().average(app.chest())))

  // A "1 in N" is left out if it doesn't fit beside the shortest name that a locked item can have.
  var rows = lines.map(line => odds_in_full(app, ItemId(line.trim_prefix("🔒 ").bytes[0] - 65)))
  for edit row in rows {
    if app.chance_form is :one_in
        and tui.display_width("🔒 A… {row["Chance"]}") > columns * 3 / 5 - 3 {
      row["Chance"] = "…"
    }
  }

  // This is the room that's left in the pane with whole names and no fractions.
  var free = columns * 3 / 5 - 2
  for heading in headings.filter(heading => heading != "Exactly") {
    free -= 1 + column_width(rows, heading)
  }

  // This is what Was, Chance and "9 in 10" together would leave the names.
  var for_names = columns * 3 / 5 - 3
  for heading in ["Was", "Chance", "9 in 10"] { for_names -= 1 + column_width(rows, heading) }
  is_cramped = headings.has("Was") and for_names < min(12, column_width(rows, "Item"))
  expect not (is_cramped and headings.has("9 in 10"))

  expect headings.has("Exactly") == (free > "Exactly".size)
  if columns >= 80 {
    // Beside "1 in N", a huge value may not fit.
    may_lose_gold = app.chance_form is :one_in and rows.any(row => row["Gold"].size > 12)
    expect headings.has("9 in 10") or is_cramped
    expect headings.has("Gold") == (columns >= 107) or (may_lose_gold and 107 <= columns < 130)
    expect headings.has("Was") or rows.all(row => row["Was"].is_empty())
  }

  for at, row in rows {
    numbers = headings[1..]
      .map(heading => if heading == "Exactly" and row[heading].size >= free {
        "…"
      } else {
        row[heading]
      })
      .filter(number => not number.is_empty())
      .join(" ")
    expect lines[at].ends_with(" {numbers}")
    name = lines[at].trim_suffix(" {numbers}")
    expect name == row["Item"] or (free < 0 and name.ends_with("…"))
  }
}

// Keys that change what the odds show.
table Change | keys: Str {
  next       | down
  heavier    | "+"
  delete     | "x"
  lock       | "l"
  carry      | "m{left}"
  undo       | "u"
  save       | "s"
  scroll_on  | "\t{end}\t"
  scroll_up  | "\t{home}\t"
  switch     | "%"
}

type Step = press(Change) | resize(Columns)

test "whatever came before, the odds have whole numbers, and fractions take only spare room" (
  stocks: [Stock; 9],
  first_columns: Columns,
  is_low: Bool,
  steps: [Step; 6],
) {
  set_time_limit(120s)
  height = if is_low { 15 } else { 24 }
  var columns = first_columns
  var editor = Editor.of(drawing(2), prizes_of(stocks), (columns, height))
  _ = editor.press(down.repeat(2) + each("", "%"))
  for step in steps {
    match step {
      :press(change) => _ = editor.press(change.keys)
      :resize(width) => {
        columns = width
        editor.session.resize((columns, height))
      }
    }

    if editor.app.page is not none { _ = editor.press(escape) }
    screen = editor.press("")
    expect_readable_odds(editor.app, screen, columns)
  }
}
