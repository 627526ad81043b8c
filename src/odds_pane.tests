// What the odds say, as percentages and as "1 in N". Their layout is tested in odds_columns.tests
// and odds_rows.tests.
import ./editor { Editor, Prize, drawing, odds_on, tall }
import ./keyboard { down, end, escape, left, up }

test "a chance that has risen is green, and one that has fallen is red" {
  (low, high) = (Fraction(1, 3), Fraction(1, 2))
  expect trend(low, high).color is :green and trend(high, low).color is :red
  expect trend(low, low).color is :usual
}

test "the odds are those of the chest that holds the selected entry" {
  var editor = Editor()
  screen = editor.press("")
  expect screen.contains("Potion 64.00% 16/25 3") and screen.contains("Flame sword 3.00% 3/100 76")
  expect screen.contains("Average 45.94 gold (64321/1400)")
  expect editor.press(end).contains("Dragon egg 2.00% 1/50 114")
}

test "during a move, Was is the chance before it and not at the last save" {
  var editor = Editor()
  expect editor.press("{down.repeat(7)}w13\r").contains("Iron sword 9.00% 19.50%")
  expect editor.press("m{left}").contains("Iron sword 19.50% 56.52%")
}

test "a move between chests shows both" {
  var editor = Editor((100, 40))
  screen = editor.press("{down.repeat(7)}m{end}")
  expect screen.contains("Iron sword 0% 100% 1 1")
    and screen.contains("Iron sword 9.00% 0% 0 never")
}

test "a huge average isn't cut" {
  var editor = Editor()
  expect editor.odds_lines("{down}v9000000000000000000\rsv8000000000000000000\r")
    .join(" ")
    .contains("Average 9000000000000000040.94 → 8000000000000000040.94 gold")
}

test "a long count of chests is rounded in the odds, and not cut down" {
  prizes = [Prize { name: "Rock", weight: 8_685_888 }, Prize { name: "Gem", weight: 1 }]
  var editor = Editor.of(drawing(1), prizes)
  screen = editor.press(end)
  expect screen.contains("within 19,999,998 chests") and screen.contains("1/8685889 ~2.0e7")
}

test "a chest that's worth very little doesn't look worthless" {
  prizes = [Prize { name: "Rock", weight: 9999, value: 0 }, Prize { name: "Gem", weight: 1 }]
  var editor = Editor.of(drawing(1), prizes)
  screen = editor.press("")
  expect screen.contains("Average <0.01 gold (1/1000)")
  expect screen.contains("Its average value is 1/1000 (<0.01) gold.")
}

test "% switches every chest to 1 in N and back, from either pane, and leaves nothing to save" {
  var editor = Editor(tall)
  expect editor.odds_lines("%")[1..] == [
    "Item Chance Exactly 9 in 10",
    "Copper coins 1 in 1 1 1",
    "Flame sword 1 in 33.3 3/100 76",
    "Iron sword 1 in 11.1 9/100 25",
    "Potion 1 in 1.6 16/25 3",
    "Rope 1 in 1.5 27/40 3",
    "Rusty dagger 1 in 5.6 9/50 12",
    "Torch 1 in 1.2 47/56 2",
  ]

  hoard = editor.go_to("Dragon hoard")
  expect hoard.contains("Dragon egg 1 in 50 ") and hoard.contains("Flame sword 1 in 5 ")
  expect hoard.contains("Diamond 1 in 3.4 ") and not hoard.contains("unsaved")

  back = editor.press("\t%")
  expect back.contains("Dragon egg 2.00% ") and not back.contains("unsaved")
  expect editor.press("u").contains("nothing to undo")
  expect not editor.press("%q").contains("Save your changes")
}

test "% switches Was too, and is no step of undo or redo" {
  var editor = Editor(tall)
  screen = editor.press("{down.repeat(8)}+%")
  expect screen.contains("Flame sword 1 in 33.3 1 in 18.3 ")
  expect screen.contains("Chance 3/55 (5.45%).")
  expect editor.page_lines("d").join(" ").contains("Flame sword: 3/100 (3.00%) → 3/55 (5.45%)")

  expect editor.odds_lines("{escape}u").has("Flame sword 1 in 33.3 3/100 76")
  expect not editor.app.has_changes()
  expect editor.press("%U").contains("Flame sword 3.00% 5.45% ")
}

test "% works while an entry is carried, and a warning and a refusal keep their percentages" {
  var editor = Editor(tall)
  screen = editor.press("{down.repeat(8)}l{up}m{left}%")
  expect screen.contains("Moving Iron sword into Gear.")
  expect screen.contains("Iron sword 1 in 11.1 1 in 4.3 ")
  expect screen.contains("Flame sword 1 in 33.3 1 in 30.3 ")
  expect screen.contains("Locked: Flame sword 3/100 (3.00%) → 3/91 (3.30%)")

  refusal = editor.page_lines("\r")
  expect refusal.has("Before: 3/100 (3.00%)") and refusal.has("After: 3/91 (3.30%)")
}

test "a move between chests shows both as 1 in N" {
  var editor = Editor((100, 40))
  screen = editor.press("%{down.repeat(7)}m{end}")
  expect screen.contains("Iron sword never 1 in 1 1 1")
  expect screen.contains("Iron sword 1 in 11.1 never 0 never")
}

test "an N that ends in exactly a half goes up" {
  var editor = Editor.of("1 Chest one\n  2 Ruby\n  60 Opal\n  1939 -", size: tall)
  screen = editor.press("%")
  expect screen.contains("Ruby 1 in 1,001 ") and screen.contains("Opal 1 in 33.4 ")
}

test "a rare item's N has commas, and is shortened when a link makes it rarer still" {
  var editor =
    Editor.of("1 Pets one\n  1 Whelp\n  19999 -\n1 Boss one\n  1 >Pets\n  1149 -", size: tall)
  expect editor.press("%").contains("Whelp 1 in 20,000 ")
  expect editor.go_to("Boss").contains("Whelp 1 in ~2.3e7 ")
}

test "an item that's almost certain doesn't read as certain" {
  var editor = Editor.of("1 Chest one\n  99 Rock\n  1 Gem", size: tall)
  expect editor.odds_lines("%").last_items(2)
    == ["Gem 1 in 100 1/100 230", "Rock 1 in <1.1 99/100 1"]
}

test "a deleted item's chance is never" {
  var editor = Editor(tall)
  screen = editor.press("%{end}x")
  expect screen.contains("Dragon egg 1 in 50 never ")
  expect screen.contains("Flame sword 1 in 5 1 in 4.9 ")
}

// The helpers below are for odds_columns.tests and odds_rows.tests.

// Returns what an item's row would say under each heading, if it had all the room it needs.
fn odds_in_full(app: App, item: ItemId) -> Map<Text, Text> {
  (was, chance) = (app.baseline().chance(app.chest(), item), app.shown().chance(app.chest(), item))
  lock = if app.design.is_locked(app.chest(), item) { "🔒 " } else { "" }
  var row = Map<Text, Text>()
  row["Item"] = "{lock}{app.tables().item(item).name}"
  [was_text, chance_text] = [was, chance].map(side => match app.chance_form {
    :percent => figures.percent(side)
    :one_in => figures.one_in(side)
  }) else panic("there are two sides")

  row["Was"] = if was == chance { "" } else { was_text }
  row["Chance"] = chance_text
  row["Exactly"] = chance.exact()
  row["9 in 10"] = chests_needed(chance).map(count => figures.brief_count(count)) else "never"
  row["Gold"] = app.tables().item(item).value.with_commas()
  row
}

// The odds as they're read: what's above the headings, the headings, and the lines under them.
data ReadOdds { above: Text, headings: List<Text>, lines: List<Text> }

fn read_odds(screen: Str) -> ReadOdds {
  odds = odds_on(screen)
  top = odds.find_where(line => line.starts_with("Item")) else panic("no headings in {screen}")
  all_headings: List<Text> = ["Item", "Was", "Chance", "Exactly", "9 in 10", "Gold"]
  headings = all_headings.filter(heading => odds[top].contains(heading))
  expect odds[top] == headings.join(" ") and headings.has("Chance")
  ReadOdds { above: odds[..top].join(""), headings, lines: copy odds[top + 1..] }
}

// The outline of a chest whose prizes are rare, and of the same with an empty group after them.
const rare_chest = "1 Chest one\n  2000000 -\n  *"
const rare_chest_with_bag = "{rare_chest}\n  1 Bag one"

fn prizes_named(start: Str, endings: [Str], weight: Int) -> List<Prize> {
  endings.map(ending => Prize { name: "{start} {ending}", weight })
}
