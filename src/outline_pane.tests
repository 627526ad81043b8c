// The outline on the screen: its lines, selecting and folding.
import ./editor { Editor, cells }
import ./fixtures { Columns, NameLength, Nesting, Rarity, name_of_length, nested_editor }
import ./keyboard { clear, down, end, home, left, right, up }
import ./tables { Rule }

test "the outline shows each group's rule and each weight" {
  var editor = Editor()
  screen = editor.press("")
  expect screen.contains("Goblin chest give all") and screen.contains("Supplies draw 2")
  expect screen.contains("Weapons pick one 3") and screen.contains("Rusty dagger 6")
}

test "the outline shows each entry's chance of being chosen, in every chest" {
  var editor = Editor((120, 30))
  screen = editor.press("")
  rows = [
    "Weapons pick one 3 30.00%",
    "Iron sword 3 9.00%",
    "Torch 5 83.93%",
    "Dragon hoard give all 100%",
    "Garnet 6 92.38%",
    "Diamond 1 29.29%",
    "Nothing 39 78.00%",
    "Dragon egg 1 2.00%",
  ]
  for row in rows { expect screen.contains(row) }
  expect editor.press("{end}{up}{up}").contains("being chosen for a chest is 39/50 (78.00%).")
  expect editor.press(up.repeat(7)).contains("Its average value is 56065/42 (1334.88) gold.")
}

test "the arrows select an entry" {
  var editor = Editor()
  _ = editor.press(down.repeat(2))
  expect editor.selected_name() == "Gear"
}

test "a folded group hides its contents until something is put in it" {
  var editor = Editor()

  // Left goes from the dagger to its group, and then folds that.
  folded = editor.press("{down.repeat(6)}{left}{left}")
  expect folded.contains("▸ Weapons") and not folded.contains("Rusty dagger 6")
  expect editor.press(right).contains("Rusty dagger 6")

  expect editor.press("{left}{up}m{right}").contains("Rusty dagger 6")
  expect editor.press(right).contains("▸ Weapons")
  expect editor.press("{left}\r{up.repeat(3)}").contains("Rusty dagger 6")
}

test "a group's name is shortened in the outline, and its rule isn't" {
  var editor = Editor()
  expect editor.outline_lines("{down.repeat(5)}r{clear}Uncommon weapons\r")[5]
    == "▾ Uncommon w… pick one 3"
  expect editor.outline_lines("t12\r")[5] == "▾ Uncommon we… draw 12 3"
  expect editor.outline_lines("m")[5] == "↕ Uncommon we… draw 12 3"

  editor.session.resize((160, 24))
  expect editor.outline_lines("")[5] == "↕ Uncommon weapons draw 12 3 30.00%"
}

test "a rule stays whole as a long weight or a scroll bar takes its room" {
  var editor = Editor((80, 12))
  expect editor.outline_lines("{down.repeat(9)}w1000000000\r").has("▾ Suppli… draw 2 1000000000")
  expect editor.outline_lines(up.repeat(4)).has("▾ Weapons 3")
  expect editor.outline_lines(home)[0] == "▾ Goblin… give all"
}

test "a rule in the outline is whole, and is left out only if four letters don't fit beside it" (
  length: NameLength,
  is_wide: Bool,
  rule: Rule,
  rarity: Rarity,
  depth: Nesting,
  widths: [Columns; 3],
  is_low: Bool,
  is_carried: Bool,
) {
  name = name_of_length(length, is_wide)
  height = if is_low { 12 } else { 24 }
  var editor = nested_editor(Group { name, rule }, rarity.weight, depth, (80, height))
  _ = editor.press(if is_carried { "{end}m" } else { "" })
  for width in widths {
    editor.session.resize((width, height))
    screen = editor.draw("")
    lines = screen.lines().filter(line => line.starts_with("│"))

    // The titles end a space before the weights.
    weights = if depth == 0 { 2 } else { max(2, "{rarity.weight}".size) }
    title_end = tui.display_width(lines[0].cut_text("Wt").0) + 2 - weights - 1
    for line in lines[1..] {
      title = cells(line, 1, title_end).replace("↕", "▾")
      (indent, some(rest)) = title.cut_text("▾ ") else continue
      (shown, after) = rest.trim().cut(' ')
      expect shown == name or (shown.ends_with("…") and name.starts_with(shown.trim_suffix("…")))

      room = title_end - 1 - tui.display_width("{indent}▾  {rule.describe()}")
      least = if length < 4 { name } else { "{name_of_length(3, is_wide)}…" }
      if min(tui.display_width(name), tui.display_width(least)) <= room {
        expect after == rule.describe()
        expect shown == name
          or (tui.display_width(name) > room and tui.display_width(shown) >= room - 1)
      } else {
        expect after is none
      }
    }
  }
}
