// The lines under the outline, and the page that Enter opens.
import extra/tui
import ./editor { Editor, Prize, drawing, text_after }
import ./fixtures {
  Columns, NameLength, Stock, greatsword, loot_editor, name_of_length, nested_editor, prizes_of,
  vault_editor,
}
import ./helpers { design_of, outline }
import ./keyboard { clear, down, end, escape, home, left, right, up }
import ./tables { EntryId, Rule }

test "the selected item is described, in either pane" {
  var editor = Editor()
  screen = editor.press(down.repeat(4))
  expect screen.contains("Potion, worth 20 gold, is listed in 2 places in this chest.")
  expect screen.contains("Chance 16/25 (64.00%). Nine players in ten find it within 3 chests.")
  expect editor.press("\t{down}").contains("Rope, worth 2 gold")
}

test "a fraction is left out under the outline if it would cut off the answer" {
  var editor = loot_editor(80)
  expect editor.footer_lines("+")[1]
    == "Chance 25.27%. Nine players in ten find it within 8 chests."
  expect editor.press("\r").contains("150504116735074880/595606127426088779")

  editor.session.resize((160, 24))
  expect editor.footer_lines(escape)[1].contains("150504116735074880/595606127426088779 (25.27%)")
}

test "a line that leaves out its fraction keeps the same number" {
  var editor = Editor((36, 24))
  expect editor.footer_lines("")[1] == "Its average value is 45.94 gold."
  expect editor.bottom_line("{down.repeat(8)}l") == "Locked Flame sword at 3.00%."

  editor.session.resize((54, 24))
  expect editor.footer_lines(up.repeat(3))[1] == "Its chance of being chosen for a chest is 30.00%."
}

test "a huge number of chests isn't cut under the outline" {
  var editor = Editor()
  rarer = "nw999999999\rgBag\r"
  _ = editor.press("cCrate\rtone\r{rarer}{rarer}")
  expect editor.footer_lines("aPotion\r")[1]
    == "Chance <0.01%. 9 in 10: 2,302,585,092,994,045,683 chests."
  expect editor.footer_lines("x{rarer}{rarer}aPotion\r")[1]
    == "Chance <0.01%. 9 in 10: ~2.3e36 chests."
}

type FullColumns = Int where 80 <= it <= 140

test "no line under the outline is cut for a fraction, and an item's line has its answers" (
  stocks: [Stock; 5],
  columns: FullColumns,
) {
  set_time_limit(120s)
  var editor = Editor.of(drawing(2), prizes_of(stocks), (columns, 24))

  // These go to a Nothing, an item, a lock's notice and its warning, and then back to the chest.
  for keys in ["{down}n", down, "l", "m{left}", escape, home] {
    lines = editor.footer_lines(keys)
    expect not lines.any(line => line.contains("/") and line.ends_with("…"))
    if editor.app.move is none and editor.app.selected().content is :item(item) {
      chance = editor.app.shown().chance(editor.app.chest(), item)
      count = figures.chest_count(chests_needed(chance) else panic("it's listed"))
      expect lines[1].contains(figures.percent(chance)) and lines[1].ends_with(" {count}.")

      whole = "Chance {figures.chance(chance)}. Nine players in ten find it within {count}."
      expect lines[1] == whole or whole.size > columns - 2
    }
  }
}

test "a long name is shortened under the outline, and is whole in the details and a refusal" {
  var editor = Editor()
  lines = editor.footer_lines("{down.repeat(8)}r{clear}{greatsword}\rl")
  expect lines[0]
    == "Legendary Gr…rthern Kings, worth 600 gold, is listed in 1 place in this chest."
  expect editor.page_lines("\r").join(" ").contains("{greatsword}, worth 600 gold")

  expect editor.footer_lines("{escape}{up}m{left}")[1]
    == "Locked: Legendary Greatsword of the…en Throne of Northern Kings 3.00% → 3.30%"
  expect editor.page_lines("\r")
    .join(" ")
    .contains("{greatsword} in Goblin chest Before: 3/100 (3.00%) After: 3/91 (3.30%)")
}

test "a shortened name keeps what sets it apart, and wraps if only the whole of it does" {
  names = [
    "{greatsword} +4",
    "{greatsword} +5",
    "{greatsword.replace("Frozen", "Molten")} +5",
    "Ring of the very, very, very, very, very, very, very, very, very old king",
    "Ring of the very, very, very, very, very, very, very, very, very, very old king",
  ]
  prizes = names.map(name => Prize { name, weight: 1 })
  var editor = Editor.of(drawing(1), prizes)
  rest = ", worth 10 gold, is listed in 1 place in this chest."
  expect editor.footer_lines("{down}{down}")[0] == "Legendary Gr…ern Kings +4{rest}"
  expect editor.footer_lines(down)[0] == "Legend… the Frozen…ngs +5{rest}"
  expect editor.footer_lines(down)[0] == "Legend… the Molten…ngs +5{rest}"
  expect editor.footer_lines(down)[..2].join(" ") == "{names[3]}: 10 gold, 1 place."
}

test "a long name leaves the rest of a notice in sight" {
  var editor = Editor()
  _ = editor.press("c{greatsword}\raPotion\rr{clear}{greatsword} +1\rsx")
  expect editor.bottom_line("\tl").ends_with("Kings +1 isn't in this chest.")

  _ = editor.press("\t")
  for power in 0..20 { _ = editor.press("nw{1 << power}\r") }
  expect editor.bottom_line("{up.repeat(20)}t10\r")
    == "Legendary Greats…f Northern Kings would be too big a draw to work out exactly."
}

test "a carried link's name keeps what sets its chest apart" {
  names = ["Q", "Z"].map(mark => "{"x".repeat(40)}{mark}{"x".repeat(40)}")
  var editor =
    Editor.of("1 A all\n  1 >{names[0]}\n1 {names[0]} all\n1 {names[1]} all", size: (50, 30))
  line = editor.footer_lines("{down}m")[0]
  expect line.starts_with("Moving → x") and line.contains("Q") and line.ends_with("x into A.")
}

test "each line under the outline says which item it means, and a name cuts off nothing" (
  before: NameLength,
  after: NameLength,
  is_wide: Bool,
  is_priceless: Bool,
  columns: Columns,
) {
  (head, tail) = (name_of_length(before, is_wide), name_of_length(after, is_wide))
  value = if is_priceless { Int.max_value() } else { 600 }
  prizes = [("Q", 4), ("Q", 5), ("Z", 4), ("Z", 5)].map(((mark, bonus)) => Prize {
    name: "{head}{mark}{tail}+{bonus}",
    weight: 1,
    value,
  })

  // These are the item's line, its lock's notice, the move, the warning and the last notice.
  var editor = Editor.of(drawing(1, group: "{head}J"), prizes, (columns, 40))
  steps: List<(Text, Int, List<Text>)> = [
    ("{down}{down}", 1, ["{value.with_commas()} gold", "1 place"]),
    ("l", 2, ["25.00%"]),
    ("m", 1, ["Moving", "J."]),
    (left, 2, ["into Chest.", "Locked:"]),
    ("{escape}l", 2, ["Unlocked"]),
  ]
  for (keys, mentions, facts) in steps {
    lines = editor.footer_lines(keys)
    text = lines.join("").replace(" ", "")
    expect text.count("Q") == mentions and text.count("+4") == mentions
    expect facts.all(fact => text.contains(fact.replace(" ", "")))
    expect columns < 80 or (lines.size == 3 and not lines.any(line => line.ends_with("…")))
  }
}

test "a rule under the outline is whole" (
  length: NameLength,
  is_wide: Bool,
  rule: Rule,
  columns: Columns,
) {
  name = name_of_length(length, is_wide)
  var editor = nested_editor(Group { name, rule }, 1, 1, (columns, 40))
  sentence = match rule {
    :one => " picks one child by weight."
    :all => " gives every child, whatever its weight."
    :draw(count) => " draws {count.with_noun("child", "children")} by weight, without repeats."
  }

  for keys in ["", down] {
    text = editor.description(keys)
    expect text.contains(sentence) or text.contains(": {rule.describe()}.")
  }
}

test "a lock's warning keeps its percentages, and a fraction that fits" {
  var editor = loot_editor(80)
  _ = editor.press("{down}{down}l{up}{up}")
  expect editor.footer_lines("m{left}")[1]
    == "Locked: Leather cap 21.63% → 4770603156036321/19246776151352750 (24.79%)"
}

test "a lock's warning has the before and then the after, in each wording that it shrinks to" {
  var editor = loot_editor(80)
  _ = editor.press("{down}{down}l{up}{up}m{left}")
  lock = editor.app.design.locks[0]
  before = "{lock.chance.exact()} (21.63%)"
  after = "4770603156036321/19246776151352750 (24.79%)"
  wordings = lock_warning(editor.app) else panic("there's no warning")
  expect wordings.map(line => wording.in_full(line)) == [
    "Locked: Leather cap {before} → {after}",
    "Locked: Leather cap 21.63% → {after}",
    "Locked: Leather cap {before} → 24.79%",
    "Locked: Leather cap 21.63% → 24.79%",
    "Locked: Leather cap's chance would change",
  ]

  editor.session.resize((60, 24))
  expect editor.footer_lines("")[1] == "Locked: Leather cap 21.63% → 24.79%"
}

test "a lock's warning counts the other broken locks, and goes where none is broken" {
  var editor = vault_editor(3)
  expect editor.footer_lines("m{left}")[1] == "Locked: L 0.72% → 0.98%, and 2 more"
  expect editor.footer_lines(right)[1] == ""
}

type Bags = Int where 0 <= it <= 4

// Locks an item that's both in the chest and deep in rare bags, and carries a Rock out of the last
// bag. The more bags there are, the more decimal places it takes to show the change.
fn slight_change(name: Str, bags: Bags, columns: Int) -> Editor {
  var text = "1 Chest one\n  1 {name}\n  1 Bag one"
  for bag in 0..bags {
    indent = "  ".repeat(bag + 2)
    text.add("\n{indent}999999999 -\n{indent}1 Bag one")
  }

  indent = "  ".repeat(bags + 2)
  text.add("\n{indent}1 {name}\n{indent}1 Rock")
  var editor = Editor.of(text, size: (columns, 40))
  _ = editor.press("{down}l{end}m{left}")
  editor
}

test "a warning leaves chances that don't fit to the refusal" {
  var editor = slight_change("Potion", 2, 80)
  expect editor.footer_lines("")[1] == "Locked: Potion's chance would change"
  expect editor.page_lines("\r")
    .join(" ")
    .contains(
      "Before: 50.00000000000000002500000000000000% After: 50.00000000000000004999999995000000%"
    )
}

test "a lock's warning has both chances whole, or else says that the chance would change" (
  length: NameLength,
  is_wide: Bool,
  bags: Bags,
  columns: Columns,
) {
  var editor = slight_change(name_of_length(length, is_wide), bags, columns)
  lock = editor.app.design.locks[0]
  moved = editor.app.shown().chance(lock.chest, lock.item)
  (before, after) = figures.rounded_apart(lock.chance, moved, figures.percent)
  warning = text_after(editor.description(""), "Locked: ")
  if warning.contains("would change") {
    expect not warning.bytes.any(byte => byte.is_digit())
    expect tui.display_width("Locked: 剣剣剣…剣剣剣 {before} → {after}") > columns - 2
  } else {
    (first, some(second)) = warning.cut_text(" → ") else panic("{warning} has no change")
    expect first.ends_with(" {before}") or first.ends_with(" {lock.chance.exact()} ({before})")
    expect second == after or second == "{moved.exact()} ({after})"
  }
}

test "a warning has both chances whole, and its chest too at 80 columns, whatever the names" (
  lengths: [NameLength; 2],
  is_wide: Bool,
  columns: Columns,
) {
  (chest, item) =
    ("{name_of_length(lengths[0], is_wide)}Q", "{name_of_length(lengths[1], is_wide)}Z")
  text = "1 {chest} all\n  1 >B\n1 B one\n  1 {item}\n1 C all\n  1 -"
  var editor =
    Editor.open(design_of(outline(text)).with_lock_toggled(EntryId(0), ItemId(0)), (columns, 40))
  warning = text_after(editor.description("{end}m{up}"), "Locked: ")
  expect warning.contains("Z") and (warning.contains("Q") or columns < 80)
  if warning.contains("would change") {
    expect columns < 40 and not warning.contains("%")
  } else {
    expect warning.ends_with(" 100% → 50.00%") or warning.ends_with(" 100% → 1/2 (50.00%)")
  }
}
