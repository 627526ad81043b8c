// The screen as a whole: its keys, its pages and undo. Each pane's tests are under its own name.
import ./design { Design }
import ./editor { Editor, Prize, drawing, tall, text_after }
import ./figures
import ./fixtures {
  Columns, NameLength, Stock, greatsword, loot_editor, name_of_length, nested_editor, prizes_of,
  shared_editor, vault_editor,
}
import ./helpers { design_of, outline }
import ./hunt { chests_needed }
import ./keyboard { clear, down, end, escape, home, left, page_down, right, up }
import ./sample { sample_design }
import ./survey { Survey }
import ./tables { EntryId, Group, Rule }

test "the selected item is described, in either pane" {
  var editor = Editor()
  screen = editor.press(down.repeat(4))
  expect screen.contains("Potion, worth 20 gold, is listed in 2 places in this chest.")
  expect screen.contains("Chance 16/25 (64.00%). Nine players in ten find it within 3 chests.")
  expect editor.press("\t{down}").contains("Rope, worth 2 gold")
}

test "a screen of any size can be drawn" (columns: u8, rows: u8) {
  var editor = Editor((columns, rows % 50))
  _ = editor.press(down)
}

test "the odds follow an entry as it's carried, and change for good when it's dropped" {
  var editor = Editor()
  preview = editor.press("{down.repeat(7)}m{left}")
  expect preview.contains("Moving Iron sword into Gear.")
  expect preview.contains("Iron sword 9.00% 23.08% 3/13 9")
  expect preview.contains("Flame sword 3.00% 3.30% 3/91 69")
  expect editor.app.design == editor.app.saved

  expect editor.press("\r").contains("Iron sword 9.00% 23.08% 3/13 9")
  expect editor.app.move is none and editor.selected_name() == "Iron sword"
}

test "Esc puts a carried entry back" {
  var editor = Editor()
  before = editor.press(down.repeat(7))
  expect editor.press("m{up}{up}{up}{escape}") == before
}

test "a move that would alter a locked chance is refused, with the before and after" {
  var editor = Editor()
  expect editor.press("{down.repeat(8)}l").contains("Locked Flame sword at 3/100 (3.00%).")
  locked = copy editor.app.design
  expect editor.press("{up}m{left}").contains("Locked: Flame sword 3/100 (3.00%) → 3/91 (3.30%)")

  refusal = editor.press("\r")
  expect refusal.contains("Flame sword in Goblin chest")
  expect refusal.contains("Before: 3/100 (3.00%)") and refusal.contains("After: 3/91 (3.30%)")
  _ = editor.press("\r{escape}")
  expect editor.app.design == locked and editor.app.move is none

  _ = editor.press("{down}l{up}m{left}\r")
  expect editor.app.page is none and editor.app.design.survey != locked.survey
}

test "an entry can be carried past a locked group" {
  var editor = Editor()
  _ = editor.press("{down.repeat(8)}l{up.repeat(7)}m{right}{right}{right}")
  expect editor.press("").contains("Moving Copper coins into Supplies.")
  _ = editor.press("\r")
  expect editor.app.move is none
}

test "a chest can't be carried, and a group can't be locked" {
  var editor = Editor()
  expect editor.press("m").contains("A chest can't be moved")
  expect editor.press("l").contains("Select an item first.")
}

test "a chest is built from nothing" {
  var editor = Editor()
  _ = editor.press("cCrate\rgJunk\rt2\raBone\r3\rn+")

  // A name that's known needs no value.
  screen = editor.press("a potion \rw3\r")
  expect screen.contains("Junk draw 2") and screen.contains("Nothing 2")
  expect screen.contains("Bone 0% 41.67% 5/12 5") and screen.contains("Potion 0% 85.00% 17/20 2")
  expect screen.contains("18.25 gold (73/4)")
}

test "a bad answer is explained, and changes nothing" {
  var editor = Editor()
  (keys, problem): (Text, Text) = each(
    ("w0\r", "from 1 to 1000000000"),
    ("w1000000001\r", "from 1 to 1000000000"),
    ("v-1\r", "whole number from 0"),
    ("v99999999999999999999\r", "whole number from 0"),
    ("a  \r", "Type a name"),
    ("r{clear}TORCH\r", "Another item already has that name."),
    ("-", "A weight is from 1"),
    ("t", "Select a group first."),
    ("{up}t0\r", "Type one, all, or how many"),
    ("{up}w", "A chest has no weight."),
  )
  expect editor.press("{down}{keys}").contains(problem)
  _ = editor.press(escape)
  expect editor.app.design == editor.app.saved and editor.app.prompt is none
}

test "an item's name and value change everywhere, from either pane" {
  var editor = Editor((120, 30))
  _ = editor.press("\t{down}v1000\rr{clear}Sunblade\r")
  expect editor.press("").contains("Sunblade, worth 1,000 gold")
  expect editor.press("\t{end}").contains("Sunblade 20.00% 1/5 11 1,000")
}

test "a lock stops a deletion and a new weight" {
  var editor = Editor()
  _ = editor.press("{down.repeat(8)}l")
  locked = copy editor.app.design
  refusal = editor.press(each("x", "+", "{up}w9\r", "{up.repeat(8)}x"))
  expect refusal.contains("Before: 3/100") and refusal.contains("To allow it, select the item")
  expect editor.app.design == locked
}

test "a draw that's too intricate is refused" {
  var editor = Editor()
  _ = editor.press("cCrate\r")
  for power in 0..20 { _ = editor.press("nw{1 << power}\r") }
  before = copy editor.app.design
  expect editor.press("{up.repeat(20)}t10\r").contains("Crate would be too big a draw")
  expect editor.app.design == before
}

test "the keys are listed" {
  var editor = Editor()
  expect editor.press("?").contains("t pick one, give all or draw some")
  page = editor.page_lines("")
  expect page.has("i link to a chest → on a link, select its chest")
  expect page.has("e make a group a chest o replace a link with a copy")
  expect page.has(`% show chances as percentages or as "1 in N"`)
  expect page.has("q quit") and page[page.size - 1].starts_with(`"9 in 10" is`)
}

test "edits, moves and locks are undone and redone, one at a time" {
  var editor = Editor()
  var screens: List<Text> = [editor.press(down.repeat(7))]
  for keys in ["l", "l", "m{left}\r", "+", "x"] {
    _ = editor.press(keys)
    screens.push(editor.press("#"))  // A key that does nothing clears the notice.
  }

  for screen in screens[..5].reversed() { expect editor.press("u") == screen }
  expect editor.press("u").contains("nothing to undo")
  for screen in screens[1..] { expect editor.press("U") == screen }
  expect editor.press("u+U").contains("nothing to redo")
}

test "the changes so far can be read, and leave out what was undone" {
  var editor = Editor()
  expect editor.press("{down}+ud").contains("Nothing has changed.")
  expect editor.press("m{right}\rd")
    .contains("Moved Copper coins from Goblin chest to Goblin chest > Gear")
}

test "trading one lock for another is an unsaved change" {
  var editor = Editor()
  expect not editor.press("{down.repeat(8)}ls").contains("(unsaved)")
  expect editor.press("l{up}l").contains("Tables (unsaved)")
  expect editor.press("q").contains("Save your changes before quitting?")
}

test "a page that's too long for the screen scrolls" {
  var editor = Editor((80, 12))
  top = editor.press("xd")
  expect top.contains("Page Down scrolls") and not top.contains("Potion: 16/25")
  expect editor.press(page_down.repeat(9)).contains("Rope: 27/40 (67.50%) → 0%")
}

// The keys of a whole action, so that generated runs get somewhere.
table Action  | keys: Str {
  up          | up
  down        | down
  far_down    | down.repeat(4)
  left        | left
  right       | right
  end         | end
  home        | home
  tab         | "\t"
  enter       | "\r"
  escape      | escape
  pick_up     | "m"
  move_on     | "m{right}\r"
  move_back   | "m{left}\r"
  lock        | "l"
  add_known   | "aPotion\r"
  add_new     | "aBone\r7\r"
  add_group   | "gBag\r"
  add_chest   | "cBox\r"
  add_nothing | "n"
  link_hoard  | "iDragon hoard\r"
  link_gear   | "iGear\r"
  make_chest  | "e"
  copy_chest  | "o"
  delete      | "x"
  heavier     | "+"
  draw        | "t2\r"
  give_all    | "tall\r"
  value       | "v9\r"
  rename      | "r{clear}Bone\r"
  undo        | "u"
  redo        | "U"
  switch_form | "%"
}

test "whatever is pressed, locks hold, any change is reported, and undo leads back to the start" (
  actions: [Action; 25],
) {
  set_time_limit(120s)
  var editor = Editor()
  _ = editor.press("{down.repeat(4)}l")
  for action in actions {
    _ = editor.press(action.keys)
    expect editor.app.changes().is_empty() != editor.app.has_changes()
    fresh = Survey(editor.app.design.survey.tables)
    expect editor.app.design.locks.all(lock => fresh.chance(lock.chest, lock.item) == lock.chance)
    expect Set.of(fresh.tables.entries.map(entry => entry.id)).size == fresh.tables.entries.size
  }

  for _ in 0..2 { _ = editor.press(escape) }
  _ = editor.press("u".repeat(30))
  expect editor.app.design.is_same_as(editor.app.saved.value)
}

test "a refusal opens with each lock's before and after, and scrolls to its long fractions" {
  var editor = vault_editor(2)
  top = editor.page_lines("m{left}\r").join(" ")
  expect top.contains("L in Vault Before: 0.72% After: 0.98%")
  expect top.contains("K in Vault Before: 1.72% After: 2.34%")

  page = editor.whole_page().join("")
  for lock in editor.app.design.locks {
    expect page.contains(lock.chance.exact())
    expect page.contains(editor.app.shown().chance(lock.chest, lock.item).exact())
  }
}

test "a refused edit with a dozen locks lists them all without scrolling" {
  var editor = vault_editor(12)
  top = editor.page_lines("w1800\r")
  expect top.count(line => line.contains(" in Vault: ") and line.count("%") == 2) == 12
  expect top.any(line => line.starts_with("A in Vault: 76.27% → "))
}

test "a refusal names an item whose letters are wide" {
  prizes = [Prize { name: "炎の剣と氷の盾", weight: 1 }, Prize { name: "Axe", weight: 1 }]
  var editor = Editor.of(drawing(1), prizes)
  expect editor.page_lines("{down}{down}l+").has("炎の剣と氷の盾 in Chest")
}

test "short fractions stay beside their percentages in a refusal" {
  var editor = Editor()
  expect editor.page_lines("{down.repeat(8)}l{up}m{left}\r") == [
    "This move would alter a locked chance.",
    "",
    "Flame sword in Goblin chest",
    "Before: 3/100 (3.00%)",
    "After: 3/91 (3.30%)",
    "",
    "To allow it, cancel the move, select the item and unlock it with l.",
  ]
}

// Each of these alters the chances in a draw, when one of its entries is selected.
table RefusedKeys | typed: Str {
  heavier         | "+"
  delete          | "x"
  add             | "n"
  move            | "m{left}\r"
}

test "any refusal gives each broken lock's before and after ahead of any long fraction" (
  stocks: [Stock; 7],
  locked: [Bool; 6],
  draws_three: Bool,
  keys: RefusedKeys,
) {
  set_time_limit(120s)
  prizes = prizes_of(stocks)
  var editor = Editor.of(drawing(if draws_three { 3 } else { 2 }), prizes)
  _ = editor.press("{down}{down}l")
  for is_locked in locked {
    _ = editor.press(if is_locked { "{down}l" } else { down })
  }

  // The same keys on unlocked tables give the chances after.
  var unlocked = Editor.open(Design(editor.app.design.survey))
  _ = unlocked.press("{end}{keys.typed}")
  _ = editor.press(keys.typed)
  page = editor.whole_page().join("").replace(" ", "")

  var rest = copy page, long_fractions = List<Text>(), labeled = List<Text>()
  for lock in editor.app.design.locks {
    sides = [lock.chance, unlocked.app.shown().chance(lock.chest, lock.item)]
    if sides[0] == sides[1] { continue }
    places = [2, 4, 8, 16, 32, 64, 128].first_where(
      count => figures.percent(sides[0], count) != figures.percent(sides[1], count)
    ) else panic("the sides differ")
    name = "{editor.app.tables().item(lock.item).name}inChest"
    if sides.any(side => side.exact().size > 20) {
      labeled.push("{name},exactlyBefore:{sides[0].exact()}After:{sides[1].exact()}")
    }

    rest = text_after(rest, name)
    for side in sides {
      exact = side.exact()
      rounded = figures.percent(side, places)
      is_beside = exact.contains("/") and exact.size <= 20
      rest = text_after(rest, if is_beside { "{exact}({rounded})" } else { rounded })
      if exact.size > 20 { long_fractions.push(exact) }
    }
  }

  opening = page.trim_suffix(rest)
  expect long_fractions.all(exact => rest.contains(exact) and not opening.contains(exact))
  expect labeled.all(change => rest.contains(change))
}

test "a fraction is left out under the outline if it would cut off the answer" {
  var editor = loot_editor(80)
  expect editor.footer_lines("+")[1]
    == "Chance 25.27%. Nine players in ten find it within 8 chests."
  expect editor.press("\r").contains("150504116735074880/595606127426088779")

  editor.session.resize((160, 24))
  expect editor.footer_lines(escape)[1].contains("150504116735074880/595606127426088779 (25.27%)")
}

test "a line that leaves out its fraction keeps the same number" {
  var editor = Editor((36, 24))
  expect editor.footer_lines("")[1] == "Its average value is 45.94 gold."
  expect editor.bottom_line("{down.repeat(8)}l") == "Locked Flame sword at 3.00%."

  editor.session.resize((54, 24))
  expect editor.footer_lines(up.repeat(3))[1] == "Its chance of being chosen for a chest is 30.00%."
}

test "a lock's warning keeps its percentages, and a fraction that fits" {
  var editor = loot_editor(80)
  _ = editor.press("{down}{down}l{up}{up}")
  expect editor.footer_lines("m{left}")[1]
    == "Locked: Leather cap 21.63% → 4770603156036321/19246776151352750 (24.79%)"
}

test "a lock's warning has the before and then the after, in each wording that it shrinks to" {
  var editor = loot_editor(80)
  _ = editor.press("{down}{down}l{up}{up}m{left}")
  lock = editor.app.design.locks[0]
  before = "{lock.chance.exact()} (21.63%)"
  after = "4770603156036321/19246776151352750 (24.79%)"
  wordings = details.lock_warning(editor.app) else panic("there's no warning")
  expect wordings.map(line => wording.in_full(line)) == [
    "Locked: Leather cap {before} → {after}",
    "Locked: Leather cap 21.63% → {after}",
    "Locked: Leather cap {before} → 24.79%",
    "Locked: Leather cap 21.63% → 24.79%",
    "Locked: Leather cap's chance would change",
  ]

  editor.session.resize((60, 24))
  expect editor.footer_lines("")[1] == "Locked: Leather cap 21.63% → 24.79%"
}

test "a lock's warning counts the other broken locks, and goes where none is broken" {
  var editor = vault_editor(3)
  expect editor.footer_lines("m{left}")[1] == "Locked: L 0.72% → 0.98%, and 2 more"
  expect editor.footer_lines(right)[1] == ""
}

test "a huge number of chests isn't cut under the outline" {
  var editor = Editor()
  rarer = "nw999999999\rgBag\r"
  _ = editor.press("cCrate\rtone\r{rarer}{rarer}")
  expect editor.footer_lines("aPotion\r")[1]
    == "Chance <0.01%. 9 in 10: 2,302,585,092,994,045,683 chests."
  expect editor.footer_lines("x{rarer}{rarer}aPotion\r")[1]
    == "Chance <0.01%. 9 in 10: ~2.3e36 chests."
}

type FullColumns = Int where 80 <= it <= 140

test "no line under the outline is cut for a fraction, and an item's line has its answers" (
  stocks: [Stock; 5],
  columns: FullColumns,
) {
  set_time_limit(120s)
  var editor = Editor.of(drawing(2), prizes_of(stocks), (columns, 24))

  // These go to a Nothing, an item, a lock's notice and its warning, and then back to the chest.
  for keys in ["{down}n", down, "l", "m{left}", escape, home] {
    lines = editor.footer_lines(keys)
    expect not lines.any(line => line.contains("/") and line.ends_with("…"))
    if editor.app.move is none and editor.app.selected().content is :item(item) {
      chance = editor.app.shown().chance(editor.app.chest(), item)
      count = figures.chest_count(chests_needed(chance) else panic("it's listed"))
      expect lines[1].contains(figures.percent(chance)) and lines[1].ends_with(" {count}.")

      whole = "Chance {figures.chance(chance)}. Nine players in ten find it within {count}."
      expect lines[1] == whole or whole.size > columns - 2
    }
  }
}

// An editor in which working out any odds takes too long.
fn hurried_editor() -> Editor {
  Editor { app: App.new(sample_design(), time_limit: 0s), session: ui.Session.new((80, 24)) }
}

test "an edit whose odds take too long is refused, and changes nothing" {
  var editor = hurried_editor()
  keys = each("+", "x", "n", "w9\r", "v9\r", "aBone\r7\r", "{up}t2\r")
  expect editor.press("{down}{keys}").contains("would take too long")
  expect editor.app.design == editor.app.saved and editor.app.prompt is none
  expect editor.press("u").contains("nothing to undo")
}

test "a carried entry waits for one slow group at each key, and for none twice" {
  var editor = hurried_editor()
  _ = editor.press("{down}m")

  // The sample has six groups besides the entry's own chest.
  for _ in 0..6 { expect editor.press(right).contains("would take too long") }
  screen = editor.press(right)
  expect not screen.contains("would take too long") and screen.contains("into Goblin chest.")
  _ = editor.press("\r")
  expect editor.app.move is none and editor.app.design == editor.app.saved
}

test "a long name is shortened under the outline, and is whole in the details and a refusal" {
  var editor = Editor()
  lines = editor.footer_lines("{down.repeat(8)}r{clear}{greatsword}\rl")
  expect lines[0]
    == "Legendary Gr…rthern Kings, worth 600 gold, is listed in 1 place in this chest."
  expect editor.page_lines("\r").join(" ").contains("{greatsword}, worth 600 gold")

  expect editor.footer_lines("{escape}{up}m{left}")[1]
    == "Locked: Legendary Greatsword of the…en Throne of Northern Kings 3.00% → 3.30%"
  expect editor.page_lines("\r")
    .join(" ")
    .contains("{greatsword} in Goblin chest Before: 3/100 (3.00%) After: 3/91 (3.30%)")
}

test "each line under the outline says which item it means, and a name cuts off nothing" (
  before: NameLength,
  after: NameLength,
  is_wide: Bool,
  is_priceless: Bool,
  columns: Columns,
) {
  (head, tail) = (name_of_length(before, is_wide), name_of_length(after, is_wide))
  value = if is_priceless { Int.max_value() } else { 600 }
  prizes = [("Q", 4), ("Q", 5), ("Z", 4), ("Z", 5)].map(((mark, bonus)) => Prize {
    name: "{head}{mark}{tail}+{bonus}",
    weight: 1,
    value,
  })

  // These are the item's line, its lock's notice, the move, the warning and the last notice.
  var editor = Editor.of(drawing(1, group: "{head}J"), prizes, (columns, 40))
  steps: List<(Text, Int, List<Text>)> = [
    ("{down}{down}", 1, ["{value.with_commas()} gold", "1 place"]),
    ("l", 2, ["25.00%"]),
    ("m", 1, ["Moving", "J."]),
    (left, 2, ["into Chest.", "Locked:"]),
    ("{escape}l", 2, ["Unlocked"]),
  ]
  for (keys, mentions, facts) in steps {
    lines = editor.footer_lines(keys)
    text = lines.join("").replace(" ", "")
    expect text.count("Q") == mentions and text.count("+4") == mentions
    expect facts.all(fact => text.contains(fact.replace(" ", "")))
    expect columns < 80 or (lines.size == 3 and not lines.any(line => line.ends_with("…")))
  }
}

test "a rule under the outline is whole" (
  length: NameLength,
  is_wide: Bool,
  rule: Rule,
  columns: Columns,
) {
  name = name_of_length(length, is_wide)
  var editor = nested_editor(Group { name, rule }, 1, 1, (columns, 40))
  sentence = match rule {
    :one => " picks one child by weight."
    :all => " gives every child, whatever its weight."
    :draw(count) => " draws {count.with_noun("child", "children")} by weight, without repeats."
  }

  for keys in ["", down] {
    text = editor.description(keys)
    expect text.contains(sentence) or text.contains(": {rule.describe()}.")
  }
}

type Bags = Int where 0 <= it <= 4

// Locks an item that's both in the chest and deep in rare bags, and carries a Rock out of the last
// bag. The more bags there are, the more decimal places it takes to show the change.
fn slight_change(name: Str, bags: Bags, columns: Int) -> Editor {
  var text = "1 Chest one\n  1 {name}\n  1 Bag one"
  for bag in 0..bags {
    indent = "  ".repeat(bag + 2)
    text.add("\n{indent}999999999 -\n{indent}1 Bag one")
  }

  indent = "  ".repeat(bags + 2)
  text.add("\n{indent}1 {name}\n{indent}1 Rock")
  var editor = Editor.of(text, size: (columns, 40))
  _ = editor.press("{down}l{end}m{left}")
  editor
}

test "a lock's warning has both chances whole, or else says that the chance would change" (
  length: NameLength,
  is_wide: Bool,
  bags: Bags,
  columns: Columns,
) {
  var editor = slight_change(name_of_length(length, is_wide), bags, columns)
  lock = editor.app.design.locks[0]
  moved = editor.app.shown().chance(lock.chest, lock.item)
  (before, after) = figures.rounded_apart(lock.chance, moved, figures.percent)
  warning = text_after(editor.description(""), "Locked: ")
  if warning.contains("would change") {
    expect not warning.bytes.any(byte => byte.is_digit())
    expect tui.display_width("Locked: 剣剣剣…剣剣剣 {before} → {after}") > columns - 2
  } else {
    (first, some(second)) = warning.cut_text(" → ") else panic("{warning} has no change")
    expect first.ends_with(" {before}") or first.ends_with(" {lock.chance.exact()} ({before})")
    expect second == after or second == "{moved.exact()} ({after})"
  }
}

test "a shortened name keeps what sets it apart, and wraps if only the whole of it does" {
  names = [
    "{greatsword} +4",
    "{greatsword} +5",
    "{greatsword.replace("Frozen", "Molten")} +5",
    "Ring of the very, very, very, very, very, very, very, very, very old king",
    "Ring of the very, very, very, very, very, very, very, very, very, very old king",
  ]
  prizes = names.map(name => Prize { name, weight: 1 })
  var editor = Editor.of(drawing(1), prizes)
  rest = ", worth 10 gold, is listed in 1 place in this chest."
  expect editor.footer_lines("{down}{down}")[0] == "Legendary Gr…ern Kings +4{rest}"
  expect editor.footer_lines(down)[0] == "Legend… the Frozen…ngs +5{rest}"
  expect editor.footer_lines(down)[0] == "Legend… the Molten…ngs +5{rest}"
  expect editor.footer_lines(down)[..2].join(" ") == "{names[3]}: 10 gold, 1 place."
}

test "a long name leaves the rest of a notice in sight" {
  var editor = Editor()
  _ = editor.press("c{greatsword}\raPotion\rr{clear}{greatsword} +1\rsx")
  expect editor.bottom_line("\tl").ends_with("Kings +1 isn't in this chest.")

  _ = editor.press("\t")
  for power in 0..20 { _ = editor.press("nw{1 << power}\r") }
  expect editor.bottom_line("{up.repeat(20)}t10\r")
    == "Legendary Greats…f Northern Kings would be too big a draw to work out exactly."
}

test "a warning leaves chances that don't fit to the refusal" {
  var editor = slight_change("Potion", 2, 80)
  expect editor.footer_lines("")[1] == "Locked: Potion's chance would change"
  expect editor.page_lines("\r")
    .join(" ")
    .contains(
      "Before: 50.00000000000000002500000000000000% After: 50.00000000000000004999999995000000%"
    )
}

test "a chest can't be given another chest's name" {
  var editor = Editor()
  keys = each("cgoblin CHEST\r", "{down.repeat(13)}r{clear}Goblin chest\r")
  expect editor.press(keys).contains("Another chest already has that name.")
  expect editor.app.prompt is not none
  expect editor.press("{escape}u").contains("nothing to undo")
  expect editor.chest_names() == ["Goblin chest", "Dragon hoard"]
}

// Names with one meaning are the same but for case, or for how an accent was typed.
table Spelling | text: Str      | meaning: Int {
  crate        | "Crate"        | 0
  loud_crate   | "CRATE"        | 0
  coffer       | "Écrin"        | 1
  quiet_coffer | "e\u{301}crin" | 1
  bag          | "Bag"          | 2
}

type Naming = add(Spelling) | rename(chest: u8, Spelling) | delete(chest: u8)

test "a chest's name is refused just when it's another chest's, and not already its own" (
  steps: [Naming; 8],
) {
  var editor = Editor.of("1 Crate all\n  1 Bag one\n1 CRATE all")
  var model: List<Spelling> = [:crate, :loud_crate]
  for step in steps {
    var is_refused = false
    match step {
      :add(name) => {
        _ = editor.press("c{name.text}\r")
        is_refused = model.any(other => other.meaning == name.meaning)
        if not is_refused { model.push(name) }
      }
      :rename(chest, name) => {
        at = chest % model.size
        _ = editor.go_to_line(editor.chest_lines()[at])
        _ = editor.press("r{clear}{name.text}\r")
        is_refused =
          model[at].meaning != name.meaning and model.any(other => other.meaning == name.meaning)
        if not is_refused { model[at] = name }
      }
      :delete(chest) => {
        at = chest % model.size
        _ = editor.go_to_line(editor.chest_lines()[at])
        _ = editor.press("x")
        if model.size > 1 { _ = model.remove(at) }
      }
    }

    expect (editor.app.prompt is not none) == is_refused
    _ = editor.press(escape)
    expect editor.chest_names() == model.map(name => "{name.text}")
  }
}

test "a chest may change its case, and take a group's name or a deleted chest's" {
  var editor = Editor()
  _ = editor.press("{down.repeat(13)}r{clear}DRAGON HOARD\rcGear\r")
  expect editor.chest_names() == ["Goblin chest", "DRAGON HOARD", "Gear"]
  _ = editor.press("{home}xcGoblin chest\r")
  expect editor.chest_names() == ["DRAGON HOARD", "Gear", "Goblin chest"]

  // Groups inside a chest may have any name.
  expect editor.outline_lines("gGear\rgBag\rr{clear}Gear\r").count(line => line.contains("Gear"))
    == 3
}

type Linkers = Int where 1 <= it <= 12

test "the refusal to delete a chest names all that link to it, or else counts them" (
  count: Linkers,
  length: NameLength,
  columns: Columns,
) {
  name = name_of_length(length, false)
  names = List.filled_by(count, at => "Crate{Char(u8(65 + at))}")
  text = names.map(linking => "\n1 {linking} all\n  1 >{name}\n  1 >{name}").join("")
  var editor = Editor.of("1 {name} all{text}", size: (columns, 30))
  line = editor.bottom_line("x").trim_suffix(".")
  expect editor.app.design == editor.app.saved
  if "Can't delete: linked from {names.join(", ")}".size <= columns - 2 {
    expect line.ends_with(" from {names.join(", ")}")
  } else {
    expect line.ends_with(" from {count.with_noun("chest", "chests")}")
  }
}

test "a link goes where an item would, and is weighted, moved, deleted and undone like one" {
  var editor = Editor(tall)
  before = editor.press(down.repeat(2))
  expect editor.outline_lines("i DRAGON hoard\r")[2..4] == ["▾ Gear pick one 1", "→ Dragon hoard 1"]
  expect editor.press("").contains("Dragon egg 0% 0.18% 1/550")
  expect editor.footer_lines("w10\r")[..2] == [
    "This link rolls Dragon hoard afresh. Press → to select that chest.",
    "Its chance of being chosen for a chest is 1/2 (50.00%).",
  ]

  expect editor.press("m{right}").contains("Moving → Dragon hoard into Weapons.")
  expect editor.press("\r").contains("Dragon egg 0% 0.30% 3/1000")
  expect not editor.press("x").contains("Dragon egg 0%")
  expect editor.press("uuuu") == before
}

test "on a link, → selects its chest, and r and t say to do that first" {
  var editor = Editor(tall)
  _ = editor.press("iDragon hoard\r")
  expect editor.bottom_line(each("r", "t")) == "Select the link's chest first, with →."
  expect editor.app.prompt is none
  expect editor.outline_lines("{right}r{clear}Lair\r")[1] == "→ Lair 1"
  expect editor.selected_name() == "Lair"
}

test "a name that two chests have can't be linked to until one is renamed" {
  var editor = Editor.of("1 Crate all\n1 Crate all\n1 Shed all", size: tall)
  expect editor.press("{end}iCrate\r").contains("More than one chest has that name.")
  expect editor.app.prompt is not none and editor.app.design == editor.app.saved
  _ = editor.press(escape)
  _ = editor.press("{home}r{clear}Barrel\r{end}iCrate\r")
  expect editor.app.selected().content == :link(EntryId(1))
}

test "a link that would alter a lock is refused" {
  var editor = Editor(tall)
  expect editor.page_lines("{down.repeat(8)}l{home}iDragon hoard\r").has("After: 28/125 (22.40%)")
  expect editor.app.design.survey == editor.app.saved.survey
}

test "e makes a group a chest with the same odds, and one u brings it back" {
  var editor = Editor(tall)
  _ = editor.press("{down.repeat(8)}l")
  before = editor.go_to("Goblin chest", "Weapons")
  screen = editor.press("e")
  expect editor.outline_lines("")[4..7] == ["Potion 3", "→ Weapons 3", "▾ Supplies draw 2 1"]
  expect editor.selected_name() == "→ Weapons"
  expect screen.contains("(64321/1400)") and screen.contains("🔒 Flame sword 3.00% 3/100 76")

  chest = editor.press(right)
  expect editor.outline_lines("").filter(line => not line.is_empty()).last_items(4)
    == ["▾ Weapons pick one", "Rusty dagger 6", "Iron sword 3", "Flame sword 1"]
  expect editor.selected_name() == "Weapons" and chest.contains("(384/5)")
  expect chest.contains("Flame sword 0% 10.00% 1/10 22") and not chest.contains("🔒")
  expect editor.press("u") == before and editor.chest_names().size == 2
}

test "e is refused if a chest has the group's name" {
  var editor = Editor(tall)
  _ = editor.press("cWEAPONS\r")
  before = copy editor.app.design
  _ = editor.go_to("Goblin chest", "Weapons")
  expect editor.press("e").contains("Another chest already has that name.")
  expect editor.app.design == before
}

test "e says what to select on a chest, an item, a Nothing or a link" {
  var editor = Editor.of("1 A all\n  1 Axe\n  1 -\n  1 >B\n1 B all", size: tall)
  expect editor.bottom_line("{down.repeat(each(0..4))}e") == "Select a group inside a chest first."
  expect editor.app.design == editor.app.saved
}

test "two links to one chest are separate children in a draw" {
  var editor = shared_editor()
  screen = editor.press("cRack\rt2\riWeapons\riWeapons\rn")
  expect screen.contains("Flame sword 0% 13.00% 13/100") and screen.contains("(512/5)")
}

test "no link or move can make a loop" {
  var editor = shared_editor()
  _ = editor.press("cBoss\riGoblin chest\r")
  before = copy editor.app.design
  _ = editor.go_to("Weapons")
  for (name, reason) in [
    ("Weapons", "a loop"),
    ("Goblin chest", "a loop"),
    ("Boss", "a loop"),
    ("Gear", "No chest has that name."),
  ] {
    expect editor.press("i{name}\r").contains(reason) and editor.app.prompt is not none
    _ = editor.press(escape)
  }

  _ = editor.go_to("Goblin chest", "Gear")
  _ = editor.press("m")
  var visited = List<Text>()
  for _ in 0..40 {
    _ = editor.press(down)
    visited.push_unique(editor.app.tables().chest_name(editor.app.chest()))
  }

  expect visited == ["Goblin chest", "Dragon hoard", "Boss"]
  expect editor.press("").contains("Moving Gear into Boss.")
  _ = editor.press(escape)
  expect editor.app.design == before
}

test "a chest's odds include what its links give, and count each line once" {
  var editor = shared_editor()
  screen = editor.go_to("Dragon hoard", "Flame sword")
  expect screen.contains("(296453/210)") and screen.contains("Iron sword 0% 30.00% 3/10")
  expect screen.contains("28.00% 7/25 8") and screen.contains("is listed in 2 places")

  _ = editor.go_to("Dragon hoard", "→ Weapons")
  _ = editor.press("iWeapons\r")
  twice = editor.go_to("Dragon hoard", "Flame sword")
  expect twice.contains("(312581/210)") and twice.contains("35.20% 44/125 6")
  expect twice.contains("is listed in 2 places")

  // The Chosen column is relative to the line's own chest.
  editor.session.resize((120, 40))
  expect editor.outline_lines("").has("Flame sword 1 10.00%")
}

test "Enter and x on a chest name those that link directly to it" {
  var editor = shared_editor()
  _ = editor.press("cBoss\riGoblin chest\r")
  _ = editor.go_to("Weapons")
  expect editor.page_lines("\r") == [
    "Weapons picks one child by weight.",
    "Its average value is 384/5 (76.80) gold.",
    "It's linked from Goblin chest, Dragon hoard.",
  ]
  expect editor.bottom_line("\rx")
    == "Weapons can't be deleted. It's linked from Goblin chest, Dragon hoard."

  for chest in ["Goblin chest", "Dragon hoard"] {
    _ = editor.go_to(chest, "→ Weapons")
    _ = editor.press("x")
  }

  _ = editor.go_to("Weapons")
  expect editor.page_lines("\r").size == 2
  _ = editor.press("\rx")
  expect editor.chest_names() == ["Goblin chest", "Dragon hoard", "Boss"]
}

// Locks or unlocks the Flame sword in this chest, from the odds.
fn Editor.toggle_flame_sword(edit self, chest: Str) {
  _ = @go_to(chest)
  _ = @press("\t{home}")
  while not @press("").contains("Flame sword, worth") { _ = @press(down) }
  _ = @press("l\t")
}

test "a lock stops an edit to a chest that it reaches, and a move's warning names its chest" {
  var editor = shared_editor()
  for chest in ["Goblin chest", "Dragon hoard"] { editor.toggle_flame_sword(chest) }
  locked = copy editor.app.design
  _ = editor.go_to("Weapons", "Rusty dagger")
  expect editor.page_lines("+")[2..9] == [
    "Flame sword in Goblin chest",
    "Before: 3/100 (3.00%)",
    "After: 3/110 (2.73%)",
    "",
    "Flame sword in Dragon hoard",
    "Before: 7/25 (28.00%)",
    "After: 3/11 (27.27%)",
  ]
  _ = editor.press("\r")
  expect editor.app.design == locked

  editor.toggle_flame_sword("Dragon hoard")
  _ = editor.go_to("Dragon hoard", "Gold bars")
  expect editor.footer_lines("m{end}")[..2] == [
    "Moving Gold bars into Weapons.",
    "Locked: Flame sword in Goblin chest 3/100 (3.00%) → 3/110 (2.73%)",
  ]
  for (columns, warning) in [
    (52, "Locked: Flame sword in Goblin chest 3.00% → 2.73%"),
    (46, "Locked: Flam…word in Gobl…hest 3.00% → 2.73%"),
    (36, "Locked: Flame sword 3.00% → 2.73%"),
  ] {
    editor.session.resize((columns, 30))
    expect editor.footer_lines("")[1] == warning
  }

  editor.session.resize((80, 30))
  expect editor.page_lines("\r").has("This move would alter a locked chance.")
  expect editor.app.design.survey == locked.survey
}

test "a move's warning doesn't name the chest that the entry came from, which is on show" {
  var editor = shared_editor()
  editor.toggle_flame_sword("Dragon hoard")
  _ = editor.go_to("Dragon hoard", "Gold bars")
  expect editor.footer_lines("m{end}")[1] == "Locked: Flame sword 7/25 (28.00%) → 3/11 (27.27%)"
}

test "a warning has both chances whole, and its chest too at 80 columns, whatever the names" (
  lengths: [NameLength; 2],
  is_wide: Bool,
  columns: Columns,
) {
  (chest, item) =
    ("{name_of_length(lengths[0], is_wide)}Q", "{name_of_length(lengths[1], is_wide)}Z")
  text = "1 {chest} all\n  1 >B\n1 B one\n  1 {item}\n1 C all\n  1 -"
  var editor =
    Editor.open(design_of(outline(text)).with_lock_toggled(EntryId(0), ItemId(0)), (columns, 40))
  warning = text_after(editor.description("{end}m{up}"), "Locked: ")
  expect warning.contains("Z") and (warning.contains("Q") or columns < 80)
  if warning.contains("would change") {
    expect columns < 40 and not warning.contains("%")
  } else {
    expect warning.ends_with(" 100% → 50.00%") or warning.ends_with(" 100% → 1/2 (50.00%)")
  }
}

test "a carried link's name keeps what sets its chest apart" {
  names = ["Q", "Z"].map(mark => "{"x".repeat(40)}{mark}{"x".repeat(40)}")
  var editor =
    Editor.of("1 A all\n  1 >{names[0]}\n1 {names[0]} all\n1 {names[1]} all", size: (50, 30))
  line = editor.footer_lines("{down}m")[0]
  expect line.starts_with("Moving → x") and line.contains("Q") and line.ends_with("x into A.")
}

test "o replaces a link with a copy, which later edits to the chest don't reach" {
  var editor = shared_editor()
  before = editor.press("")
  expect editor.press("o").contains("(296453/210)") and editor.selected_name() == "Weapons"
  expect editor.outline_lines("")[10..16] == [
    "▾ Dragon hoard give all",
    "▾ Weapons pick one 1",
    "Rusty dagger 6",
    "Iron sword 3",
    "Flame sword 1",
    "Gold bars 1",
  ]
  expect editor.press("u") == before

  _ = editor.press("U")
  _ = editor.go_to("Weapons", "Flame sword")
  _ = editor.press("w3\r")
  expect editor.go_to("Goblin chest").contains("Flame sword 3.00% 7.50% 3/40")
  expect editor.go_to("Dragon hoard").contains("Flame sword 20.00% 28.00% 7/25")

  _ = editor.go_to("Weapons")
  _ = editor.press("r{clear}Arms\r")
  lines = editor.outline_lines(home)
  expect lines[5] == "→ Arms 3" and lines[11] == "▾ Weapons pick one 1"
}

test "a copy has the link's weight and its chest's links, but no locks, and its edits stay in it" {
  var editor =
    Editor.of("1 A one\n  7 >B\n  1 -\n1 B one\n  2 >C\n  3 Axe\n1 C all\n  1 Ring", size: tall)
  _ = editor.go_to("B", "Axe")
  _ = editor.press("l")
  locks = copy editor.app.design.locks
  expect editor.outline_lines("{home}{down}o{down}+")[..8] == [
    "▾ A pick one", "▾ B pick one 7", "→ C 3", "Axe 3", "Nothing 1", "▾ B pick one", "→ C 2",
    "Axe 3",
  ]
  expect editor.app.design.locks == locks
}

test "o says what to select on a chest, a group, an item or a Nothing" {
  var editor = Editor()
  expect editor.bottom_line("{down.repeat(each(0..4))}o") == "Select a link first."
  expect editor.app.design == editor.app.saved
}

test "% is a character in a prompt, and does nothing behind a page or a question" {
  var editor = Editor(tall)
  screen = editor.press("%a50% off coupon\r5\r")
  expect editor.selected_name() == "50% off coupon"
  expect screen.contains("50% off coupon never 1 in 1 ")
  expect editor.press("{each("?", "d", "q")}%{escape}") == screen
}

test "% leaves the outline, its Chosen column and the lines under it alone" {
  var editor = Editor((120, 30))
  keys = each("", down.repeat(5), "{down.repeat(8)}+", "{down.repeat(7)}m{left}")
  before = (editor.outline_lines(keys), editor.footer_lines(""))
  expect (editor.outline_lines("%"), editor.footer_lines("")) == before
}
