// The screen as a whole: its keys, its pages and undo. Each pane's tests are under its own name.
import ./editor { Editor, tall }
import ./fixtures { Columns, NameLength, name_of_length, shared_editor }
import ./keyboard { clear, down, end, escape, home, left, page_down, right, up }
import ./sample { sample_design }
import ./survey { Survey }
import ./tables { EntryId }

test "a screen of any size can be drawn" (columns: u8, rows: u8) {
  var editor = Editor((columns, rows % 50))
  _ = editor.press(down)
}

test "the odds follow an entry as it's carried, and change for good when it's dropped" {
  var editor = Editor()
  preview = editor.press("{down.repeat(7)}m{left}")
  expect preview.contains("Moving Iron sword into Gear.")
  expect preview.contains("Iron sword 9.00% 23.08% 3/13 9")
  expect preview.contains("Flame sword 3.00% 3.30% 3/91 69")
  expect editor.app.design == editor.app.saved

  expect editor.press("\r").contains("Iron sword 9.00% 23.08% 3/13 9")
  expect editor.app.move is none and editor.selected_name() == "Iron sword"
}

test "Esc puts a carried entry back" {
  var editor = Editor()
  before = editor.press(down.repeat(7))
  expect editor.press("m{up}{up}{up}{escape}") == before
}

test "an entry can be carried past a locked group" {
  var editor = Editor()
  _ = editor.press("{down.repeat(8)}l{up.repeat(7)}m{right}{right}{right}")
  expect editor.press("").contains("Moving Copper coins into Supplies.")
  _ = editor.press("\r")
  expect editor.app.move is none
}

test "a chest can't be carried, and a group can't be locked" {
  var editor = Editor()
  expect editor.press("m").contains("A chest can't be moved")
  expect editor.press("l").contains("Select an item first.")
}

test "a chest is built from nothing" {
  var editor = Editor()
  _ = editor.press("cCrate\rgJunk\rt2\raBone\r3\rn+")

  // A name that's known needs no value.
  screen = editor.press("a potion \rw3\r")
  expect screen.contains("Junk draw 2") and screen.contains("Nothing 2")
  expect screen.contains("Bone 0% 41.67% 5/12 5") and screen.contains("Potion 0% 85.00% 17/20 2")
  expect screen.contains("18.25 gold (73/4)")
}

test "a bad answer is explained, and changes nothing" {
  var editor = Editor()
  (keys, problem): (Text, Text) = each(
    ("w0\r", "from 1 to 1000000000"),
    ("w1000000001\r", "from 1 to 1000000000"),
    ("v-1\r", "whole number from 0"),
    ("v99999999999999999999\r", "whole number from 0"),
    ("a  \r", "Type a name"),
    ("r{clear}TORCH\r", "Another item already has that name."),
    ("-", "A weight is from 1"),
    ("t", "Select a group first."),
    ("{up}t0\r", "Type one, all, or how many"),
    ("{up}w", "A chest has no weight."),
  )
  expect editor.press("{down}{keys}").contains(problem)
  _ = editor.press(escape)
  expect editor.app.design == editor.app.saved and editor.app.prompt is none
}

test "an item's name and value change everywhere, from either pane" {
  var editor = Editor((120, 30))
  _ = editor.press("\t{down}v1000\rr{clear}Sunblade\r")
  expect editor.press("").contains("Sunblade, worth 1,000 gold")
  expect editor.press("\t{end}").contains("Sunblade 20.00% 1/5 11 1,000")
}

test "a draw that's too intricate is refused" {
  var editor = Editor()
  _ = editor.press("cCrate\r")
  for power in 0..20 { _ = editor.press("nw{1 << power}\r") }
  before = copy editor.app.design
  expect editor.press("{up.repeat(20)}t10\r").contains("Crate would be too big a draw")
  expect editor.app.design == before
}

test "the keys are listed" {
  var editor = Editor()
  expect editor.press("?").contains("t pick one, give all or draw some")
  page = editor.page_lines("")
  expect page.has("i link to a chest → on a link, select its chest")
  expect page.has("e make a group a chest o replace a link with a copy")
  expect page.has(`% show chances as percentages or as "1 in N"`)
  expect page.has("q quit") and page[page.size - 1].starts_with(`"9 in 10" is`)
}

test "edits, moves and locks are undone and redone, one at a time" {
  var editor = Editor()
  var screens: List<Text> = [editor.press(down.repeat(7))]
  for keys in ["l", "l", "m{left}\r", "+", "x"] {
    _ = editor.press(keys)
    screens.push(editor.press("#"))  // A key that does nothing clears the notice.
  }

  for screen in screens[..5].reversed() { expect editor.press("u") == screen }
  expect editor.press("u").contains("nothing to undo")
  for screen in screens[1..] { expect editor.press("U") == screen }
  expect editor.press("u+U").contains("nothing to redo")
}

test "the changes so far can be read, and leave out what was undone" {
  var editor = Editor()
  expect editor.press("{down}+ud").contains("Nothing has changed.")
  expect editor.press("m{right}\rd")
    .contains("Moved Copper coins from Goblin chest to Goblin chest > Gear")
}

test "trading one lock for another is an unsaved change" {
  var editor = Editor()
  expect not editor.press("{down.repeat(8)}ls").contains("(unsaved)")
  expect editor.press("l{up}l").contains("Tables (unsaved)")
  expect editor.press("q").contains("Save your changes before quitting?")
}

test "a page that's too long for the screen scrolls" {
  var editor = Editor((80, 12))
  top = editor.press("xd")
  expect top.contains("Page Down scrolls") and not top.contains("Potion: 16/25")
  expect editor.press(page_down.repeat(9)).contains("Rope: 27/40 (67.50%) → 0%")
}

// The keys of a whole action, so that generated runs get somewhere.
table Action  | keys: Str {
  up          | up
  down        | down
  far_down    | down.repeat(4)
  left        | left
  right       | right
  end         | end
  home        | home
  tab         | "\t"
  enter       | "\r"
  escape      | escape
  pick_up     | "m"
  move_on     | "m{right}\r"
  move_back   | "m{left}\r"
  lock        | "l"
  add_known   | "aPotion\r"
  add_new     | "aBone\r7\r"
  add_group   | "gBag\r"
  add_chest   | "cBox\r"
  add_nothing | "n"
  link_hoard  | "iDragon hoard\r"
  link_gear   | "iGear\r"
  make_chest  | "e"
  copy_chest  | "o"
  delete      | "x"
  heavier     | "+"
  draw        | "t2\r"
  give_all    | "tall\r"
  value       | "v9\r"
  rename      | "r{clear}Bone\r"
  undo        | "u"
  redo        | "U"
  switch_form | "%"
}

test "whatever is pressed, locks hold, any change is reported, and undo leads back to the start" (
  actions: [Action; 25],
) {
  set_time_limit(120s)
  var editor = Editor()
  _ = editor.press("{down.repeat(4)}l")
  for action in actions {
    _ = editor.press(action.keys)
    expect editor.app.changes().is_empty() != editor.app.has_changes()
    fresh = Survey(editor.app.design.survey.tables)
    expect editor.app.design.locks.all(lock => fresh.chance(lock.chest, lock.item) == lock.chance)
    expect Set.of(fresh.tables.entries.map(entry => entry.id)).size == fresh.tables.entries.size
  }

  for _ in 0..2 { _ = editor.press(escape) }
  _ = editor.press("u".repeat(30))
  expect editor.app.design.is_same_as(editor.app.saved.value)
}

// An editor in which working out any odds takes too long.
fn hurried_editor() -> Editor {
  Editor { app: App.new(sample_design(), time_limit: 0s), session: ui.Session.new((80, 24)) }
}

test "an edit whose odds take too long is refused, and changes nothing" {
  var editor = hurried_editor()
  keys = each("+", "x", "n", "w9\r", "v9\r", "aBone\r7\r", "{up}t2\r")
  expect editor.press("{down}{keys}").contains("would take too long")
  expect editor.app.design == editor.app.saved and editor.app.prompt is none
  expect editor.press("u").contains("nothing to undo")
}

test "a carried entry waits for one slow group at each key, and for none twice" {
  var editor = hurried_editor()
  _ = editor.press("{down}m")

  // The sample has six groups besides the entry's own chest.
  for _ in 0..6 { expect editor.press(right).contains("would take too long") }
  screen = editor.press(right)
  expect not screen.contains("would take too long") and screen.contains("into Goblin chest.")
  _ = editor.press("\r")
  expect editor.app.move is none and editor.app.design == editor.app.saved
}

test "a chest can't be given another chest's name" {
  var editor = Editor()
  keys = each("cgoblin CHEST\r", "{down.repeat(13)}r{clear}Goblin chest\r")
  expect editor.press(keys).contains("Another chest already has that name.")
  expect editor.app.prompt is not none
  expect editor.press("{escape}u").contains("nothing to undo")
  expect editor.chest_names() == ["Goblin chest", "Dragon hoard"]
}

// Names with one meaning are the same but for case, or for how an accent was typed.
table Spelling | text: Str      | meaning: Int {
  crate        | "Crate"        | 0
  loud_crate   | "CRATE"        | 0
  coffer       | "Écrin"        | 1
  quiet_coffer | "e\u{301}crin" | 1
  bag          | "Bag"          | 2
}

type Naming = add(Spelling) | rename(chest: u8, Spelling) | delete(chest: u8)

test "a chest's name is refused just when it's another chest's, and not already its own" (
  steps: [Naming; 8],
) {
  var editor = Editor.of("1 Crate all\n  1 Bag one\n1 CRATE all")
  var model: List<Spelling> = [:crate, :loud_crate]
  for step in steps {
    var is_refused = false
    match step {
      :add(name) => {
        _ = editor.press("c{name.text}\r")
        is_refused = model.any(other => other.meaning == name.meaning)
        if not is_refused { model.push(name) }
      }
      :rename(chest, name) => {
        at = chest % model.size
        _ = editor.go_to_line(editor.chest_lines()[at])
        _ = editor.press("r{clear}{name.text}\r")
        is_refused =
          model[at].meaning != name.meaning and model.any(other => other.meaning == name.meaning)
        if not is_refused { model[at] = name }
      }
      :delete(chest) => {
        at = chest % model.size
        _ = editor.go_to_line(editor.chest_lines()[at])
        _ = editor.press("x")
        if model.size > 1 { _ = model.remove(at) }
      }
    }

    expect (editor.app.prompt is not none) == is_refused
    _ = editor.press(escape)
    expect editor.chest_names() == model.map(name => "{name.text}")
  }
}

test "a chest may change its case, and take a group's name or a deleted chest's" {
  var editor = Editor()
  _ = editor.press("{down.repeat(13)}r{clear}DRAGON HOARD\rcGear\r")
  expect editor.chest_names() == ["Goblin chest", "DRAGON HOARD", "Gear"]
  _ = editor.press("{home}xcGoblin chest\r")
  expect editor.chest_names() == ["DRAGON HOARD", "Gear", "Goblin chest"]

  // Groups inside a chest may have any name.
  expect editor.outline_lines("gGear\rgBag\rr{clear}Gear\r").count(line => line.contains("Gear"))
    == 3
}

type Linkers = Int where 1 <= it <= 12

test "the refusal to delete a chest names all that link to it, or else counts them" (
  count: Linkers,
  length: NameLength,
  columns: Columns,
) {
  name = name_of_length(length, false)
  names = List.filled_by(count, at => "Crate{Char(u8(65 + at))}")
  text = names.map(linking => "\n1 {linking} all\n  1 >{name}\n  1 >{name}").join("")
  var editor = Editor.of("1 {name} all{text}", size: (columns, 30))
  line = editor.bottom_line("x").trim_suffix(".")
  expect editor.app.design == editor.app.saved
  if "Can't delete: linked from {names.join(", ")}".size <= columns - 2 {
    expect line.ends_with(" from {names.join(", ")}")
  } else {
    expect line.ends_with(" from {count.with_noun("chest", "chests")}")
  }
}

test "a link goes where an item would, and is weighted, moved, deleted and undone like one" {
  var editor = Editor(tall)
  before = editor.press(down.repeat(2))
  expect editor.outline_lines("i DRAGON hoard\r")[2..4] == ["▾ Gear pick one 1", "→ Dragon hoard 1"]
  expect editor.press("").contains("Dragon egg 0% 0.18% 1/550")
  expect editor.footer_lines("w10\r")[..2] == [
    "This link rolls Dragon hoard afresh. Press → to select that chest.",
    "Its chance of being chosen for a chest is 1/2 (50.00%).",
  ]

  expect editor.press("m{right}").contains("Moving → Dragon hoard into Weapons.")
  expect editor.press("\r").contains("Dragon egg 0% 0.30% 3/1000")
  expect not editor.press("x").contains("Dragon egg 0%")
  expect editor.press("uuuu") == before
}

test "on a link, → selects its chest, and r and t say to do that first" {
  var editor = Editor(tall)
  _ = editor.press("iDragon hoard\r")
  expect editor.bottom_line(each("r", "t")) == "Select the link's chest first, with →."
  expect editor.app.prompt is none
  expect editor.outline_lines("{right}r{clear}Lair\r")[1] == "→ Lair 1"
  expect editor.selected_name() == "Lair"
}

test "a name that two chests have can't be linked to until one is renamed" {
  var editor = Editor.of("1 Crate all\n1 Crate all\n1 Shed all", size: tall)
  expect editor.press("{end}iCrate\r").contains("More than one chest has that name.")
  expect editor.app.prompt is not none and editor.app.design == editor.app.saved
  _ = editor.press(escape)
  _ = editor.press("{home}r{clear}Barrel\r{end}iCrate\r")
  expect editor.app.selected().content == :link(EntryId(1))
}

test "e makes a group a chest with the same odds, and one u brings it back" {
  var editor = Editor(tall)
  _ = editor.press("{down.repeat(8)}l")
  before = editor.go_to("Goblin chest", "Weapons")
  screen = editor.press("e")
  expect editor.outline_lines("")[4..7] == ["Potion 3", "→ Weapons 3", "▾ Supplies draw 2 1"]
  expect editor.selected_name() == "→ Weapons"
  expect screen.contains("(64321/1400)") and screen.contains("🔒 Flame sword 3.00% 3/100 76")

  chest = editor.press(right)
  expect editor.outline_lines("").filter(line => not line.is_empty()).last_items(4)
    == ["▾ Weapons pick one", "Rusty dagger 6", "Iron sword 3", "Flame sword 1"]
  expect editor.selected_name() == "Weapons" and chest.contains("(384/5)")
  expect chest.contains("Flame sword 0% 10.00% 1/10 22") and not chest.contains("🔒")
  expect editor.press("u") == before and editor.chest_names().size == 2
}

test "e is refused if a chest has the group's name" {
  var editor = Editor(tall)
  _ = editor.press("cWEAPONS\r")
  before = copy editor.app.design
  _ = editor.go_to("Goblin chest", "Weapons")
  expect editor.press("e").contains("Another chest already has that name.")
  expect editor.app.design == before
}

test "e says what to select on a chest, an item, a Nothing or a link" {
  var editor = Editor.of("1 A all\n  1 Axe\n  1 -\n  1 >B\n1 B all", size: tall)
  expect editor.bottom_line("{down.repeat(each(0..4))}e") == "Select a group inside a chest first."
  expect editor.app.design == editor.app.saved
}

test "two links to one chest are separate children in a draw" {
  var editor = shared_editor()
  screen = editor.press("cRack\rt2\riWeapons\riWeapons\rn")
  expect screen.contains("Flame sword 0% 13.00% 13/100") and screen.contains("(512/5)")
}

test "no link or move can make a loop" {
  var editor = shared_editor()
  _ = editor.press("cBoss\riGoblin chest\r")
  before = copy editor.app.design
  _ = editor.go_to("Weapons")
  for (name, reason) in [
    ("Weapons", "a loop"),
    ("Goblin chest", "a loop"),
    ("Boss", "a loop"),
    ("Gear", "No chest has that name."),
  ] {
    expect editor.press("i{name}\r").contains(reason) and editor.app.prompt is not none
    _ = editor.press(escape)
  }

  _ = editor.go_to("Goblin chest", "Gear")
  _ = editor.press("m")
  var visited = List<Text>()
  for _ in 0..40 {
    _ = editor.press(down)
    visited.push_unique(editor.app.tables().chest_name(editor.app.chest()))
  }

  expect visited == ["Goblin chest", "Dragon hoard", "Boss"]
  expect editor.press("").contains("Moving Gear into Boss.")
  _ = editor.press(escape)
  expect editor.app.design == before
}

test "a chest's odds include what its links give, and count each line once" {
  var editor = shared_editor()
  screen = editor.go_to("Dragon hoard", "Flame sword")
  expect screen.contains("(296453/210)") and screen.contains("Iron sword 0% 30.00% 3/10")
  expect screen.contains("28.00% 7/25 8") and screen.contains("is listed in 2 places")

  _ = editor.go_to("Dragon hoard", "→ Weapons")
  _ = editor.press("iWeapons\r")
  twice = editor.go_to("Dragon hoard", "Flame sword")
  expect twice.contains("(312581/210)") and twice.contains("35.20% 44/125 6")
  expect twice.contains("is listed in 2 places")

  // The Chosen column is relative to the line's own chest.
  editor.session.resize((120, 40))
  expect editor.outline_lines("").has("Flame sword 1 10.00%")
}

test "Enter and x on a chest name those that link directly to it" {
  var editor = shared_editor()
  _ = editor.press("cBoss\riGoblin chest\r")
  _ = editor.go_to("Weapons")
  expect editor.page_lines("\r") == [
    "Weapons picks one child by weight.",
    "Its average value is 384/5 (76.80) gold.",
    "It's linked from Goblin chest, Dragon hoard.",
  ]
  expect editor.bottom_line("\rx")
    == "Weapons can't be deleted. It's linked from Goblin chest, Dragon hoard."

  for chest in ["Goblin chest", "Dragon hoard"] {
    _ = editor.go_to(chest, "→ Weapons")
    _ = editor.press("x")
  }

  _ = editor.go_to("Weapons")
  expect editor.page_lines("\r").size == 2
  _ = editor.press("\rx")
  expect editor.chest_names() == ["Goblin chest", "Dragon hoard", "Boss"]
}

// Locks or unlocks the Flame sword in this chest, from the odds.
fn Editor.toggle_flame_sword(edit self, chest: Str) {
  _ = @go_to(chest)
  _ = @press("\t{home}")
  while not @press("").contains("Flame sword, worth") { _ = @press(down) }
  _ = @press("l\t")
}

test "a lock stops an edit to a chest that it reaches, and a move's warning names its chest" {
  var editor = shared_editor()
  for chest in ["Goblin chest", "Dragon hoard"] { editor.toggle_flame_sword(chest) }
  locked = copy editor.app.design
  _ = editor.go_to("Weapons", "Rusty dagger")
  expect editor.page_lines("+")[2..9] == [
    "Flame sword in Goblin chest",
    "Before: 3/100 (3.00%)",
    "After: 3/110 (2.73%)",
    "",
    "Flame sword in Dragon hoard",
    "Before: 7/25 (28.00%)",
    "After: 3/11 (27.27%)",
  ]
  _ = editor.press("\r")
  expect editor.app.design == locked

  editor.toggle_flame_sword("Dragon hoard")
  _ = editor.go_to("Dragon hoard", "Gold bars")
  expect editor.footer_lines("m{end}")[..2] == [
    "Moving Gold bars into Weapons.",
    "Locked: Flame sword in Goblin chest 3/100 (3.00%) → 3/110 (2.73%)",
  ]
  for (columns, warning) in [
    (52, "Locked: Flame sword in Goblin chest 3.00% → 2.73%"),
    (46, "Locked: Flam…word in Gobl…hest 3.00% → 2.73%"),
    (36, "Locked: Flame sword 3.00% → 2.73%"),
  ] {
    editor.session.resize((columns, 30))
    expect editor.footer_lines("")[1] == warning
  }

  editor.session.resize((80, 30))
  expect editor.page_lines("\r").has("This move would alter a locked chance.")
  expect editor.app.design.survey == locked.survey
}

test "a move's warning doesn't name the chest that the entry came from, which is on show" {
  var editor = shared_editor()
  editor.toggle_flame_sword("Dragon hoard")
  _ = editor.go_to("Dragon hoard", "Gold bars")
  expect editor.footer_lines("m{end}")[1] == "Locked: Flame sword 7/25 (28.00%) → 3/11 (27.27%)"
}

test "o replaces a link with a copy, which later edits to the chest don't reach" {
  var editor = shared_editor()
  before = editor.press("")
  expect editor.press("o").contains("(296453/210)") and editor.selected_name() == "Weapons"
  expect editor.outline_lines("")[10..16] == [
    "▾ Dragon hoard give all",
    "▾ Weapons pick one 1",
    "Rusty dagger 6",
    "Iron sword 3",
    "Flame sword 1",
    "Gold bars 1",
  ]
  expect editor.press("u") == before

  _ = editor.press("U")
  _ = editor.go_to("Weapons", "Flame sword")
  _ = editor.press("w3\r")
  expect editor.go_to("Goblin chest").contains("Flame sword 3.00% 7.50% 3/40")
  expect editor.go_to("Dragon hoard").contains("Flame sword 20.00% 28.00% 7/25")

  _ = editor.go_to("Weapons")
  _ = editor.press("r{clear}Arms\r")
  lines = editor.outline_lines(home)
  expect lines[5] == "→ Arms 3" and lines[11] == "▾ Weapons pick one 1"
}

test "a copy has the link's weight and its chest's links, but no locks, and its edits stay in it" {
  var editor =
    Editor.of("1 A one\n  7 >B\n  1 -\n1 B one\n  2 >C\n  3 Axe\n1 C all\n  1 Ring", size: tall)
  _ = editor.go_to("B", "Axe")
  _ = editor.press("l")
  locks = copy editor.app.design.locks
  expect editor.outline_lines("{home}{down}o{down}+")[..8] == [
    "▾ A pick one", "▾ B pick one 7", "→ C 3", "Axe 3", "Nothing 1", "▾ B pick one", "→ C 2",
    "Axe 3",
  ]
  expect editor.app.design.locks == locks
}

test "o says what to select on a chest, a group, an item or a Nothing" {
  var editor = Editor()
  expect editor.bottom_line("{down.repeat(each(0..4))}o") == "Select a link first."
  expect editor.app.design == editor.app.saved
}

test "% is a character in a prompt, and does nothing behind a page or a question" {
  var editor = Editor(tall)
  screen = editor.press("%a50% off coupon\r5\r")
  expect editor.selected_name() == "50% off coupon"
  expect screen.contains("50% off coupon never 1 in 1 ")
  expect editor.press("{each("?", "d", "q")}%{escape}") == screen
}

test "% leaves the outline, its Chosen column and the lines under it alone" {
  var editor = Editor((120, 30))
  keys = each("", down.repeat(5), "{down.repeat(8)}+", "{down.repeat(7)}m{left}")
  before = (editor.outline_lines(keys), editor.footer_lines(""))
  expect (editor.outline_lines("%"), editor.footer_lines("")) == before
}
