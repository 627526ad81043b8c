// Making, following, copying and deleting links with the keys.
import ./editor { Editor, tall }
import ./fixtures { Columns, NameLength, name_of_length, shared_editor }
import ./keyboard { clear, down, end, escape, home, right }

test "a link goes where an item would, and is weighted, moved, deleted and undone like one" {
  var editor = Editor(tall)
  before = editor.press(down.repeat(2))
  expect editor.outline_lines("i DRAGON hoard\r")[2..4] == ["▾ Gear pick one 1", "→ Dragon hoard 1"]
  expect editor.press("").contains("Dragon egg 0% 0.18% 1/550")
  expect editor.footer_lines("w10\r")[..2] == [
    "This link rolls Dragon hoard afresh. Press → to select that chest.",
    "Its chance of being chosen for a chest is 1/2 (50.00%).",
  ]

  expect editor.press("m{right}").contains("Moving → Dragon hoard into Weapons.")
  expect editor.press("\r").contains("Dragon egg 0% 0.30% 3/1000")
  expect not editor.press("x").contains("Dragon egg 0%")
  expect editor.press("uuuu") == before
}

test "on a link, → selects its chest, and r and t say to do that first" {
  var editor = Editor(tall)
  _ = editor.press("iDragon hoard\r")
  expect editor.bottom_line(each("r", "t")) == "Select the link's chest first, with →."
  expect editor.app.prompt is none
  expect editor.outline_lines("{right}r{clear}Lair\r")[1] == "→ Lair 1"
  expect editor.selected_name() == "Lair"
}

test "a name that two chests have can't be linked to until one is renamed" {
  var editor = Editor.of("1 Crate all\n1 Crate all\n1 Shed all", size: tall)
  expect editor.press("{end}iCrate\r").contains("More than one chest has that name.")
  expect editor.app.prompt is not none and editor.app.design == editor.app.saved
  _ = editor.press(escape)
  _ = editor.press("{home}r{clear}Barrel\r{end}iCrate\r")
  expect editor.app.selected().content == :link(EntryId(1))
}

test "two links to one chest are separate children in a draw" {
  var editor = shared_editor()
  screen = editor.press("cRack\rt2\riWeapons\riWeapons\rn")
  expect screen.contains("Flame sword 0% 13.00% 13/100") and screen.contains("(512/5)")
}

test "no link or move can make a loop" {
  var editor = shared_editor()
  _ = editor.press("cBoss\riGoblin chest\r")
  before = copy editor.app.design
  _ = editor.go_to("Weapons")
  for (name, reason) in [
    ("Weapons", "a loop"),
    ("Goblin chest", "a loop"),
    ("Boss", "a loop"),
    ("Gear", "No chest has that name."),
  ] {
    expect editor.press("i{name}\r").contains(reason) and editor.app.prompt is not none
    _ = editor.press(escape)
  }

  _ = editor.go_to("Goblin chest", "Gear")
  _ = editor.press("m")
  var visited = List<Text>()
  for _ in 0..40 {
    _ = editor.press(down)
    visited.push_unique(editor.app.tables().chest_name(editor.app.chest()))
  }

  expect visited == ["Goblin chest", "Dragon hoard", "Boss"]
  expect editor.press("").contains("Moving Gear into Boss.")
  _ = editor.press(escape)
  expect editor.app.design == before
}

test "a chest's odds include what its links give, and count each line once" {
  var editor = shared_editor()
  screen = editor.go_to("Dragon hoard", "Flame sword")
  expect screen.contains("(296453/210)") and screen.contains("Iron sword 0% 30.00% 3/10")
  expect screen.contains("28.00% 7/25 8") and screen.contains("is listed in 2 places")

  _ = editor.go_to("Dragon hoard", "→ Weapons")
  _ = editor.press("iWeapons\r")
  twice = editor.go_to("Dragon hoard", "Flame sword")
  expect twice.contains("(312581/210)") and twice.contains("35.20% 44/125 6")
  expect twice.contains("is listed in 2 places")

  // The Chosen column is relative to the line's own chest.
  editor.session.resize((120, 40))
  expect editor.outline_lines("").has("Flame sword 1 10.00%")
}

test "e makes a group a chest with the same odds, and one u brings it back" {
  var editor = Editor(tall)
  _ = editor.press("{down.repeat(8)}l")
  before = editor.go_to("Goblin chest", "Weapons")
  screen = editor.press("e")
  expect editor.outline_lines("")[4..7] == ["Potion 3", "→ Weapons 3", "▾ Supplies draw 2 1"]
  expect editor.selected_name() == "→ Weapons"
  expect screen.contains("(64321/1400)") and screen.contains("🔒 Flame sword 3.00% 3/100 76")

  chest = editor.press(right)
  expect editor.outline_lines("").filter(line => not line.is_empty()).last_items(4)
    == ["▾ Weapons pick one", "Rusty dagger 6", "Iron sword 3", "Flame sword 1"]
  expect editor.selected_name() == "Weapons" and chest.contains("(384/5)")
  expect chest.contains("Flame sword 0% 10.00% 1/10 22") and not chest.contains("🔒")
  expect editor.press("u") == before and editor.chest_names().size == 2
}

test "e is refused if a chest has the group's name" {
  var editor = Editor(tall)
  _ = editor.press("cWEAPONS\r")
  before = copy editor.app.design
  _ = editor.go_to("Goblin chest", "Weapons")
  expect editor.press("e").contains("Another chest already has that name.")
  expect editor.app.design == before
}

test "e says what to select on a chest, an item, a Nothing or a link" {
  var editor = Editor.of("1 A all\n  1 Axe\n  1 -\n  1 >B\n1 B all", size: tall)
  expect editor.bottom_line("{down.repeat(each(0..4))}e") == "Select a group inside a chest first."
  expect editor.app.design == editor.app.saved
}

test "o replaces a link with a copy, which later edits to the chest don't reach" {
  var editor = shared_editor()
  before = editor.press("")
  expect editor.press("o").contains("(296453/210)") and editor.selected_name() == "Weapons"
  expect editor.outline_lines("")[10..16] == [
    "▾ Dragon hoard give all",
    "▾ Weapons pick one 1",
    "Rusty dagger 6",
    "Iron sword 3",
    "Flame sword 1",
    "Gold bars 1",
  ]
  expect editor.press("u") == before

  _ = editor.press("U")
  _ = editor.go_to("Weapons", "Flame sword")
  _ = editor.press("w3\r")
  expect editor.go_to("Goblin chest").contains("Flame sword 3.00% 7.50% 3/40")
  expect editor.go_to("Dragon hoard").contains("Flame sword 20.00% 28.00% 7/25")

  _ = editor.go_to("Weapons")
  _ = editor.press("r{clear}Arms\r")
  lines = editor.outline_lines(home)
  expect lines[5] == "→ Arms 3" and lines[11] == "▾ Weapons pick one 1"
}

test "a copy has the link's weight and its chest's links, but no locks, and its edits stay in it" {
  var editor =
    Editor.of("1 A one\n  7 >B\n  1 -\n1 B one\n  2 >C\n  3 Axe\n1 C all\n  1 Ring", size: tall)
  _ = editor.go_to("B", "Axe")
  _ = editor.press("l")
  locks = copy editor.app.design.locks
  expect editor.outline_lines("{home}{down}o{down}+")[..8] == [
    "▾ A pick one", "▾ B pick one 7", "→ C 3", "Axe 3", "Nothing 1", "▾ B pick one", "→ C 2",
    "Axe 3",
  ]
  expect editor.app.design.locks == locks
}

test "o says what to select on a chest, a group, an item or a Nothing" {
  var editor = Editor()
  expect editor.bottom_line("{down.repeat(each(0..4))}o") == "Select a link first."
  expect editor.app.design == editor.app.saved
}

test "Enter and x on a chest name those that link directly to it" {
  var editor = shared_editor()
  _ = editor.press("cBoss\riGoblin chest\r")
  _ = editor.go_to("Weapons")
  expect editor.page_lines("\r") == [
    "Weapons picks one child by weight.",
    "Its average value is 384/5 (76.80) gold.",
    "It's linked from Goblin chest, Dragon hoard.",
  ]
  expect editor.bottom_line("\rx")
    == "Weapons can't be deleted. It's linked from Goblin chest, Dragon hoard."

  for chest in ["Goblin chest", "Dragon hoard"] {
    _ = editor.go_to(chest, "→ Weapons")
    _ = editor.press("x")
  }

  _ = editor.go_to("Weapons")
  expect editor.page_lines("\r").size == 2
  _ = editor.press("\rx")
  expect editor.chest_names() == ["Goblin chest", "Dragon hoard", "Boss"]
}

type Linkers = Int where 1 <= it <= 12

test "the refusal to delete a chest names all that link to it, or else counts them" (
  count: Linkers,
  length: NameLength,
  columns: Columns,
) {
  name = name_of_length(length, false)
  names = List.filled_by(count, at => "Crate{Char(u8(65 + at))}")
  text = names.map(linking => "\n1 {linking} all\n  1 >{name}\n  1 >{name}").join("")
  var editor = Editor.of("1 {name} all{text}", size: (columns, 30))
  line = editor.bottom_line("x").trim_suffix(".")
  expect editor.app.design == editor.app.saved
  if "Can't delete: linked from {names.join(", ")}".size <= columns - 2 {
    expect line.ends_with(" from {names.join(", ")}")
  } else {
    expect line.ends_with(" from {count.with_noun("chest", "chests")}")
  }
}

// Locks or unlocks the Flame sword in this chest, from the odds.
fn Editor.toggle_flame_sword(edit self, chest: Str) {
  _ = @go_to(chest)
  _ = @press("\t{home}")
  while not @press("").contains("Flame sword, worth") { _ = @press(down) }
  _ = @press("l\t")
}

test "a lock stops an edit to a chest that it reaches, and a move's warning names its chest" {
  var editor = shared_editor()
  for chest in ["Goblin chest", "Dragon hoard"] { editor.toggle_flame_sword(chest) }
  locked = copy editor.app.design
  _ = editor.go_to("Weapons", "Rusty dagger")
  expect editor.page_lines("+")[2..9] == [
    "Flame sword in Goblin chest",
    "Before: 3/100 (3.00%)",
    "After: 3/110 (2.73%)",
    "",
    "Flame sword in Dragon hoard",
    "Before: 7/25 (28.00%)",
    "After: 3/11 (27.27%)",
  ]
  _ = editor.press("\r")
  expect editor.app.design == locked

  editor.toggle_flame_sword("Dragon hoard")
  _ = editor.go_to("Dragon hoard", "Gold bars")
  expect editor.footer_lines("m{end}")[..2] == [
    "Moving Gold bars into Weapons.",
    "Locked: Flame sword in Goblin chest 3/100 (3.00%) → 3/110 (2.73%)",
  ]
  for (columns, warning) in [
    (52, "Locked: Flame sword in Goblin chest 3.00% → 2.73%"),
    (46, "Locked: Flam…word in Gobl…hest 3.00% → 2.73%"),
    (36, "Locked: Flame sword 3.00% → 2.73%"),
  ] {
    editor.session.resize((columns, 30))
    expect editor.footer_lines("")[1] == warning
  }

  editor.session.resize((80, 30))
  expect editor.page_lines("\r").has("This move would alter a locked chance.")
  expect editor.app.design.survey == locked.survey
}

test "a move's warning doesn't name the chest that the entry came from, which is on show" {
  var editor = shared_editor()
  editor.toggle_flame_sword("Dragon hoard")
  _ = editor.go_to("Dragon hoard", "Gold bars")
  expect editor.footer_lines("m{end}")[1] == "Locked: Flame sword 7/25 (28.00%) → 3/11 (27.27%)"
}
