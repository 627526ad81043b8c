// Carrying an entry with the keys.
import ./editor { Editor }
import ./keyboard { down, escape, left, page_down, right, up }

test "the odds follow an entry as it's carried, and change for good when it's dropped" {
  var editor = Editor()
  preview = editor.press("{down.repeat(7)}m{left}")
  expect preview.contains("Moving Iron sword into Gear.")
  expect preview.contains("Iron sword 9.00% 23.08% 3/13 9")
  expect preview.contains("Flame sword 3.00% 3.30% 3/91 69")
  expect editor.app.design == editor.app.saved

  expect editor.press("\r").contains("Iron sword 9.00% 23.08% 3/13 9")
  expect editor.app.move is none and editor.selected_name() == "Iron sword"
}

test "Esc puts a carried entry back" {
  var editor = Editor()
  before = editor.press(down.repeat(7))
  expect editor.press("m{up}{up}{up}{escape}") == before
}

test "Page Down carries an entry ten places, Tab does nothing, and m drops it as Enter does" {
  var editor = Editor(), usual = Editor()
  carried = editor.press("{down}m{page_down}")
  expect carried.contains("Moving Copper coins into Supplies.")
  expect carried.contains("Copper coins 100% 22.10% 175/792 ")
  expect editor.outline_lines("")[8..10] == ["▾ Supplies draw 2 1", "↕ Copper coins 1"]

  expect editor.press("\t") == carried
  expect editor.press("m") == usual.press("{down}m{down.repeat(10)}\r")
  expect editor.app.move is none and editor.app.has_changes()
}

test "an entry can be carried past a locked group" {
  var editor = Editor()
  _ = editor.press("{down.repeat(8)}l{up.repeat(7)}m{right}{right}{right}")
  expect editor.press("").contains("Moving Copper coins into Supplies.")
  _ = editor.press("\r")
  expect editor.app.move is none
}

test "a chest can't be carried, and a group can't be locked" {
  var editor = Editor()
  expect editor.press("m").contains("A chest can't be moved")
  expect editor.press("l").contains("Select an item first.")
}
