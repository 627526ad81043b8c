// Edits whose odds are too big or too slow to work out.
import extra/term_ui as ui
import ./app { App }
import ./editor { Editor }
import ./keyboard { down, right, up }
import ./sample { sample_design }

test "a draw that's too intricate is refused" {
  var editor = Editor()
  _ = editor.press("cCrate\r")
  for power in 0..20 { _ = editor.press("nw{1 << power}\r") }
  before = copy editor.app.design
  expect editor.press("{up.repeat(20)}t10\r").contains("Crate would be too big a draw")
  expect editor.app.design == before
}

// An editor in which working out any odds takes too long.
fn hurried_editor() -> Editor {
  Editor { app: App.new(sample_design(), time_limit: 0s), session: ui.Session.new((80, 24)) }
}

test "an edit whose odds take too long is refused, and changes nothing" {
  var editor = hurried_editor()
  keys = each("+", "x", "n", "w9\r", "v9\r", "aBone\r7\r", "{up}t2\r")
  expect editor.press("{down}{keys}").contains("would take too long")
  expect editor.app.design == editor.app.saved and editor.app.prompt is none
  expect editor.press("u").contains("nothing to undo")
}

test "a carried entry waits for one slow group at each key, and for none twice" {
  var editor = hurried_editor()
  _ = editor.press("{down}m")

  // The sample has six groups besides the entry's own chest.
  for _ in 0..6 { expect editor.press(right).contains("would take too long") }
  screen = editor.press(right)
  expect not screen.contains("would take too long") and screen.contains("into Goblin chest.")
  _ = editor.press("\r")
  expect editor.app.move is none and editor.app.design == editor.app.saved
}
