import ./sample { sample_tables }
import ./survey { Survey }

const down = "\x1b[B"

// An editor on the sample tables, with a screen but no terminal.
type Editor { app: App, session: ui.Session }

fn Editor.new(size: (Int, Int) = (80, 24)) -> Editor {
  Editor { app: App.new(Survey(sample_tables())), session: ui.Session.new(size) }
}

// Types the keys, and returns the screen with each run of spaces squeezed to one.
fn Editor.press(edit self, keys: Str) -> Text {
  @session.send_keys(keys, uses_alt: false)
  edit app = @app
  frame = @session.render((edit provider) => with ui.View = edit provider { show(edit app) })
  frame.text().lines().map(line => line.words().list().join(" ")).join("\n")
}

fn Editor.selected_name(self) -> Text { @app.tables().name_of(@app.selected()) }

test "the outline shows each group's rule and each weight" {
  var editor = Editor()
  screen = editor.press("")
  expect screen.contains("Goblin chest give all") and screen.contains("Supplies draw 2")
  expect screen.contains("Weapons pick one 3") and screen.contains("Rusty dagger 6")
}

test "the arrows select an entry" {
  var editor = Editor()
  _ = editor.press(down.repeat(2))
  expect editor.selected_name() == "Gear"
}

test "the odds are those of the chest that holds the selected entry" {
  var editor = Editor()
  screen = editor.press("")
  expect screen.contains("Potion 64.00% 16/25 3") and screen.contains("Flame sword 3.00% 3/100 76")
  expect screen.contains("Average value")
  expect editor.press("\x1b[F").contains("Dragon egg 2.00% 1/50 114")
}

test "the selected item is described, in either pane" {
  var editor = Editor()
  screen = editor.press(down.repeat(4))
  expect screen.contains("Potion, worth 20 gold, is listed in 2 places in this chest.")
  expect screen.contains("Chance 16/25 (64.00%). Nine players in ten find it within 3 chests.")
  expect editor.press("\t{down}").contains("Rope, worth 2 gold")
}

test "a screen of any size can be drawn" (columns: u8, rows: u8) {
  var editor = Editor((columns, rows % 50))
  _ = editor.press(down)
}
