import ./sample { sample_tables }

const down = "\x1b[B"

// An editor on the sample tables, with a screen but no terminal.
type Editor { app: App, session: ui.Session }

fn Editor.new(size: (Int, Int) = (80, 24)) -> Editor {
  Editor { app: App.new(sample_tables()), session: ui.Session.new(size) }
}

// Types the keys, and returns the screen with each run of spaces squeezed to one.
fn Editor.press(edit self, keys: Str) -> Text {
  @session.send_keys(keys, uses_alt: false)
  edit app = @app
  frame = @session.render((edit provider) => with ui.View = edit provider { show(edit app) })
  frame.text().lines().map(line => line.words().list().join(" ")).join("\n")
}

fn Editor.selected_name(self) -> Text { @app.tables.name_of(@app.selected()) }

test "the outline shows each group's rule and each weight" {
  var editor = Editor()
  screen = editor.press("")
  expect screen.contains("Goblin chest give all") and screen.contains("Supplies draw 2")
  expect screen.contains("Weapons pick one 3") and screen.contains("Rusty dagger 6")
}

test "the arrows select an entry" {
  var editor = Editor()
  _ = editor.press(down.repeat(2))
  expect editor.selected_name() == "Gear"
}
