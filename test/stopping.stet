// The built program keeps its unsaved changes to large tables, however it's stopped.
import io
import tasks
import ./editor { Editor, down }
import ./lines { document, line }

const ctrl_c = "\x03"

// Saves a Pool of so many items, and chests that each link to it.
fn save_pool(items: Size, chests: Size) {
  var outline: List<Text> = [`{"type": "chest", "name": "Pool", "rule": "one"}`]
  for at in 0..items {
    outline.push(line("item", 1, "Item {at}", weight: at % 1000 + 1))
  }

  for at in 0..chests {
    outline.push("\{\"type\": \"chest\", \"name\": \"Chest {at}\", \"rule\": \"one\"}")
    outline.push(line("link", 1, "Pool"))
    outline.push(`{"type": "nothing", "depth": 1, "weight": 50}`)
  }

  values = List.filled_by(items, at => "\{\"name\": \"Item {at}\", \"value\": 10}")
  io.make_folders("loot")
  io.save("loot/tables.json", document(values, outline))
}

// Adds one to Item 0's weight, and has `stop` end the program. Returns the stopped editor.
fn expect_rescue<E>(way: Str, stop: fn(edit Editor) fails E) -> Editor {
  saved = io.read("loot/tables.json")
  var editor = Editor(columns: 80)
  editor.press("{down}+", "(unsaved)")
  stop(edit editor)

  report = io.read_text("loot/recovered-1/tables-report.txt") catch e { panic("{way}: {e}") }
  if not report.contains("Weight of Pool > Item 0: 1 → 2") { panic("{way}: it isn't reported") }
  if io.read("loot/tables.json") != saved { panic("{way}: the saved tables changed") }

  io.rename("loot/recovered-1/tables.json", "loot/tables.json")
  io.remove_tree("loot/recovered-1")
  var reopened = Editor(columns: 80)
  if not reopened.shows("Item 0                    2") { panic("{way}: the weight is lost") }
  reopened.quit()
  io.save("loot/tables.json", saved)
  editor
}

fn start_rescue(edit editor: Editor) {
  editor.press(ctrl_c, "")
  _ = tasks.sleep(200ms)
}

fn main() {
  save_pool(500, 50)
  twice = expect_rescue("a second Ctrl-C", (edit editor) => {
    start_rescue(edit editor)
    editor.press(ctrl_c, "")
    _ = editor.wait_for_end()
  })

  if not twice.shows("keeping your unsaved changes") { panic("it didn't say what it's doing") }
  if not twice.shows("are in loot/recovered-1") { panic("it didn't say where they are") }

  _ = expect_rescue("closing after Ctrl-C", (edit editor) => {
    start_rescue(edit editor)
    editor.close()
  })

  _ = expect_rescue("SIGTERM after Ctrl-C", (edit editor) => {
    start_rescue(edit editor)
    editor.signal(:term)
    _ = editor.wait_for_end()
  })

  // Rescuing these takes about ten seconds.
  save_pool(2000, 300)
  _ = expect_rescue("closing the terminal", (edit editor) => editor.close())
  _ = expect_rescue("SIGTERM", (edit editor) => {
    editor.signal(:term)
    if not editor.wait_for_end() is :killed(15) { panic("it didn't end by SIGTERM") }
  })
}
