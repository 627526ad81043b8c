// Large tables that take a while to rescue, for the scripts that stop the built program.
import io
import ./editor { Editor, down }
import ./lines { pick_one }

// Saves a Pool of so many items, and chests that each link to it.
pub fn save_pool(items: Size, chests: Size) {
  var outline: List<Text> = [lines.chest("Pool", pick_one)]
  for at in 0..items {
    outline.push(lines.item(1, "Item {at}", weight: at % 1000 + 1))
  }

  for at in 0..chests {
    outline.push(lines.chest("Chest {at}", pick_one))
    outline.push(lines.link(1, "Pool"))
    outline.push(lines.nothing(1, weight: 50))
  }

  values = List.filled_by(items, at => lines.worth("Item {at}", 10))
  io.make_folders("loot")
  io.save("loot/tables.json", lines.document(values, outline))
}

// Adds one to Item 0's weight, and has `stop` end the program. Returns what's left on the screen.
pub fn expect_rescue<E>(way: Str, stop: fn(edit Editor) fails E) -> Text {
  saved = io.read("loot/tables.json")
  var editor = Editor(columns: 80)
  editor.press("{down}+", "(unsaved)")
  stop(edit editor)

  report = io.read_text("loot/recovered-1/tables-report.txt") catch e { panic("{way}: {e}") }
  if not report.contains("Weight of Pool > Item 0: 1 → 2") { panic("{way}: it isn't reported") }
  if io.read("loot/tables.json") != saved { panic("{way}: the saved tables changed") }

  io.rename("loot/recovered-1/tables.json", "loot/tables.json")
  io.remove_tree("loot/recovered-1")
  var reopened = Editor(columns: 80)
  if not reopened.text().contains("Item 0                    2") {
    panic("{way}: the weight is lost")
  }

  reopened.quit()
  io.save("loot/tables.json", saved)
  editor.text()
}
