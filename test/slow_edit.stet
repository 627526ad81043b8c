// An edit whose odds would take many minutes neither freezes the built program nor loses work.
import io
import ./editor { Editor, home }
import ./lines { give_all }

// The chest gives all of 30 children, two of which draw 10 from the same 30 items.
fn nested_draws() -> Text {
  weights = List.filled_by(30, at => 1 + at * at * 37 % 1000)
  var outline: List<Text> = [lines.chest("Vault", give_all)]
  for child, weight in weights {
    if child < 2 {
      outline.push(lines.group(1, "Shelf", lines.draw(10), weight))
      for at, share in weights {
        outline.push(lines.item(2, "Gem {at}", weight: share + child))
      }
    } else {
      outline.push(lines.item(1, "Gem {child}", weight: weight))
    }
  }

  lines.document(List.filled_by(30, at => lines.worth("Gem {at}", 7)), outline)
}

// Adds a chest without saving it, and then types all but the Enter that has the vault draw 10.
fn prepare(edit editor: Editor, chest: Str) {
  editor.press("c{chest}\r", "{chest} gives every child")
  editor.press("{home}t10", "Vault gives: one, all")
}

fn main() {
  io.make_folders("loot")
  io.save("loot/tables.json", nested_draws())

  var stopped = Editor()
  prepare(edit stopped, "Precious")
  stopped.terminate_after("\r")
  if not io.read_text("loot/recovered-1/tables.json").contains("Precious") { panic("it's lost") }

  var patient = Editor("There is rescued work in recovered-1.")
  prepare(edit patient, "Crate")
  patient.press("\r", "would take too long")
  patient.press("s", "Saved.")
  patient.quit()
}
