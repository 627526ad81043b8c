// The built program opens and edits chests with 2^39 routes to one item, and a chain of 2,000.
import io
import ./editor { Editor, end, home }
import ./lines { pick_one }

// Each chest but the last picks one of two links to the next.
fn chain(length: Int) -> Text {
  var outline = List<Text>()
  for number in 1..=length {
    outline.push(lines.chest("T{number}", pick_one))
    if number < length { outline.grow_by(2, lines.link(1, "T{number + 1}")) }
  }

  outline.push(lines.nothing(1, weight: 3))
  outline.push(lines.item(1, "Ruby"))
  lines.document([lines.worth("Ruby", 100)], outline)
}

fn main() {
  io.make_folders("loot")
  for length in [40, 2000] {
    io.save("loot/tables.json", chain(length))

    var editor = Editor()
    editor.press("", "Its average value is 25.00 gold.")
    editor.press("\t", "is listed in 1 place")
    editor.press("", "Chance 1/4 ")
    editor.press("\t{end}+", "Chance 2/5 ")
    editor.press(home, "T1 picks one")
    editor.press("\t", "Chance 2/5 ")
    editor.press("s", "Saved.")
    editor.quit()

    report = io.read_text("loot/tables-report.txt")
    if report.count("Ruby: 1/4") != length { panic("every chest changed, but: {report}") }
  }
}
