// The built program opens, edits and saves 10,000 items in draws, and a chest that's 1,000 deep.
import io
import ./editor { Editor, down, end, right }
import ./lines { pick_one }

fn large_tables() -> Text {
  var items: List<Text> = [lines.worth("Grail", 1)]
  var outline: List<Text> = [lines.chest("Wide", pick_one)]
  for group in 0..100 {
    outline.push(lines.group(1, "Group {group}", lines.draw(3)))
    for child in 0..100 {
      items.push(lines.worth("Item {group}-{child}", 7))
      outline.push(lines.item(2, "Item {group}-{child}"))
    }
  }

  // Each level halves the chance of going on.
  outline.push(lines.chest("Deep", pick_one))
  for depth in 1..=1000 {
    outline.push(lines.nothing(depth))
    outline.push(lines.group(depth, "Level", pick_one))
  }

  outline.push(lines.item(1001, "Grail"))
  lines.document(items, outline)
}

fn main() {
  io.make_folders("loot")
  io.save("loot/tables.json", large_tables())

  var large = Editor()
  large.press("{down}{down}", "3/10000 (0.03%). Nine players in ten find it within 7,675 chests.")
  large.press("%", "1 in 3,333")
  large.press("m{right}\r", "Chance 3/10100")
  large.press("", "1 in 3,367")

  // 2^1000 × ln 10 is about 2.467e301.
  large.press(end, "1001: Grail")
  large.press("", "~2.5e301")
  large.press("", "1 in ~1.1e301")
  large.press("%", "<0.01%")
  large.press("s", "Saved.")
  large.quit()

  report = io.read_text("loot/tables-report.txt")
  if report.count("; 9 in 10: ") != 200 { panic("two groups' chances changed, but: {report}") }
}
