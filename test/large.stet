// The built program opens, edits and saves 10,000 items in draws, and a chest that's 1,000 deep.
import io
import ./editor { Editor, down, right }
import ./lines { document, line }

fn large_tables() -> Text {
  var items: List<Text> = [`{"name": "Grail", "value": 1}`]
  var outline: List<Text> = [`{"type": "chest", "name": "Wide", "rule": "one"}`]
  for group in 0..100 {
    outline.push(line("group", 1, "Group {group}", `{"draw": 3}`))
    for child in 0..100 {
      items.push("\{\"name\": \"Item {group}-{child}\", \"value\": 7}")
      outline.push(line("item", 2, "Item {group}-{child}"))
    }
  }

  // Each level halves the chance of going on.
  outline.push(`{"type": "chest", "name": "Deep", "rule": "one"}`)
  for depth in 1..=1000 {
    outline.push("\{\"type\": \"nothing\", \"depth\": {depth}, \"weight\": 1}")
    outline.push(line("group", depth, "Level", `"one"`))
  }

  outline.push(line("item", 1001, "Grail"))
  document(items, outline)
}

fn main() {
  io.make_folders("loot")
  io.save("loot/tables.json", large_tables())

  var large = Editor()
  large.press("{down}{down}", "3/10000 (0.03%). Nine players in ten find it within 7,675 chests.")
  large.press("%", "1 in 3,333")
  large.press("m{right}\r", "Chance 3/10100")
  large.press("", "1 in 3,367")

  // 2^1000 × ln 10 is about 2.467e301.
  large.press("\x1b[F", "1001: Grail")
  large.press("", "~2.5e301")
  large.press("", "1 in ~1.1e301")
  large.press("%", "<0.01%")
  large.press("s", "Saved.")
  large.quit()

  report = io.read_text("loot/tables-report.txt")
  if report.count("; 9 in 10: ") != 200 { panic("two groups' chances changed, but: {report}") }
}
