// Two designers open the same folder in the built program, and both save.
import io
import ./editor { Editor, down, escape, left }

fn expect_in(file: Path, text: Str) {
  if not io.read_text(file).contains(text) { panic("the report doesn't have {text}") }
}

fn main() {
  var first = Editor(), second = Editor()
  first.press("{down.repeat(8)}l", "Locked Flame sword")
  first.press("m{left}\r", "Before: 3/100")
  first.press("\r{escape}", "q quit")
  first.press("lm{left}\rs", "Saved.")
  first.quit()

  // After the warning, the second goes on saving in a new folder.
  second.press("{down}+s", "Someone else")
  second.quit("\r+qy")

  expect_in("loot/tables-report.txt", "Flame sword: 3/100 (3.00%) → 1/11 (9.09%)")
  expect_in("loot/recovered-1/tables-report.txt", "Copper coins: 2 → 3")
}
