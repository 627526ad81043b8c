// Edits that ask for a name or a number.
import ./editor { Editor }
import ./keyboard { clear, down, end, escape, home, up }

test "a chest is built from nothing" {
  var editor = Editor()
  _ = editor.press("cCrate\rgJunk\rt2\raBone\r3\rn+")

  // A name that's known needs no value.
  screen = editor.press("a potion \rw3\r")
  expect screen.contains("Junk draw 2") and screen.contains("Nothing 2")
  expect screen.contains("Bone 0% 41.67% 5/12 5") and screen.contains("Potion 0% 85.00% 17/20 2")
  expect screen.contains("18.25 gold (73/4)")
}

test "t takes short answers, in any case" {
  var editor = Editor()
  _ = editor.go_to("Goblin chest", "Supplies")
  for (answer, rule, torch) in [
    ("ALL", "give all", "100% 1"),
    ("o", "pick one", "50.00% 1/2"),
    ("a", "give all", "100% 1"),
    ("1", "pick one", "50.00% 1/2"),
    ("3", "draw 3", "100% 1"),
  ] {
    screen = editor.press("t{answer}\r")
    expect screen.contains("Supplies {rule} 1") and screen.contains("Torch 83.93% {torch} ")
  }
}

test "an item that's added again has its old name and value, even after a save" {
  var editor = Editor()
  _ = editor.go_to("Goblin chest", "Rope")
  _ = editor.press("xs")
  expect editor.selected_name() == "Potion"

  lines = editor.footer_lines("arope\r")
  expect editor.app.prompt is none and editor.app.selected().weight == 1
  expect lines[0].starts_with("Rope, worth 2 gold,") and lines[1].starts_with("Chance 3/8 ")
}

test "a bad answer is explained, and changes nothing" {
  var editor = Editor()
  (keys, problem): (Text, Text) = each(
    ("w0\r", "from 1 to 1000000000"),
    ("w1000000001\r", "from 1 to 1000000000"),
    ("v-1\r", "whole number from 0"),
    ("v99999999999999999999\r", "whole number from 0"),
    ("a  \r", "Type a name"),
    ("r{clear}TORCH\r", "Another item already has that name."),
    ("-", "A weight is from 1"),
    ("t", "Select a group first."),
    ("{up}t0\r", "Type one, all, or how many"),
    ("{up}w", "A chest has no weight."),
  )
  expect editor.press("{down}{keys}").contains(problem)
  _ = editor.press(escape)
  expect editor.app.design == editor.app.saved and editor.app.prompt is none
}

test "an item's name and value change everywhere, from either pane" {
  var editor = Editor((120, 30))
  _ = editor.press("\t{down}v1000\rr{clear}Sunblade\r")
  expect editor.press("").contains("Sunblade, worth 1,000 gold")
  expect editor.press("\t{end}").contains("Sunblade 20.00% 1/5 11 1,000")
}

test "a chest can't be given another chest's name" {
  var editor = Editor()
  keys = each("cgoblin CHEST\r", "{down.repeat(13)}r{clear}Goblin chest\r")
  expect editor.press(keys).contains("Another chest already has that name.")
  expect editor.app.prompt is not none
  expect editor.press("{escape}u").contains("nothing to undo")
  expect editor.chest_names() == ["Goblin chest", "Dragon hoard"]
}

test "a chest may change its case, and take a group's name or a deleted chest's" {
  var editor = Editor()
  _ = editor.press("{down.repeat(13)}r{clear}DRAGON HOARD\rcGear\r")
  expect editor.chest_names() == ["Goblin chest", "DRAGON HOARD", "Gear"]
  _ = editor.press("{home}xcGoblin chest\r")
  expect editor.chest_names() == ["DRAGON HOARD", "Gear", "Goblin chest"]

  // Groups inside a chest may have any name.
  expect editor.outline_lines("gGear\rgBag\rr{clear}Gear\r").count(line => line.contains("Gear"))
    == 3
}

// Names with one meaning are the same but for case, or for how an accent was typed.
table Spelling | text: Str      | meaning: Int {
  crate        | "Crate"        | 0
  loud_crate   | "CRATE"        | 0
  coffer       | "Écrin"        | 1
  quiet_coffer | "e\u{301}crin" | 1
  bag          | "Bag"          | 2
}

type Naming = add(Spelling) | rename(chest: u8, Spelling) | delete(chest: u8)

test "a chest's name is refused just when it's another chest's, and not already its own" (
  steps: [Naming; 8],
) {
  var editor = Editor.of("1 Crate all\n  1 Bag one\n1 CRATE all")
  var model: List<Spelling> = [:crate, :loud_crate]
  for step in steps {
    var is_refused = false
    match step {
      :add(name) => {
        _ = editor.press("c{name.text}\r")
        is_refused = model.any(other => other.meaning == name.meaning)
        if not is_refused { model.push(name) }
      }
      :rename(chest, name) => {
        at = chest % model.size
        _ = editor.go_to_line(editor.chest_lines()[at])
        _ = editor.press("r{clear}{name.text}\r")
        is_refused =
          model[at].meaning != name.meaning and model.any(other => other.meaning == name.meaning)
        if not is_refused { model[at] = name }
      }
      :delete(chest) => {
        at = chest % model.size
        _ = editor.go_to_line(editor.chest_lines()[at])
        _ = editor.press("x")
        if model.size > 1 { _ = model.remove(at) }
      }
    }

    expect (editor.app.prompt is not none) == is_refused
    _ = editor.press(escape)
    expect editor.chest_names() == model.map(name => "{name.text}")
  }
}
