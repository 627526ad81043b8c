// Edits and moves that a lock refuses, and the page that says why.
import ./editor { Editor, Prize, drawing, tall, text_after }
import ./fixtures { Stock, prizes_of, vault_editor }
import ./keyboard { down, end, escape, home, left, up }

test "a move that would alter a locked chance is refused, with the before and after" {
  var editor = Editor()
  expect editor.press("{down.repeat(8)}l").contains("Locked Flame sword at 3/100 (3.00%).")
  locked = copy editor.app.design
  expect editor.press("{up}m{left}").contains("Locked: Flame sword 3/100 (3.00%) → 3/91 (3.30%)")

  refusal = editor.press("\r")
  expect refusal.contains("Flame sword in Goblin chest")
  expect refusal.contains("Before: 3/100 (3.00%)") and refusal.contains("After: 3/91 (3.30%)")
  _ = editor.press("\r{escape}")
  expect editor.app.design == locked and editor.app.move is none

  _ = editor.press("{down}l{up}m{left}\r")
  expect editor.app.page is none and editor.app.design.survey != locked.survey
}

test "a lock stops a deletion and a new weight" {
  var editor = Editor()
  _ = editor.press("{down.repeat(8)}l")
  locked = copy editor.app.design
  refusal = editor.press(each("x", "+", "{up}w9\r", "{up.repeat(8)}x"))
  expect refusal.contains("Before: 3/100") and refusal.contains("To allow it, select the item")
  expect editor.app.design == locked
}

test "a link that would alter a lock is refused" {
  var editor = Editor(tall)
  expect editor.page_lines("{down.repeat(8)}l{home}iDragon hoard\r").has("After: 28/125 (22.40%)")
  expect editor.app.design.survey == editor.app.saved.survey
}

test "short fractions stay beside their percentages in a refusal" {
  var editor = Editor()
  expect editor.page_lines("{down.repeat(8)}l{up}m{left}\r") == [
    "This move would alter a locked chance.",
    "",
    "Flame sword in Goblin chest",
    "Before: 3/100 (3.00%)",
    "After: 3/91 (3.30%)",
    "",
    "To allow it, cancel the move, select the item and unlock it with l.",
  ]
}

test "a refusal opens with each lock's before and after, and scrolls to its long fractions" {
  var editor = vault_editor(2)
  top = editor.page_lines("m{left}\r").join(" ")
  expect top.contains("L in Vault Before: 0.72% After: 0.98%")
  expect top.contains("K in Vault Before: 1.72% After: 2.34%")

  page = editor.whole_page().join("")
  for lock in editor.app.design.locks {
    expect page.contains(lock.chance.exact())
    expect page.contains(editor.app.shown().chance(lock.chest, lock.item).exact())
  }
}

test "a refused edit with a dozen locks lists them all without scrolling" {
  var editor = vault_editor(12)
  top = editor.page_lines("w1800\r")
  expect top.count(line => line.contains(" in Vault: ") and line.count("%") == 2) == 12
  expect top.any(line => line.starts_with("A in Vault: 76.27% → "))
}

test "a refusal names an item whose letters are wide" {
  prizes = [Prize { name: "炎の剣と氷の盾", weight: 1 }, Prize { name: "Axe", weight: 1 }]
  var editor = Editor.of(drawing(1), prizes)
  expect editor.page_lines("{down}{down}l+").has("炎の剣と氷の盾 in Chest")
}

// Each of these alters the chances in a draw, when one of its entries is selected.
table RefusedKeys | typed: Str {
  heavier         | "+"
  delete          | "x"
  add             | "n"
  move            | "m{left}\r"
}

test "any refusal gives each broken lock's before and after ahead of any long fraction" (
  stocks: [Stock; 7],
  locked: [Bool; 6],
  draws_three: Bool,
  keys: RefusedKeys,
) {
  set_time_limit(120s)
  prizes = prizes_of(stocks)
  var editor = Editor.of(drawing(if draws_three { 3 } else { 2 }), prizes)
  _ = editor.press("{down}{down}l")
  for is_locked in locked {
    _ = editor.press(if is_locked { "{down}l" } else { down })
  }

  // The same keys on unlocked tables give the chances after.
  var unlocked = Editor.open(Design(editor.app.design.survey))
  _ = unlocked.press("{end}{keys.typed}")
  _ = editor.press(keys.typed)
  page = editor.whole_page().join("").replace(" ", "")

  var rest = copy page, long_fractions = List<Text>(), labeled = List<Text>()
  for lock in editor.app.design.locks {
    sides = [lock.chance, unlocked.app.shown().chance(lock.chest, lock.item)]
    if sides[0] == sides[1] { continue }
    places = [2, 4, 8, 16, 32, 64, 128].first_where(
      count => figures.percent(sides[0], count) != figures.percent(sides[1], count)
    ) else panic("the sides differ")
    name = "{editor.app.tables().item(lock.item).name}inChest"
    if sides.any(side => side.exact().size > 20) {
      labeled.push("{name},exactlyBefore:{sides[0].exact()}After:{sides[1].exact()}")
    }

    rest = text_after(rest, name)
    for side in sides {
      exact = side.exact()
      rounded = figures.percent(side, places)
      is_beside = exact.contains("/") and exact.size <= 20
      rest = text_after(rest, if is_beside { "{exact}({rounded})" } else { rounded })
      if exact.size > 20 { long_fractions.push(exact) }
    }
  }

  opening = page.trim_suffix(rest)
  expect long_fractions.all(exact => rest.contains(exact) and not opening.contains(exact))
  expect labeled.all(change => rest.contains(change))
}
