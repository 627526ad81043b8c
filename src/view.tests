// The screen as a whole: its keys, its pages and undo. Each pane's tests are under its own name.
import ./editor { Editor, tall }
import ./keyboard { clear, delete, down, end, escape, home, left, page_down, right, up }
import ./survey { Survey }

test "a screen of any size can be drawn" (columns: u8, rows: u8) {
  var editor = Editor((columns, rows % 50))
  _ = editor.press(down)
}

test "the keys are listed" {
  var editor = Editor()
  expect editor.press("?").contains("t pick one, give all or draw some")
  page = editor.page_lines("")
  expect page.has("i link to a chest → on a link, select its chest")
  expect page.has("e make a group a chest o replace a link with a copy")
  expect page.has(`% show chances as percentages or as "1 in N"`)
  expect page.has("q quit") and page[page.size - 1].starts_with(`"9 in 10" is`)
}

test "= does what + does, and Delete does what x does" {
  var editor = Editor(), usual = Editor()
  heavier = editor.press("{down.repeat(8)}=")
  expect heavier.contains("Chance 3/55 ") and heavier == usual.press("{down.repeat(8)}+")

  deleted = editor.press(delete)
  expect deleted.contains("Flame sword 3.00% 0% 0 never") and deleted == usual.press("x")
  expect deleted.contains("Iron sword 9.00% 10.00% 1/10 ")
}

test "in the odds, the keys for the outline's entry do nothing, but c asks for a chest" {
  var editor = Editor()
  screen = editor.press("{down}\t")
  for key in "magnieowt+-x".chars { expect editor.press("{key}") == screen }
  expect editor.press("c").contains("Name of the new chest")
}

test "q closes a page, and only then asks about quitting" {
  var editor = Editor()
  edited = editor.press("{down}+")
  expect editor.press("?q") == edited
  expect editor.press("q").contains("Save your changes before quitting?")
  expect editor.press(escape) == edited and edited.contains("Tables (unsaved)")
  expect not editor.session.has_quit()
}

test "the last chest can't be deleted" {
  var editor = Editor()
  _ = editor.press("x")
  expect editor.chest_names() == ["Dragon hoard"]
  expect editor.bottom_line("x") == "The last chest can't be deleted."
  expect editor.chest_names() == ["Dragon hoard"]
}

test "a page that's too long for the screen scrolls" {
  var editor = Editor((80, 12))
  top = editor.press("xd")
  expect top.contains("Page Down scrolls") and not top.contains("Potion: 16/25")
  expect editor.press(page_down.repeat(9)).contains("Rope: 27/40 (67.50%) → 0%")
}

test "the changes so far can be read, and leave out what was undone" {
  var editor = Editor()
  expect editor.press("{down}+ud").contains("Nothing has changed.")
  expect editor.press("m{right}\rd")
    .contains("Moved Copper coins from Goblin chest to Goblin chest > Gear")
}

test "trading one lock for another is an unsaved change" {
  var editor = Editor()
  expect not editor.press("{down.repeat(8)}ls").contains("(unsaved)")
  expect editor.press("l{up}l").contains("Tables (unsaved)")
  expect editor.press("q").contains("Save your changes before quitting?")
}

test "edits, moves and locks are undone and redone, one at a time" {
  var editor = Editor()
  var screens: List<Text> = [editor.press(down.repeat(7))]
  for keys in ["l", "l", "m{left}\r", "+", "x"] {
    _ = editor.press(keys)
    screens.push(editor.press("#"))  // A key that does nothing clears the notice.
  }

  for screen in screens[..5].reversed() { expect editor.press("u") == screen }
  expect editor.press("u").contains("nothing to undo")
  for screen in screens[1..] { expect editor.press("U") == screen }
  expect editor.press("u+U").contains("nothing to redo")
}

test "% is a character in a prompt, and does nothing behind a page or a question" {
  var editor = Editor(tall)
  screen = editor.press("%a50% off coupon\r5\r")
  expect editor.selected_name() == "50% off coupon"
  expect screen.contains("50% off coupon never 1 in 1 ")
  expect editor.press("{each("?", "d", "q")}%{escape}") == screen
}

test "% leaves the outline, its Chosen column and the lines under it alone" {
  var editor = Editor((120, 30))
  keys = each("", down.repeat(5), "{down.repeat(8)}+", "{down.repeat(7)}m{left}")
  before = (editor.outline_lines(keys), editor.footer_lines(""))
  expect (editor.outline_lines("%"), editor.footer_lines("")) == before
}

// The keys of a whole action, so that generated runs get somewhere.
table Action  | keys: Str {
  up          | up
  down        | down
  far_down    | down.repeat(4)
  left        | left
  right       | right
  end         | end
  home        | home
  tab         | "\t"
  enter       | "\r"
  escape      | escape
  pick_up     | "m"
  move_on     | "m{right}\r"
  move_back   | "m{left}\r"
  lock        | "l"
  add_known   | "aPotion\r"
  add_new     | "aBone\r7\r"
  add_group   | "gBag\r"
  add_chest   | "cBox\r"
  add_nothing | "n"
  link_hoard  | "iDragon hoard\r"
  link_gear   | "iGear\r"
  make_chest  | "e"
  copy_chest  | "o"
  delete      | "x"
  heavier     | "+"
  draw        | "t2\r"
  give_all    | "tall\r"
  value       | "v9\r"
  rename      | "r{clear}Bone\r"
  undo        | "u"
  redo        | "U"
  switch_form | "%"
}

test "whatever is pressed, locks hold, any change is reported, and undo leads back to the start" (
  actions: [Action; 25],
) {
  set_time_limit(120s)
  var editor = Editor()
  _ = editor.press("{down.repeat(4)}l")
  for action in actions {
    _ = editor.press(action.keys)
    expect editor.app.changes().is_empty() != editor.app.has_changes()
    fresh = Survey(editor.app.design.survey.tables)
    expect editor.app.design.locks.all(lock => fresh.chance(lock.chest, lock.item) == lock.chance)
    expect Set.of(fresh.tables.entries.map(entry => entry.id)).size == fresh.tables.entries.size
  }

  for _ in 0..2 { _ = editor.press(escape) }
  _ = editor.press("u".repeat(30))
  expect editor.app.design.is_same_as(editor.app.saved.value)
}
