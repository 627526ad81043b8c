// An editor with a screen but no terminal, and ways for the tests to read each part of that screen.
import extra/term_ui as ui
import extra/tui
import ./app { App }
import ./design { Design }
import ./helpers { design_of, outline }
import ./keyboard { down, home, page_down }
import ./sample { sample_design }
import ./tables { Item, Tables }
import ./view

pub data Editor { app: App, session: ui.Session }

// A screen of the usual width that has room for the whole of the sample.
pub const tall = (80, 30)

// Opens the sample.
pub fn Editor.new(size: (Int, Int) = (80, 24)) -> Editor { Editor.open(sample_design(), size) }

pub fn Editor.open(take saved: Design, size: (Int, Int) = (80, 24)) -> Editor {
  Editor { app: App.new(saved), session: ui.Session.new(size) }
}

// An item that can have any name and value, as one in the text of an outline can't.
pub data Prize { name: Text, weight: Int, value: Int = 10 }

// Opens an outline that's written as for `helpers.outline`. A line of just "*" lists the prizes.
pub fn Editor.of(text: Str, prizes: [Prize] = [], size: (Int, Int) = (80, 24)) -> Editor {
  lines = text.lines().flat_map(line => {
    indent = line.strip_suffix("*") else return ["{line}"]
    List.filled_by(prizes.size, at => "{indent}{prizes[at].weight} Prize{at}")
  })

  written = outline(lines.join("\n"))
  var items = copy written.items
  for at, prize in prizes {
    items[helpers.item_named(written, "Prize{at}")] = Item { name: prize.name, value: prize.value }
  }

  Editor.open(design_of(Tables.of(written.entries, items)), size)
}

// Returns the outline of a chest that gives all, and holds only a group that draws from the prizes.
pub fn drawing(count: Int, chest: Str = "Chest", group: Str = "Loot") -> Text {
  "1 {chest} all\n  1 {group} {count}\n    *"
}

// Types the keys, and returns the screen.
pub fn Editor.draw(edit self, keys: Str) -> Text {
  @session.send_keys(keys, uses_alt: false)
  edit app = @app
  frame = @session.render((edit provider) => with ui.View = edit provider {
    view.show(edit app, (edit saving) => {
      saving.mark_saved()
      true
    })
  })

  frame.text()
}

fn squeezed(line: Str) -> Text { line.words().list().join(" ") }

// Types the keys, and returns the screen with each run of spaces squeezed to one.
pub fn Editor.press(edit self, keys: Str) -> Text {
  screen = @draw(keys)
  screen.lines().map(line => squeezed(line)).join("\n")
}

// Selects the line at this position, if nothing is folded, and returns the screen.
pub fn Editor.go_to_line(edit self, at: Size) -> Text { @press("{home}{down.repeat(at)}") }

// Does the same for the chest with this name, or for the first line from there that has `name`.
pub fn Editor.go_to(edit self, chest: Str, name: Str? = none) -> Text {
  names = @app.tables().entries.map(entry => @app.tables().name_of(entry))
  start = @chest_lines().first_where(at => names[at] == chest) else panic("no chest is {chest}")
  line = names[start..].find_where(other => other == (name else chest)) else panic("no such line")
  @go_to_line(start + line)
}

// Returns the position of each chest in the outline.
pub fn Editor.chest_lines(self) -> List<Size> {
  @app.shown().chests.map(rated => @app.tables().chest_line(rated.chest.id))
}

pub fn Editor.chest_names(self) -> List<Text> {
  @chest_lines().map(at => @app.tables().name_of(@app.tables().entries[at]))
}

pub fn Editor.selected_name(self) -> Text { @app.tables().name_of(@app.selected()) }

// Types the keys, and returns the lines of the outline, without its border or scroll bar.
pub fn Editor.outline_lines(edit self, keys: Str) -> List<Text> {
  screen = @press(keys)
  screen.lines()
    .filter(line => line.starts_with("│"))
    .map(line => "{line.trim_prefix("│").cut_text("│").0.replace("┃", "").trim()}")[1..]
}

// Types the keys, and returns the lines of the odds.
pub fn Editor.odds_lines(edit self, keys: Str) -> List<Text> { odds_on(@press(keys)) }

// Returns the lines of the odds that aren't blank, without their border or scroll bar.
pub fn odds_on(screen: Str) -> List<Text> {
  screen.lines()
    .filter_map(line => line.cut_text("││").1)
    .map(line => "{line.replace("│", "").replace("┃", "").trim()}")
    .filter(line => not line.is_empty())
}

// Types the keys, and returns the lines under the outline. There are three, unless one wraps.
pub fn Editor.footer_lines(edit self, keys: Str) -> List<Text> {
  screen = @press(keys)
  lines = screen.lines().map(line => "{line}")
  border = lines.find_last_where(line => line.starts_with("╰")) else panic("no outline in {screen}")
  copy lines[border + 1..]
}

// Types the keys, and returns the last of those lines, which has any notice.
pub fn Editor.bottom_line(edit self, keys: Str) -> Text {
  lines = @footer_lines(keys)
  lines[lines.size - 1]
}

// Types the keys, and returns the others as one line.
pub fn Editor.description(edit self, keys: Str) -> Text {
  lines = @footer_lines(keys)
  lines[..lines.size - 1].join(" ")
}

// Types the keys, and returns the lines in sight of the page that's open, at 80 columns.
pub fn Editor.page_lines(edit self, keys: Str) -> List<Text> {
  screen = @draw(keys)
  var lines = List<Text>()
  for line in screen.lines() {
    if cells(line, 4, 5) == "│" { lines.push(squeezed(cells(line, 5, 75))) }
  }

  lines
}

// Scrolls to the end of the page that's open, and returns all of its lines.
pub fn Editor.whole_page(edit self) -> List<Text> {
  var lines = @page_lines("")
  loop {
    next = @page_lines(page_down)
    var overlap = next.size
    while lines.last_items(overlap) != next[..overlap] { overlap -= 1 }
    if overlap == next.size { return lines }
    lines.extend(next[overlap..])
  }
}

// Returns what's in these columns of a line, where a wide letter takes two.
pub fn cells(line: Str, first: Int, end: Int) -> Text {
  var found = "", column = 0
  for char in line.chars {
    if first <= column < end { found.push_char(char) }
    column += tui.display_width("{char}")
  }

  found
}

// Returns what comes after the first place where the text has this part.
pub fn text_after(text: Str, part: Str) -> Text {
  text.cut_text(part).1 else panic("{part} isn't in {text}")
}
