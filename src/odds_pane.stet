// The right pane: a chest's average value, and the odds of each item in it.
import unicode
import extra/term_ui as ui
import extra/tui { Color, Run, Style }
import ./app { App }
import ./figures
import ./fraction { Fraction }
import ./hunt { chests_needed }
import ./tables { EntryId, ItemId }

table Column | title: Str | align: ui.Align {
  item       | "Item"     | :left
  was        | "Was"      | :right
  chance     | "Chance"   | :right
  exact      | "Exactly"  | :right
  chests     | "9 in 10"  | :right
  value      | "Gold"     | :right
}

// A pane that's narrower than this leaves out the values.
const wide = 64

// A pane's width on a screen of 80 columns. From there up, Was stays beside the longest "1 in N".
const usual_width = 48

// The cells that a pane's border and scroll bar take from each row.
const margins = 3

// In a very narrow pane, numbers other than the chance give way to leave the names this much room.
const min_name_width = 8

// "9 in 10" gives way if, beside Was and Chance, it would leave the names less room than this.
const readable_name_width = 12

// What a long "1 in N" leaves the names: room for a lock's mark, a letter and "…".
const squeezed_name_width = 5

const lock_mark = "🔒 "

data Row { item: ItemId, was: Fraction, chance: Fraction }

// A column's width, and its text for each measured row, which can be slow to work out again.
data Measured { width: Size, texts: List<Text> }

// A chest's rows, the columns that they should have, and the room for them. `width` is the pane's,
// and `height` is the lines under the headings.
data Sheet { chest: EntryId, rows: List<Row>, wanted: List<Column>, width: Size, height: Size }

// The rows that are in sight, from `first` on. `names` has the lines of each one's name.
data Layout { first: Size, names: List<List<Text>>, columns: Map<Column, Measured> }

fn Layout.end(self) -> Int { @first + @names.size }

// While an entry is carried out of its chest, both chests are shown.
pub fn show(edit app: App, width: Size) {
  ui.column(width: :fixed(width), () => {
    chest_panel(edit app, "odds", app.chest(), width)
    if app.chests_on_show() is [_, origin] { chest_panel(edit app, "origin", origin, width) }
  })
}

// Returns the items that the chest lists, or did, by name. A move puts those that it affects first.
fn rows_of(app: App, chest: EntryId) -> List<Row> {
  items = Set.of(app.shown().items_in(chest) + app.baseline().items_in(chest)).keys()
  items
    .filter(item => app.tables().items.has(item))
    .map(item => Row {
      item,
      was: app.baseline().chance(chest, item),
      chance: app.shown().chance(chest, item),
    })
    .sorted_by(
      row => (
        app.move is none or row.was == row.chance,
        unicode.name_key(app.tables().item(row.item).name),
      )
    )
}

fn chest_panel(edit app: App, name: Str, chest: EntryId, width: Size) {
  rows = rows_of(app, chest)
  wanted = [Column.chance, :chests, :was, :value, :exact].filter(column => match column {
    :was => rows.any(row => row.was != row.chance)
    :value => width >= wide
    else => true
  })

  is_browsing = app.move is none
  selected = if is_browsing { rows.find_where(row => row.item == app.item) else 0 } else { 0 }

  ui.panel(app.tables().chest_name(chest), height: :fill, () => {
    ui.styled_text(average(app, chest, width))
    ui.with_size((_, lines) => {
      sheet = Sheet { chest, rows, wanted, width, height: max(1, lines - 1) }
      chosen = show_rows(app, name, sheet, selected)
      if is_browsing and (chosen != selected or ui.has_focus(name)) {
        app.item = rows.get(chosen)?.item
      }
    })
  })
}

// Returns the row that's selected afterward. Left to itself, the list would show part of a tall row
// at either edge. So it's made just as tall as the rows in sight, and is scrolled to the first.
fn show_rows(app: App, name: Str, sheet: Sheet, selected: Size) -> Size {
  drawn = ui.visible_items(name)
  layout = layout_showing(app, sheet, selected, drawn.0)
  columns = Column.all.filter(column => layout.columns.has(column))

  // A `:fit` column wouldn't do, since it keeps the width of whatever was once in its place.
  headings = columns.map(column => ui.TableColumn {
    title: column.title,
    width: :fixed(layout.columns[column].width),
    align: column.align,
  })

  height = Size(1 + layout.names.sum(lines => lines.size))

  // Scrolling causes another pass, so it mustn't be repeated if the list is too low to oblige.
  due = (layout.first, layout.end())
  if ui.has_changed("{name} range", "{drawn} {due}") and drawn != due {
    ui.scroll_to(name, layout.first)
  }

  ui.table_list(name, headings, sheet.rows.size, selected, height: :fixed(height), (at, index) => {
    // The list also asks for rows that are just out of sight.
    name_lines = layout.names.get(at - layout.first) else return ui.label("")
    column = columns[index]
    style = cell_style(app, sheet.chest, sheet.rows[at], column)
    if column is :item {
      ui.column(() => for line in name_lines { ui.label(line, style: style) })
    } else {
      ui.label(layout.columns[column].texts[at - layout.first], style: style, align: column.align)
    }
  })
}

// Scrolls no further from `last_first` than it takes to show the selected row, and then back for as
// long as that keeps the last row in sight.
fn layout_showing(app: App, sheet: Sheet, selected: Size, last_first: Size) -> Layout {
  least = last_first.clamp(max(0, selected + 1 - sheet.height), selected)
  var layout = layout_from(app, sheet, least)
  if layout.end() <= selected {
    firsts = List.filled_by(selected - least, at => least + at)
    skipped = firsts.partition_point(first => layout_from(app, sheet, first).end() <= selected)
    layout = layout_from(app, sheet, least + skipped)
  }

  while layout.end() == sheet.rows.size and layout.first > 0 and layout.names.size < sheet.height {
    earlier = layout_from(app, sheet, layout.first - 1)
    if earlier.end() < sheet.rows.size { break }
    layout = earlier
  }

  layout
}

// The columns' widths depend on the rows in sight, and those depend on how the names wrap. So this
// measures all the rows that could be in sight, and then just enough to cover those that are.
fn layout_from(app: App, sheet: Sheet, first: Size) -> Layout {
  most = min(sheet.height, sheet.rows.size - first)
  cautious = layout_measuring(app, sheet, first, most)
  for count in cautious.names.size..most {
    layout = layout_measuring(app, sheet, first, count)
    if layout.names.size <= count { return layout }
  }

  cautious
}

// Makes the columns suit so many rows, and then takes as many whole rows as fit.
fn layout_measuring(app: App, sheet: Sheet, first: Size, count: Size) -> Layout {
  rows = sheet.rows[first..]
  columns = share_width(app, sheet.chest, rows[..count], sheet.wanted, sheet.width)
  var names = List<List<Text>>(), used = 0
  for row in rows.first_items(sheet.height) {
    lines = wrapped_name(app, sheet, row, columns[:item].width)
    used += lines.size
    if used > sheet.height and not names.is_empty() { break }
    names.push(lines)
  }

  Layout { first, names, columns }
}

// Gives each wanted column in turn the width that these rows need, or leaves it out if it doesn't
// fit. The names get the rest. Fractions take only room that the names don't need.
fn share_width(
  app: App,
  chest: EntryId,
  rows: [Row],
  wanted: [Column],
  width: Size,
) -> Map<Column, Measured> {
  var measured = Map<Column, Measured>(), rest = Size(max(0, width - margins))
  names = measure(app, chest, rows, :item, rest)
  for column in wanted {
    kept_for_names = match column {
      :exact => names.width
      :chance if app.chance_form is :one_in => squeezed_name_width
      :chance => Column.item.title.size
      :was if width >= usual_width => 0  // The names get the room of "9 in 10".
      else => min(names.width, min_name_width)
    }

    room = Size.of(rest - kept_for_names - 1) else continue
    needed = measure(app, chest, rows, column, room)
    if needed.width > room { continue }
    rest -= needed.width + 1
    measured[column] = needed

    if column is :was and rest < min(names.width, readable_name_width) {
      if measured.swap_remove(:chests) is some(left_out) { rest += left_out.width + 1 }
    }
  }

  measured[:item] = Measured { ..names, width: rest }
  measured
}

fn measure(app: App, chest: EntryId, rows: [Row], column: Column, room: Size) -> Measured {
  texts = rows.map(row => cell_text(app, chest, row, column, room))
  widest = texts.map(text => tui.display_width(text)).max() else 0
  Measured { width: max(column.title.size, widest), texts }
}

fn trend(before: Fraction, after: Fraction) -> Style {
  color: Color = if before == after {
    :usual
  } else if before.is_below(after) {
    :green
  } else {
    :red
  }

  Style { color }
}

fn average(app: App, chest: EntryId, width: Size) -> List<Run> {
  before = app.baseline().average(chest)
  after = app.shown().average(chest)
  was = if before == after { "" } else { "{figures.decimal(before)} → " }
  lead = "Average {was}{figures.decimal(after)} gold"
  exact = figures.exact_within(after, Size(max(0, width - 5 - lead.char_count())))
  [
    Run { text: lead, style: Style { ..trend(before, after), bold: true } },
    Run { text: if exact is some(text) { " ({text})" } else { "" } },
  ]
}

fn chance_text(app: App, chance: Fraction) -> Text {
  match app.chance_form {
    :percent => figures.percent(chance)
    :one_in => figures.one_in(chance)
  }
}

// Only a fraction, and a "1 in N" under Chance, depend on the room.
fn cell_text(app: App, chest: EntryId, row: Row, column: Column, room: Size) -> Text {
  item = app.tables().item(row.item)
  match column {
    :item => if app.design.is_locked(chest, row.item) {
      "{lock_mark}{item.name}"
    } else {
      item.name
    }
    :was => if row.was == row.chance { "" } else { chance_text(app, row.was) }
    :chance => {
      text = chance_text(app, row.chance)
      if app.chance_form is :one_in and text.size > room { "…" } else { text }
    }
    :exact => figures.exact_within(row.chance, room) else "…"
    :chests => chests_needed(row.chance).map(count => figures.brief_count(count)) else "never"
    :value => item.value.with_commas()
  }
}

// Whether what's left of this row's label, once it's shortened, could be another row's.
fn is_mistakable(app: App, rows: [Row], row: Row, label: Str, width: Size) -> Bool {
  shortened = tui.truncate(label, width)
  start = shortened.trim_prefix(lock_mark).trim_suffix("…")
  rows.any(
    other => other.item != row.item and app.tables().item(other.item).name.starts_with(start)
  )
}

// A name that's too long is shortened, unless it could then be mistaken. If it has to wrap onto
// more lines than the pane has, the last ends in "…".
fn wrapped_name(app: App, sheet: Sheet, row: Row, width: Size) -> List<Text> {
  label = cell_text(app, sheet.chest, row, :item, width)
  if tui.display_width(label) <= width or not is_mistakable(app, sheet.rows, row, label, width) {
    return [label]
  }

  var lines = tui.wrap([Run { text: label }], width)
    .map(runs => "{runs.map(run => run.text).join("").trim_end()}")
  if lines.size > sheet.height {
    lines.truncate(sheet.height)
    lines[sheet.height - 1].add("…")
  }

  lines
}

fn cell_style(app: App, chest: EntryId, row: Row, column: Column) -> Style {
  match column {
    :item => Style { color: if app.design.is_locked(chest, row.item) { :yellow } else { :usual } }
    :was => Style { dim: true }
    :chance | :exact | :chests => trend(row.was, row.chance)
    :value => Style {}
  }
}
