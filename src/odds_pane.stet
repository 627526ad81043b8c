// The right pane: a chest's average value, and the odds of each item in it.
part odds_columns

import unicode
import extra/term_ui as ui
import extra/tui { Color, Run, Style }
import ./app { App }
import ./figures
import ./fraction { Fraction }
import ./hunt { chests_needed }
import ./tables { EntryId, ItemId }

data Row { item: ItemId, was: Fraction, chance: Fraction }

// A chest's rows, and the room for them. `has_was` says whether any row's chance has changed.
// `width` is the pane's, and `height` is the lines under the headings.
data Sheet { app: read App, chest: EntryId, rows: [Row], has_was: Bool, width: Size, height: Size }

fn Sheet.is_locked(self, row: Row) -> Bool { @app.design.is_locked(@chest, row.item) }

// The rows that are in sight, from `first` on. `names` has the lines of each one's name.
data Layout { first: Size, names: List<List<Text>>, columns: Map<Column, Cells> }

fn Layout.end(self) -> Int { @first + @names.size }

// While an entry is carried out of its chest, both chests are shown.
pub fn show(edit app: App, width: Size) {
  ui.column(width: :fixed(width), () => {
    chest_panel(edit app, "odds", app.chest(), width)
    if app.chests_on_show() is [_, origin] { chest_panel(edit app, "origin", origin, width) }
  })
}

// Returns the items that the chest lists, or did, by name. A move puts those that it affects first.
fn rows_of(app: App, chest: EntryId) -> List<Row> {
  items = Set.of(app.shown().items_in(chest) + app.baseline().items_in(chest)).keys()
  items
    .filter(item => app.tables().items.has(item))
    .map(item => Row {
      item,
      was: app.baseline().chance(chest, item),
      chance: app.shown().chance(chest, item),
    })
    .sorted_by(
      row => (
        app.move is none or row.was == row.chance,
        unicode.name_key(app.tables().item(row.item).name),
      )
    )
}

fn chest_panel(edit app: App, name: Str, chest: EntryId, width: Size) {
  rows = rows_of(app, chest)
  has_was = rows.any(row => row.was != row.chance)
  is_browsing = app.move is none
  selected = if is_browsing { rows.find_where(row => row.item == app.item) else 0 } else { 0 }

  ui.panel(app.tables().chest_name(chest), height: :fill, () => {
    ui.styled_text(average(app, chest, width))
    ui.with_size((_, lines) => {
      sheet = Sheet { app, chest, rows, has_was, width, height: max(1, lines - 1) }
      chosen = show_rows(name, sheet, selected)
      if is_browsing and (chosen != selected or ui.has_focus(name)) {
        app.item = rows.get(chosen)?.item
      }
    })
  })
}

// Returns the row that's selected afterward. Left to itself, the list would show part of a tall row
// at either edge. So it's made just as tall as the rows in sight, and is scrolled to the first.
fn show_rows(name: Str, sheet: Sheet, selected: Size) -> Size {
  drawn = ui.visible_items(name)
  layout = layout_showing(sheet, selected, drawn.0)
  columns = Column.all.filter(column => layout.columns.has(column))

  // A `:fit` column wouldn't do, since it keeps the width of whatever was once in its place.
  headings = columns.map(column => ui.TableColumn {
    title: column.title,
    width: :fixed(layout.columns[column].width),
    align: column.align,
  })

  height = Size(1 + layout.names.sum(lines => lines.size))

  // Scrolling causes another pass, so it mustn't be repeated if the list is too low to oblige.
  due = (layout.first, layout.end())
  if ui.has_changed("{name} range", "{drawn} {due}") and drawn != due {
    ui.scroll_to(name, layout.first)
  }

  ui.table_list(name, headings, sheet.rows.size, selected, height: :fixed(height), (at, index) => {
    // The list also asks for rows that are just out of sight.
    name_lines = layout.names.get(at - layout.first) else return ui.label("")
    column = columns[index]
    style = sheet.cell_style(sheet.rows[at], column)
    if column is :item {
      ui.column(() => for line in name_lines { ui.label(line, style: style) })
    } else {
      ui.label(layout.columns[column].texts[at - layout.first], style: style, align: column.align)
    }
  })
}

// Scrolls no further from `last_first` than it takes to show the selected row, and then back for as
// long as that keeps the last row in sight.
fn layout_showing(sheet: Sheet, selected: Size, last_first: Size) -> Layout {
  least = last_first.clamp(max(0, selected + 1 - sheet.height), selected)
  var layout = layout_from(sheet, least)
  if layout.end() <= selected {
    firsts = List.filled_by(selected - least, at => least + at)
    skipped = firsts.partition_point(first => layout_from(sheet, first).end() <= selected)
    layout = layout_from(sheet, least + skipped)
  }

  while layout.end() == sheet.rows.size and layout.first > 0 and layout.names.size < sheet.height {
    earlier = layout_from(sheet, layout.first - 1)
    if earlier.end() < sheet.rows.size { break }
    layout = earlier
  }

  layout
}

// The columns' widths depend on the rows in sight, and those depend on how the names wrap. So this
// measures all the rows that could be in sight, and then just enough to cover those that are.
fn layout_from(sheet: Sheet, first: Size) -> Layout {
  most = min(sheet.height, sheet.rows.size - first)
  cautious = layout_measuring(sheet, first, most)
  for count in cautious.names.size..most {
    layout = layout_measuring(sheet, first, count)
    if layout.names.size <= count { return layout }
  }

  cautious
}

// Makes the columns suit so many rows, and then takes as many whole rows as fit.
fn layout_measuring(sheet: Sheet, first: Size, count: Size) -> Layout {
  rows = sheet.rows[first..]
  columns = sheet.columns_for(rows[..count])
  var names = List<List<Text>>(), used = 0
  for row in rows.first_items(sheet.height) {
    lines = wrapped_name(sheet, row, columns[:item].width)
    used += lines.size
    if used > sheet.height and not names.is_empty() { break }
    names.push(lines)
  }

  Layout { first, names, columns }
}

fn trend(before: Fraction, after: Fraction) -> Style {
  color: Color = if before == after {
    :usual
  } else if before.is_below(after) {
    :green
  } else {
    :red
  }

  Style { color }
}

fn average(app: App, chest: EntryId, width: Size) -> List<Run> {
  before = app.baseline().average(chest)
  after = app.shown().average(chest)
  was = if before == after { "" } else { "{figures.decimal(before)} → " }
  lead = "Average {was}{figures.decimal(after)} gold"
  exact = figures.exact_within(after, Size(max(0, width - 5 - lead.char_count())))
  [
    Run { text: lead, style: Style { ..trend(before, after), bold: true } },
    Run { text: if exact is some(text) { " ({text})" } else { "" } },
  ]
}

// Whether what's left of this row's label, once it's shortened, could be another row's.
fn is_mistakable(sheet: Sheet, row: Row, label: Str, width: Size) -> Bool {
  shortened = tui.truncate(label, width)
  start = shortened.trim_prefix(lock_mark).trim_suffix("…")
  sheet.rows.any(
    other => other.item != row.item and sheet.app.tables().item(other.item).name.starts_with(start)
  )
}

// A name that's too long is shortened, unless it could then be mistaken. If it has to wrap onto
// more lines than the pane has, the last ends in "…".
fn wrapped_name(sheet: Sheet, row: Row, width: Size) -> List<Text> {
  label = sheet.label(row)
  if tui.display_width(label) <= width or not is_mistakable(sheet, row, label, width) {
    return [label]
  }

  var lines = tui.wrap([Run { text: label }], width)
    .map(runs => "{runs.map(run => run.text).join("").trim_end()}")
  if lines.size > sheet.height {
    lines.truncate(sheet.height)
    lines[sheet.height - 1].add("…")
  }

  lines
}

fn Sheet.cell_style(self, row: Row, column: Column) -> Style {
  match column {
    :item => Style { color: if @is_locked(row) { :yellow } else { :usual } }
    :was => Style { dim: true }
    :chance | :exact | :chests => trend(row.was, row.chance)
    :value => Style {}
  }
}
