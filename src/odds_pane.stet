// The right pane: a chest's average value, and the odds of each item in it.
part odds_columns, odds_rows

import unicode
import extra/term_ui as ui
import extra/tui { Color, Run, Style }
import ./app { App }
import ./figures
import ./fraction { Fraction }
import ./hunt { chests_needed }
import ./tables { EntryId, ItemId }

data Row { item: ItemId, was: Fraction, chance: Fraction }

// A chest's rows, and the room for them. `has_was` says whether any row's chance has changed.
// `width` is the pane's, and `height` is the lines under the headings.
data Sheet { app: read App, chest: EntryId, rows: [Row], has_was: Bool, width: Size, height: Size }

fn Sheet.is_locked(self, row: Row) -> Bool { @app.design.is_locked(@chest, row.item) }

// While an entry is carried out of its chest, both chests are shown.
pub fn show(edit app: App, width: Size) {
  ui.column(width: :fixed(width), () => {
    chest_panel(edit app, "odds", app.chest(), width)
    if app.chests_on_show() is [_, origin] { chest_panel(edit app, "origin", origin, width) }
  })
}

// Returns the items that the chest lists, or did, by name. A move puts those that it affects first.
fn rows_of(app: App, chest: EntryId) -> List<Row> {
  items = Set.of(app.shown().items_in(chest) + app.baseline().items_in(chest)).keys()
  items
    .filter(item => app.tables().items.has(item))
    .map(item => Row {
      item,
      was: app.baseline().chance(chest, item),
      chance: app.shown().chance(chest, item),
    })
    .sorted_by(
      row => (
        app.move is none or row.was == row.chance,
        unicode.name_key(app.tables().item(row.item).name),
      )
    )
}

fn chest_panel(edit app: App, name: Str, chest: EntryId, width: Size) {
  rows = rows_of(app, chest)
  has_was = rows.any(row => row.was != row.chance)
  is_browsing = app.move is none
  selected = if is_browsing { rows.find_where(row => row.item == app.item) else 0 } else { 0 }

  ui.panel(app.tables().chest_name(chest), height: :fill, () => {
    ui.styled_text(average(app, chest, width))
    ui.with_size((_, lines) => {
      sheet = Sheet { app, chest, rows, has_was, width, height: max(1, lines - 1) }
      chosen = show_rows(name, sheet, selected)
      if is_browsing and (chosen != selected or ui.has_focus(name)) {
        app.item = rows.get(chosen)?.item
      }
    })
  })
}

// Returns the row that's selected afterward. Left to itself, the list would show part of a tall row
// at either edge. So it's made just as tall as the rows in sight, and is scrolled to the first.
fn show_rows(name: Str, sheet: Sheet, selected: Size) -> Size {
  drawn = ui.visible_items(name)
  window = sheet.scroll_to_selected(selected, drawn.0)
  columns = Column.all.filter(column => window.columns.has(column))

  // A `:fit` column wouldn't do, since it keeps the width of whatever was once in its place.
  headings = columns.map(column => ui.TableColumn {
    title: column.title,
    width: :fixed(window.columns[column].width),
    align: column.align,
  })

  height = Size(1 + window.names.sum(lines => lines.size))

  // Scrolling causes another pass, so it mustn't be repeated if the list is too low to oblige.
  due = (window.first, window.end())
  if ui.has_changed("{name} range", "{drawn} {due}") and drawn != due {
    ui.scroll_to(name, window.first)
  }

  ui.table_list(name, headings, sheet.rows.size, selected, height: :fixed(height), (at, index) => {
    // The list also asks for rows that are just out of sight.
    name_lines = window.names.get(at - window.first) else return ui.label("")
    column = columns[index]
    style = sheet.cell_style(sheet.rows[at], column)
    if column is :item {
      ui.column(() => for line in name_lines { ui.label(line, style: style) })
    } else {
      ui.label(window.columns[column].texts[at - window.first], style: style, align: column.align)
    }
  })
}

fn Sheet.cell_style(self, row: Row, column: Column) -> Style {
  match column {
    :item => Style { color: if @is_locked(row) { :yellow } else { :usual } }
    :was => Style { dim: true }
    :chance | :exact | :chests => trend(row.was, row.chance)
    :value => Style {}
  }
}

fn average(app: App, chest: EntryId, width: Size) -> List<Run> {
  before = app.baseline().average(chest)
  after = app.shown().average(chest)
  was = if before == after { "" } else { "{figures.decimal(before)} → " }
  lead = "Average {was}{figures.decimal(after)} gold"
  exact = figures.exact_within(after, Size(max(0, width - 5 - lead.char_count())))
  [
    Run { text: lead, style: Style { ..trend(before, after), bold: true } },
    Run { text: if exact is some(text) { " ({text})" } else { "" } },
  ]
}

fn trend(before: Fraction, after: Fraction) -> Style {
  color: Color = if before == after {
    :usual
  } else if before.is_below(after) {
    :green
  } else {
    :red
  }

  Style { color }
}
