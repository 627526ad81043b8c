// The right pane: a chest's average value, and the odds of each item in it.
import unicode
import extra/term_ui as ui
import extra/tui { Color, Run, Style }
import ./app { App }
import ./figures
import ./fraction { Fraction }
import ./hunt { chests_needed }
import ./tables { EntryId, ItemId }

table Column | title: Str | align: ui.Align {
  item       | "Item"     | :left
  was        | "Was"      | :right
  chance     | "Chance"   | :right
  exact      | "Exactly"  | :right
  chests     | "9 in 10"  | :right
  value      | "Gold"     | :right
}

// A pane that's narrower than this leaves out the values.
const wide = 64

data Row { item: ItemId, was: Fraction, chance: Fraction }

// While an entry is carried out of its chest, both chests are shown.
pub fn show(edit app: App, width: Size) {
  ui.column(width: :fixed(width), () => {
    chest_panel(edit app, "odds", app.chest(), width)
    if app.move is some(move) {
      origin = app.design.survey.tables.chest_of(move.origin)
      if origin != app.chest() { chest_panel(edit app, "origin", origin, width) }
    }
  })
}

// Returns the items that the chest lists, or did, by name. A move puts those that it affects first.
fn rows_of(app: App, chest: EntryId) -> List<Row> {
  items = Set.of(app.shown().items_in(chest) + app.baseline().items_in(chest)).keys()
  items
    .filter(item => app.tables().items.has(item))
    .map(item => Row {
      item,
      was: app.baseline().chance(chest, item),
      chance: app.shown().chance(chest, item),
    })
    .sorted_by(
      row => (
        app.move is none or row.was == row.chance,
        unicode.name_key(app.tables().item(row.item).name),
      )
    )
}

fn chest_panel(edit app: App, name: Str, chest: EntryId, width: Size) {
  rows = rows_of(app, chest)
  columns = Column.all.filter(column => match column {
    :was => rows.any(row => row.was != row.chance)
    :value => width >= wide
    :item | :chance | :exact | :chests => true
  })

  headings = columns.map(column => ui.TableColumn {
    title: column.title,
    width: if column is :item { :fill } else { :fit },
    align: column.align,
  })

  is_browsing = app.move is none
  selected = if is_browsing { rows.find_where(row => row.item == app.item) else 0 } else { 0 }

  ui.panel(app.tables().chest_name(chest), height: :fill, () => {
    ui.styled_text(average(app, chest, width), wraps: false)
    chosen = ui.table_list(name, headings, rows.size, selected, (at, column) => {
      cell(app, chest, rows[at], columns[column], width)
    })

    if is_browsing and (chosen != selected or ui.has_focus(name)) {
      app.item = rows.get(chosen)?.item
    }
  })
}

fn trend(before: Fraction, after: Fraction) -> Style {
  color: Color = if before == after {
    :usual
  } else if before.is_below(after) {
    :green
  } else {
    :red
  }

  Style { color }
}

fn average(app: App, chest: EntryId, width: Size) -> List<Run> {
  before = app.baseline().average(chest)
  after = app.shown().average(chest)
  was = if before == after { "" } else { "{figures.decimal(before)} → " }
  lead = "Average {was}{figures.decimal(after)} gold"
  exact = figures.exact_within(after, Size(max(0, width - 5 - lead.char_count())))
  [
    Run { text: lead, style: Style { ..trend(before, after), bold: true } },
    Run { text: if exact is some(text) { " ({text})" } else { "" } },
  ]
}

fn cell(app: App, chest: EntryId, row: Row, column: Column, width: Size) {
  item = app.tables().item(row.item)
  is_locked = app.design.is_locked(chest, row.item)
  text = match column {
    :item => if is_locked { "🔒 {item.name}" } else { item.name }
    :was => if row.was == row.chance { "" } else { figures.percent(row.was) }
    :chance => figures.percent(row.chance)
    :exact => figures.exact_within(row.chance, Size(max(9, width - 56))) else "…"
    :chests => chests_needed(row.chance).map(count => figures.brief_count(count)) else "never"
    :value => item.value.with_commas()
  }

  style = match column {
    :item => Style { color: if is_locked { :yellow } else { :usual } }
    :was => Style { dim: true }
    :chance | :exact | :chests => trend(row.was, row.chance)
    :value => Style {}
  }

  ui.label(text, style: style, align: column.align)
}
