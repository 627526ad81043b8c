// The right pane: a chest's average value, and the odds of each item in it.
import unicode
import extra/term_ui as ui
import extra/tui { Color, Run, Style }
import ./app { App }
import ./figures
import ./fraction { Fraction }
import ./hunt { chests_needed }
import ./tables { EntryId, ItemId }

table Column | title: Str | align: ui.Align {
  item       | "Item"     | :left
  was        | "Was"      | :right
  chance     | "Chance"   | :right
  exact      | "Exactly"  | :right
  chests     | "9 in 10"  | :right
  value      | "Gold"     | :right
}

// A pane that's narrower than this leaves out the values.
const wide = 64

// A pane's width on a screen of 80 columns. From there up, Was stays beside the longest "1 in N".
const usual_width = 48

// The cells that a pane's border and scroll bar take from each row.
const margins = 3

// In a very narrow pane, numbers other than the chance give way to leave the names this much room.
const min_name_width = 8

// "9 in 10" gives way if, beside Was and Chance, it would leave the names less room than this.
const readable_name_width = 12

// What a long "1 in N" leaves the names: room for a lock's mark, a letter and "…".
const squeezed_name_width = 5

const lock_mark = "🔒 "

data Row { item: ItemId, was: Fraction, chance: Fraction }

// A column's width, and its text for each row in sight, which can be slow to work out again.
data Measured { width: Size, texts: List<Text> }

// While an entry is carried out of its chest, both chests are shown.
pub fn show(edit app: App, width: Size) {
  ui.column(width: :fixed(width), () => {
    chest_panel(edit app, "odds", app.chest(), width)
    if app.chests_on_show() is [_, origin] { chest_panel(edit app, "origin", origin, width) }
  })
}

// Returns the items that the chest lists, or did, by name. A move puts those that it affects first.
fn rows_of(app: App, chest: EntryId) -> List<Row> {
  items = Set.of(app.shown().items_in(chest) + app.baseline().items_in(chest)).keys()
  items
    .filter(item => app.tables().items.has(item))
    .map(item => Row {
      item,
      was: app.baseline().chance(chest, item),
      chance: app.shown().chance(chest, item),
    })
    .sorted_by(
      row => (
        app.move is none or row.was == row.chance,
        unicode.name_key(app.tables().item(row.item).name),
      )
    )
}

fn chest_panel(edit app: App, name: Str, chest: EntryId, width: Size) {
  rows = rows_of(app, chest)
  wanted = [Column.chance, :chests, :was, :value, :exact].filter(column => match column {
    :was => rows.any(row => row.was != row.chance)
    :value => width >= wide
    else => true
  })

  is_browsing = app.move is none
  selected = if is_browsing { rows.find_where(row => row.item == app.item) else 0 } else { 0 }

  ui.panel(app.tables().chest_name(chest), height: :fill, () => {
    // The range is from the last pass, which may have had more rows.
    (first, end) = ui.visible_items(name)
    in_sight = rows.first_items(end)[min(first, rows.size)..]
    measured = share_width(app, chest, in_sight, wanted, width)
    columns = Column.all.filter(column => measured.has(column))

    // A `:fit` column wouldn't do, since it keeps the width of whatever was once in its place.
    headings = columns.map(column => ui.TableColumn {
      title: column.title,
      width: :fixed(measured[column].width),
      align: column.align,
    })

    ui.styled_text(average(app, chest, width))
    chosen = ui.table_list(name, headings, rows.size, selected, (at, index) => {
      column = columns[index]
      room = measured[column].width
      text =
        measured[column].texts.get(at - first) else cell_text(app, chest, rows[at], column, room)
      cell(app, chest, rows, rows[at], column, text, room)
    })

    if is_browsing and (chosen != selected or ui.has_focus(name)) {
      app.item = rows.get(chosen)?.item
    }
  })
}

// Gives each wanted column in turn the width that these rows need, or leaves it out if it doesn't
// fit. The names get the rest. Fractions take only room that the names don't need.
fn share_width(
  app: App,
  chest: EntryId,
  rows: [Row],
  wanted: [Column],
  width: Size,
) -> Map<Column, Measured> {
  var measured = Map<Column, Measured>(), rest = Size(max(0, width - margins))
  names = measure(app, chest, rows, :item, rest)
  for column in wanted {
    kept_for_names = match column {
      :exact => names.width
      :chance if app.chance_form is :one_in => squeezed_name_width
      :chance => Column.item.title.size
      :was if width >= usual_width => 0  // The names get the room of "9 in 10".
      else => min(names.width, min_name_width)
    }

    room = Size.of(rest - kept_for_names - 1) else continue
    needed = measure(app, chest, rows, column, room)
    if needed.width > room { continue }
    rest -= needed.width + 1
    measured[column] = needed

    if column is :was and rest < min(names.width, readable_name_width) {
      if measured.swap_remove(:chests) is some(left_out) { rest += left_out.width + 1 }
    }
  }

  measured[:item] = Measured { ..names, width: rest }
  measured
}

fn measure(app: App, chest: EntryId, rows: [Row], column: Column, room: Size) -> Measured {
  texts = rows.map(row => cell_text(app, chest, row, column, room))
  widest = texts.map(text => tui.display_width(text)).max() else 0
  Measured { width: max(column.title.size, widest), texts }
}

fn trend(before: Fraction, after: Fraction) -> Style {
  color: Color = if before == after {
    :usual
  } else if before.is_below(after) {
    :green
  } else {
    :red
  }

  Style { color }
}

fn average(app: App, chest: EntryId, width: Size) -> List<Run> {
  before = app.baseline().average(chest)
  after = app.shown().average(chest)
  was = if before == after { "" } else { "{figures.decimal(before)} → " }
  lead = "Average {was}{figures.decimal(after)} gold"
  exact = figures.exact_within(after, Size(max(0, width - 5 - lead.char_count())))
  [
    Run { text: lead, style: Style { ..trend(before, after), bold: true } },
    Run { text: if exact is some(text) { " ({text})" } else { "" } },
  ]
}

fn chance_text(app: App, chance: Fraction) -> Text {
  match app.chance_form {
    :percent => figures.percent(chance)
    :one_in => figures.one_in(chance)
  }
}

// Only a fraction, and a "1 in N" under Chance, depend on the room.
fn cell_text(app: App, chest: EntryId, row: Row, column: Column, room: Size) -> Text {
  item = app.tables().item(row.item)
  match column {
    :item => if app.design.is_locked(chest, row.item) {
      "{lock_mark}{item.name}"
    } else {
      item.name
    }
    :was => if row.was == row.chance { "" } else { chance_text(app, row.was) }
    :chance => {
      text = chance_text(app, row.chance)
      if app.chance_form is :one_in and text.size > room { "…" } else { text }
    }
    :exact => figures.exact_within(row.chance, room) else "…"
    :chests => chests_needed(row.chance).map(count => figures.brief_count(count)) else "never"
    :value => item.value.with_commas()
  }
}

// Whether what's left of this row's label, once it's shortened, could be another row's.
fn is_mistakable(app: App, rows: [Row], row: Row, label: Str, width: Size) -> Bool {
  shortened = tui.truncate(label, width)
  start = shortened.trim_prefix(lock_mark).trim_suffix("…")
  rows.any(
    other => other.item != row.item and app.tables().item(other.item).name.starts_with(start)
  )
}

fn cell(app: App, chest: EntryId, rows: [Row], row: Row, column: Column, text: Str, width: Size) {
  style = match column {
    :item => Style { color: if app.design.is_locked(chest, row.item) { :yellow } else { :usual } }
    :was => Style { dim: true }
    :chance | :exact | :chests => trend(row.was, row.chance)
    :value => Style {}
  }

  if tui.display_width(text) <= width {
    ui.label(text, style: style, align: column.align)
  } else if column is not :item {
    // Only the rows in sight were measured, and a label would show part of the number.
    ui.label("…", style: style, align: column.align)
  } else if is_mistakable(app, rows, row, text, width) {
    ui.text(text, style: style)
  } else {
    ui.label(text, style: style)
  }
}
