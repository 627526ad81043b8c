// The columns of the odds: what's written in each, and which gives way to which.
part of odds_pane

// They're shown in this order, from left to right.
table Column | title: Str | align: ui.Align {
  item       | "Item"     | :left
  was        | "Was"      | :right
  chance     | "Chance"   | :right
  exact      | "Exactly"  | :right
  chests     | "9 in 10"  | :right
  value      | "Gold"     | :right
}

// The pane's width on a screen of 80 columns, and on one of 107.
const usual_width = 48
const wide = 64

// The cells that a pane's border and scroll bar take from each row.
const margins = 3

const lock_mark = "🔒 "

// A column's text for each measured row, which can be slow to work out again, and its width.
data Cells { column: Column, texts: List<Text>, width: Size }

// The columns that have been given room so far, and the cells that are left for the names.
type Shares { columns: Map<Column, Cells> = Map(), left: Size }

// Returns how wide another column can be, after the space before it.
fn Shares.room(self, leaving: Size) -> Size { max(0, @left - 1 - leaving) }

// Adds the column, unless that would leave the names fewer cells than `leaving`.
fn Shares.offer(edit self, take cells: Cells, leaving: Size) {
  if cells.width > @room(leaving) { return }
  @left -= cells.width + 1
  @columns[cells.column] = cells
}

// Returns the columns that suit these rows. Each gives way to those that are offered room before
// it, and to the cells that it has to leave the names.
fn Sheet.columns_for(self, rows: [Row]) -> Map<Column, Cells> {
  var shares = Shares { left: max(0, @width - margins) }
  names = @cells(rows, :item, shares.left)

  // What a column may have to leave the names, which is never more than they need.
  (whole, readable, short) = (names.width, min(names.width, 12), min(names.width, 8))

  // Chance leaves just the names' heading, or as "1 in N", a lock's mark, a letter and "…".
  initial = if @app.chance_form is :one_in { 5 } else { Column.item.title.size }
  shares.offer(@cells(rows, :chance, shares.room(initial)), leaving: initial)

  chests = @cells(rows, :chests, shares.room(short))
  if @has_was {
    was = @cells(rows, :was, shares.room(short))
    if @width >= usual_width or was.width + 1 + chests.width <= shares.room(short) {
      shares.offer(was, leaving: short)
      shares.offer(chests, leaving: readable)
    } else {
      // In a narrow pane with no room for both, it's Was that gives way.
      shares.offer(chests, leaving: short)
      shares.offer(was, leaving: short)
    }
  } else {
    shares.offer(chests, leaving: short)
  }

  if @width >= wide {
    shares.offer(@cells(rows, :value, shares.room(short)), leaving: short)
  }

  shares.offer(@cells(rows, :exact, shares.room(whole)), leaving: whole)

  shares.columns[:item] = Cells { ..names, width: shares.left }
  shares.columns
}

// A fraction, or a "1 in N" under Chance, is "…" if it needs more than `room`.
fn Sheet.cells(self, rows: [Row], column: Column, room: Size) -> Cells {
  // If even the heading is too wide, the figures aren't worth working out.
  if column.title.size > room { return Cells { column, texts: [], width: column.title.size } }

  texts = rows.map(row => match column {
    :item => @label(row)
    :was => if row.was == row.chance { "" } else { @chance_text(row.was) }
    :chance => {
      text = @chance_text(row.chance)
      if @app.chance_form is :one_in and text.size > room { "…" } else { text }
    }
    :exact => figures.exact_within(row.chance, room) else "…"
    :chests => chests_needed(row.chance).map(count => figures.brief_count(count)) else "never"
    :value => @app.tables().item(row.item).value.with_commas()
  })

  widest = texts.map(text => tui.display_width(text)).max() else 0
  Cells { column, texts, width: max(column.title.size, widest) }
}

// Returns the item's name, with a mark if it's locked.
fn Sheet.label(self, row: Row) -> Text {
  name = @app.tables().item(row.item).name
  if @is_locked(row) { "{lock_mark}{name}" } else { name }
}

fn Sheet.chance_text(self, chance: Fraction) -> Text {
  match @app.chance_form {
    :percent => figures.percent(chance)
    :one_in => figures.one_in(chance)
  }
}
