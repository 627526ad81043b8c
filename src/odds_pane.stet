// The right pane: a chest's average value, and the odds of each item in it.
import unicode
import extra/term_ui as ui
import extra/tui { Style }
import ./app { App }
import ./figures
import ./hunt { chests_needed }
import ./tables { EntryId, ItemId }

table Column | title: Str | align: ui.Align {
  item       | "Item"     | :left
  chance     | "Chance"   | :right
  exact      | "Exactly"  | :right
  chests     | "9 in 10"  | :right
  value      | "Gold"     | :right
}

// A pane that's narrower than this leaves out a column.
const wide = 60

// Returns the items that the chest lists, by name.
fn listed_items(app: App, chest: EntryId) -> List<ItemId> {
  rated = app.survey.rated(chest) else return []
  rated.chest.values.keys().sorted_by(item => unicode.name_key(app.tables().item(item).name))
}

pub fn show(edit app: App, width: Size) {
  chest = app.chest()
  rated = copy app.survey.rated(chest) else panic("every chest is rated")
  columns = Column.all.filter(column => width >= wide or column is not :value)
  exact_width = Size(max(9, width - 52))
  items = listed_items(app, chest)
  selected = items.find_where(item => item == app.item) else 0

  ui.panel(app.tables().name_of(rated.chest.entries[0]), width: :fixed(width), () => {
    ui.label("Average value {figures.gold(rated.odds.average)}", style: Style { bold: true })
    headings = columns.map(column => ui.TableColumn {
      title: column.title,
      width: if column is :item { :fill } else { :fit },
      align: column.align,
    })

    row = ui.table_list("odds", headings, items.size, selected, (at, column) => {
      text = cell(app, chest, items[at], columns[column], exact_width)
      ui.label(text, align: columns[column].align)
    })

    if row != selected or ui.has_focus("odds") { app.item = items.get(row) }
  })
}

fn cell(app: App, chest: EntryId, item: ItemId, column: Column, exact_width: Size) -> Text {
  chance = app.survey.chance(chest, item)
  match column {
    :item => app.tables().item(item).name
    :chance => figures.percent(chance)
    :exact => figures.exact_within(chance, exact_width) else "…"
    :chests => if chests_needed(chance) is some(count) {
      figures.brief_count(count)
    } else {
      "never"
    }
    :value => app.tables().item(item).value.with_commas()
  }
}
