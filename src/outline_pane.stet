// The left pane: the outline of chests, groups and items.
import extra/term_ui as ui
import extra/tui { Run, Style }
import ./app { App }
import ./figures
import ./tables { Tables }

const columns = [
  ui.TableColumn { title: "Entry" },
  ui.TableColumn { title: "Wt", width: :fit, align: :right },
  ui.TableColumn { title: "Chosen", width: :fit, align: :right },
]

// A pane that's narrower than this leaves out the last column.
const wide = 44

pub fn show(edit app: App, width: Size) {
  ui.panel("Tables", width: :fixed(width), () => {
    headings = columns.first_items(if width >= wide { 3 } else { 2 })
    row = ui.table_list(
      "outline",
      headings,
      app.tables().entries.size,
      app.cursor,
      (at, column) => {
        match column {
          0 => ui.styled_text(title(app, at), wraps: false)
          1 => weight(app.tables(), at)
          else => ui.label(figures.percent(app.shown().reach(at)), align: :right)
        }
      },
    )
    if row != app.cursor and app.move is none { app.select(row) }
  })
}

// A weight is dimmed in a group that gives every child, where it counts for nothing.
fn weight(tables: Tables, at: Size) {
  parent = tables.parent_of(at) else return ui.label("")
  is_unused = tables.entries[parent].content is :group(group) and group.rule is :all
  ui.label("{tables.entries[at].weight}", style: Style { dim: is_unused }, align: :right)
}

fn title(app: App, at: Size) -> List<Run> {
  entry = app.tables().entries[at]
  indent =
    "  ".repeat(entry.depth) + (if app.move is not none and at == app.cursor { "↕ " } else { "" })
  name = app.tables().name_of(entry)
  match entry.content {
    :group(group) => [
      Run { text: "{indent}{name} ", style: Style { bold: true } },
      Run { text: group.rule.describe(), style: Style { color: :cyan } },
    ]
    :item(_) => [Run { text: "{indent}{name}" }]
    :nothing => [Run { text: "{indent}{name}", style: Style { dim: true, italic: true } }]
  }
}
