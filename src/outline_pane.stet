// The left pane: the outline of chests, groups and items.
import extra/term_ui as ui
import extra/tui { Run, Style }
import ./app { App }
import ./tables { Entry, Tables }

const columns = [
  ui.TableColumn { title: "Entry" },
  ui.TableColumn { title: "Wt", width: :fit, align: :right },
]

pub fn show(edit app: App) {
  ui.panel("Tables", () => {
    entries = app.tables.entries
    row = ui.table_list("outline", columns, entries.size, app.cursor, (at, column) => {
      if column == 0 {
        ui.styled_text(title(app.tables.value, entries[at]), wraps: false)
      } else {
        ui.label("{entries[at].weight}", align: :right)
      }
    })

    app.select(row)
  })
}

fn title(tables: Tables, entry: Entry) -> List<Run> {
  indent = "  ".repeat(entry.depth)
  name = tables.name_of(entry)
  match entry.content {
    :group(group) => [
      Run { text: "{indent}{name} ", style: Style { bold: true } },
      Run { text: group.rule.describe(), style: Style { color: :cyan } },
    ]
    :item(_) => [Run { text: "{indent}{name}" }]
    :nothing => [Run { text: "{indent}{name}", style: Style { dim: true, italic: true } }]
  }
}
