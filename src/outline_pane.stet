// The left pane: the outline of chests, groups and items.
import unicode
import extra/term_ui as ui
import extra/tui { Run, Style }
import ./app { App }
import ./figures
import ./tables { Group, Tables }

const columns = [
  ui.TableColumn { title: "Entry" },
  ui.TableColumn { title: "Wt", width: :fit, align: :right },
  ui.TableColumn { title: "Chosen", width: :fit, align: :right },
]

// A pane that's narrower than this leaves out the last column.
const wide = 44

// A group's rule is left out if it would leave its name fewer letters than this.
const min_name_letters = 4

pub fn show(edit app: App, width: Size) {
  ui.panel(
    if app.has_changes() { "Tables (unsaved)" } else { "Tables" },
    width: :fixed(width),
    () => {
      headings = columns.first_items(if width >= wide { 3 } else { 2 })
      visible = app.visible()
      selected = visible.find(app.cursor) else panic("the selected entry isn't folded away")
      chosen = ui.table_list("outline", headings, visible.size, selected, (row, column) => {
        match column {
          0 => ui.with_size(height: :fixed(1), (room, _) => {
            ui.styled_text(title(app, visible[row], width, room), wraps: false)
          })
          1 => weight(app.tables(), visible[row])
          else => ui.label(figures.percent(app.shown().reach(visible[row])), align: :right)
        }
      })

      if chosen != selected and app.move is none { app.select(visible[chosen]) }
    },
  )
}

// A weight is dimmed in a group that gives every child, where it counts for nothing.
fn weight(tables: Tables, at: Size) {
  parent = tables.parent_of(at) else return ui.label("")
  is_unused = tables.entries[parent].content is :group(group) and group.rule is :all
  ui.label("{tables.entries[at].weight}", style: Style { dim: is_unused }, align: :right)
}

fn marker(app: App, at: Size) -> Str {
  if app.move is not none and at == app.cursor { return "↕ " }
  if not app.tables().entries[at].is_group() { return "" }
  if app.is_folded(at) { "▸ " } else { "▾ " }
}

// Past a third of the pane, the depth is written as a number, so that names stay in sight.
fn indentation(depth: Size, width: Size) -> Text {
  deepest = width / 6
  if depth <= deepest { "  ".repeat(depth) } else { "{"  ".repeat(deepest)}{depth}: " }
}

// The rule is whole or left out, since "draw 1…" would read as another rule.
fn group_title(indent: Str, group: Group, room: Size) -> List<Run> {
  bold = Style { bold: true }
  rule = group.rule.describe()
  name_room = Size(max(0, room - tui.display_width("{indent} {rule}")))
  shortest = "{unicode.first_graphemes(group.name, min_name_letters)}…"
  if min(tui.display_width(group.name), tui.display_width(shortest)) > name_room {
    return [Run { text: "{indent}{group.name}", style: bold }]
  }

  [
    Run { text: "{indent}{tui.truncate(group.name, name_room)} ", style: bold },
    Run { text: rule, style: Style { color: :cyan } },
  ]
}

// `width` is the pane's, and `room` is what the other columns leave of it.
fn title(app: App, at: Size, width: Size, room: Size) -> List<Run> {
  entry = app.tables().entries[at]
  indent = indentation(entry.depth, width) + marker(app, at)
  name = app.tables().name_of(entry)
  match entry.content {
    :group(group) => group_title(indent, group, room)
    :item(_) => [Run { text: "{indent}{name}" }]
    :link(_) => [Run { text: "{indent}{name}", style: Style { color: :cyan } }]
    :nothing => [Run { text: "{indent}{name}", style: Style { dim: true, italic: true } }]
  }
}
