// What the screen shows, and what each key does.
import extra/term_ui as ui
import ./app { App }
import ./details
import ./odds_pane
import ./outline_pane
import ./tables { ItemId }

// This runs again after every key, so it changes the state only inside a handler.
pub fn show(edit app: App) {
  ui.with_size((columns, _) => ui.row(height: :fill, () => {
    odds_width = columns * 3 / 5
    outline_pane.show(edit app, Size(columns - odds_width))
    odds_pane.show(edit app, Size(odds_width))
  }))

  ui.column(padding: (1, 0), () => {
    for line in describe_selection(app) { ui.label(line) }
    ui.key_help()
  })

  if ui.is_pressed(:char('q'), help: "quit") { ui.quit() }
}

// Returns the item that's selected in the pane that has the focus.
fn focused_item(app: App) -> ItemId? {
  if ui.has_focus("odds") { return app.item }
  if app.selected().content is :item(item) { item } else { none }
}

fn describe_selection(app: App, is_full: Bool = false) -> List<Text> {
  match focused_item(app) {
    some(item) => details.of_item(app, item, is_full)
    none => details.of_entry(app, is_full)
  }
}
