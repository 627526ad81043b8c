// What the screen shows, and what each key does.
import extra/term_ui as ui
import extra/tui { Style }
import ./app { App, Page }
import ./details
import ./odds_pane
import ./outline_pane
import ./tables { ItemId }

// How many places Page Up and Page Down carry an entry.
const page_stride = 10

// This runs again after every key, so it changes the state only inside a handler.
pub fn show(edit app: App) {
  ui.intercept_keys(event => {
    app.notice.clear()
    app.move is not none
      and app.page is none
      and event is :key(key, _)
      and moving_key(edit app, key)
  })

  ui.with_size((columns, _) => ui.row(height: :fill, () => {
    odds_width = columns * 3 / 5
    outline_pane.show(edit app, Size(columns - odds_width))
    odds_pane.show(edit app, Size(odds_width))
  }))

  ui.column(padding: (1, 0), () => footer(app))

  if app.move is none { browsing_keys(edit app) }
  if copy app.page is some(page) { page_dialog(edit app, page.value) }
}

fn browsing_keys(edit app: App) {
  if ui.is_pressed(:char('m')) {
    ui.focus("outline")
    app.pick_up()
  }

  if ui.is_pressed(:char('l')) {
    if focused_item(app) is some(item) {
      app.toggle_lock(item)
    } else {
      app.notice = "Select an item to lock."
    }
  }

  if ui.is_pressed(:enter) {
    app.open_page("Details", describe_selection(app, is_full: true))
  }

  if ui.is_pressed(:char('q')) { ui.quit() }
}

// Returns whether the key means something while an entry is being carried.
fn moving_key(edit app: App, key: tui.Key) -> Bool {
  match key {
    :up => app.carry(:up, :places(1))
    :down => app.carry(:down, :places(1))
    :left => app.carry(:up, :group)
    :right => app.carry(:down, :group)
    :page_up => app.carry(:up, :places(page_stride))
    :page_down => app.carry(:down, :places(page_stride))
    :home => app.carry(:up, :places(Size.largest()))
    :end => app.carry(:down, :places(Size.largest()))
    :enter | :char('m') => app.drop()
    :escape => app.cancel_move()
    :tab => {}
    else => return false
  }

  true
}

// Returns the item that's selected in the pane that has the focus.
fn focused_item(app: App) -> ItemId? {
  if ui.has_focus("odds") { return app.item }
  if app.selected().content is :item(item) { item } else { none }
}

fn describe_selection(app: App, is_full: Bool = false) -> List<Text> {
  match focused_item(app) {
    some(item) => details.of_item(app, item, is_full)
    none => details.of_entry(app, is_full)
  }
}

fn footer(app: App) {
  if app.move is none {
    for line in describe_selection(app) { ui.label(line) }
  } else {
    ui.label(details.of_move(app))
    ui.label(details.lock_warning(app) else " ", style: Style { color: :red, bold: true })
  }

  if not app.notice.is_empty() {
    return ui.label(app.notice, style: Style { color: :yellow, bold: true })
  }

  hints = if app.move is none {
    "m move  l lock  Enter details  q quit"
  } else {
    "↑↓ next place  ←→ next group  Enter drop  Esc cancel"
  }

  ui.label(hints, style: Style { dim: true })
}

fn page_dialog(edit app: App, page: Page) {
  ui.dialog("page", page.title, width: :percent(90), () => {
    for line in page.lines { ui.text(line) }
    ui.label("Enter or Esc closes this.", style: Style { dim: true }, align: :right)
    if ui.is_pressed(:enter) or ui.is_pressed(:escape) or ui.is_pressed(:char('q')) {
      app.page = none
    }
  })
}
