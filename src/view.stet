// What the screen shows, and what each key does.
import extra/term_ui as ui
import extra/tui { Style }
import ./app { App, Page }
import ./details
import ./odds_pane
import ./outline_pane
import ./tables { ItemId }
import ./wording { Wordings }

// How many places Page Up and Page Down carry an entry.
const page_stride = 10

const all_keys = """
  ↑ ↓    select                Tab    switch between outline and odds
  ← →    fold, unfold          Enter  show fractions in full
  m      move an entry         l      lock or unlock an item's chance
  a      add an item           g      add a group
  n      add a Nothing         c      add a chest
  i      link to a chest       →      on a link, select its chest
  e      make a group a chest  o      replace a link with a copy
  w + -  set the weight        t      pick one, give all or draw some
  v      set an item's value   r      rename
  x      delete                u U    undo, redo
  d      show what changed     s      save, with a report
  %      show chances as percentages or as "1 in N"
  q      quit

  "9 in 10" is the chests that nine players in ten need to find it.
  """

// This runs again after every key, so it changes the state only inside a handler. `save` returns
// false if it has left the designer something to read.
pub fn show(edit app: App, save: fn(edit App) -> Bool) {
  ui.intercept_keys(event => {
    app.notice.clear()
    app.move is not none
      and app.page is none
      and event is :key(key, _)
      and moving_key(edit app, key)
  })

  ui.with_size((columns, _) => ui.row(height: :fill, () => {
    odds_width = columns * 3 / 5
    outline_pane.show(edit app, Size(columns - odds_width))
    odds_pane.show(edit app, Size(odds_width))
  }))

  ui.column(padding: (1, 0), () => ui.with_size(height: :fit, (columns, _) => footer(app, columns)))

  if app.move is none { browsing_keys(edit app) }
  if app.move is none and ui.is_pressed(:char('s')) { _ = save(edit app) }
  if ui.is_pressed(:char('%')) { app.switch_chance_form() }
  if app.is_confirming_quit { quit_dialog(edit app, save) }
  if app.prompt is not none { prompt_dialog(edit app) }
  if copy app.page is some(page) { page_dialog(edit app, page.value) }
}

fn browsing_keys(edit app: App) {
  if ui.has_focus("outline") { entry_keys(edit app) }
  if ui.is_pressed(:char('l')) and needed_item(edit app) is some(item) { app.toggle_lock(item) }
  if ui.is_pressed(:char('v')) and needed_item(edit app) is some(item) {
    app.ask(:item_value(item))
  }

  if ui.is_pressed(:char('r')) {
    app.ask(if focused_item(app) is some(item) { :item_name(item) } else { :group_name })
  }

  if ui.is_pressed(:char('u')) { app.undo() }
  if ui.is_pressed(:char('U')) { app.redo() }
  if ui.is_pressed(:char('d')) { app.show_changes() }
  if ui.is_pressed(:char('c')) { app.ask(:new_chest) }
  if ui.is_pressed(:enter) {
    app.open_page("Details", details.page(app, focused_item(app)))
  }

  if ui.is_pressed(:char('?')) { app.open_page("Keys", [all_keys]) }
  if ui.is_pressed(:char('q')) {
    if app.has_changes() { app.is_confirming_quit = true } else { ui.quit() }
  }
}

// These act on the outline's selected entry, so they do nothing in the other pane.
fn entry_keys(edit app: App) {
  if ui.is_pressed(:left) { app.fold() }
  if ui.is_pressed(:right) { app.unfold() }
  if ui.is_pressed(:char('m')) { app.pick_up() }
  if ui.is_pressed(:char('a')) { app.ask(:new_item) }
  if ui.is_pressed(:char('g')) { app.ask(:new_group) }
  if ui.is_pressed(:char('n')) { app.add_nothing() }
  if ui.is_pressed(:char('i')) { app.ask(:new_link) }
  if ui.is_pressed(:char('e')) { app.make_chest() }
  if ui.is_pressed(:char('o')) { app.copy_linked_chest() }
  if ui.is_pressed(:char('w')) { app.ask(:weight) }
  if ui.is_pressed(:char('+')) or ui.is_pressed(:char('=')) { app.nudge_weight(1) }
  if ui.is_pressed(:char('-')) { app.nudge_weight(-1) }
  if ui.is_pressed(:char('t')) { app.ask(:rule) }
  if ui.is_pressed(:char('x')) or ui.is_pressed(:delete) { app.delete() }
}

// Returns whether the key means something while an entry is being carried.
fn moving_key(edit app: App, key: tui.Key) -> Bool {
  match key {
    :up => app.carry(:up, :places(1))
    :down => app.carry(:down, :places(1))
    :left => app.carry(:up, :group)
    :right => app.carry(:down, :group)
    :page_up => app.carry(:up, :places(page_stride))
    :page_down => app.carry(:down, :places(page_stride))
    :home => app.carry(:up, :places(Size.largest()))
    :end => app.carry(:down, :places(Size.largest()))
    :enter | :char('m') => app.drop()
    :escape => app.cancel_move()
    :tab => {}
    else => return false
  }

  true
}

// Returns the item that's selected in the pane that has the focus.
fn focused_item(app: App) -> ItemId? {
  if ui.has_focus("odds") { return app.item }
  if app.selected().content is :item(item) { item } else { none }
}

fn needed_item(edit app: App) -> ItemId? {
  item = focused_item(app)
  if item is none { app.notify("Select an item first.") }
  item
}

// A line that's still too long wraps if it has a name, which can't be any shorter and stay clear.
fn footer_line(app: App, line: Wordings, columns: Size, style: Style = Style {}) {
  text = wording.fitting(line, columns, app.tables())
  if wording.names_in(line[line.size - 1]).is_empty() {
    ui.label(text, style: style)
  } else {
    ui.text(text, style: style)
  }
}

fn footer(app: App, columns: Size) {
  if app.move is none {
    for line in details.footer(app, focused_item(app)) { footer_line(app, line, columns) }
  } else {
    footer_line(app, details.of_move(app), columns)
    warning = details.lock_warning(app) else [wording.plain(" ")]
    footer_line(app, warning, columns, Style { color: :red, bold: true })
  }

  if not app.notice.is_empty() {
    return footer_line(app, app.notice, columns, Style { color: :yellow, bold: true })
  }

  hints = if app.move is not none {
    "↑↓ next place  ←→ next group  Enter drop  Esc cancel"
  } else if ui.has_focus("odds") {
    "l lock  v value  r rename  u undo  s save  Tab outline  ? all keys  q quit"
  } else {
    "m move  l lock  a add  w weight  u undo  s save  Tab odds  ? all keys  q quit"
  }

  ui.label(hints, style: Style { dim: true })
}

fn quit_dialog(edit app: App, save: fn(edit App) -> Bool) {
  ui.dialog("quit", "Save your changes before quitting?", () => {
    if ui.is_pressed(:char('y'), help: "save") {
      app.is_confirming_quit = false
      if save(edit app) { ui.quit() }
    }

    if ui.is_pressed(:char('n'), help: "discard") { ui.quit() }
    if ui.is_pressed(:escape, help: "go back") { app.is_confirming_quit = false }
    ui.key_help()
  })
}

fn prompt_dialog(edit app: App) {
  var prompt = copy app.prompt else return
  ui.dialog("prompt {prompt.title}", copy prompt.title, width: :fixed(60), () => {
    is_submitted = ui.text_input("answer", edit prompt.typed)
    if not prompt.problem.is_empty() { ui.text(prompt.problem, style: ui.theme().error) }
    ui.label("Enter accept  Esc cancel", style: Style { dim: true }, align: :right)
    app.prompt = prompt
    if is_submitted { app.submit() }
    if ui.is_pressed(:escape) { app.prompt = none }
  })
}

fn page_dialog(edit app: App, page: Page) {
  ui.dialog("page", "{page.title} (Esc closes, Page Down scrolls)", width: :percent(90), () => {
    for line in page.lines { ui.text(line) }
    if ui.is_pressed(:enter) or ui.is_pressed(:escape) or ui.is_pressed(:char('q')) {
      app.page = none
    }
  })
}
