// These tests run the real main on a fake terminal. Time is simulated, so waiting takes no time.
import sockets { FakeSignals }
import system { FakeDisk, FakeEnv, FakeLog, FakeStdin, FakeStdout }
import unix { FakeStderr, FakeTerminal }
import extra/tui
import ./design { Design }
import ./helpers { design_of, item_named, outline, weight_of }
import ./keyboard { clear, ctrl_c, down, end }
import ./saving { save }
import ./tables { EntryId }

with Env = FakeEnv { vars: Map(), arguments: ["loot"] },
  Fs, Disk, FileInfo, FileControl = FakeDisk.new(),
  Log = FakeLog.new(),
  Signals = FakeSignals.new(),
  Stderr = FakeStderr {},
  Stdin = FakeStdin { input: [], stays_open: true },
  Stdout, Console = FakeStdout.new(),
  Terminal = FakeTerminal.new()

// Adds one to the weight of the sample's copper coins.
const small_edit = "{down}+"

fn run_with(keys: Str) -> u8 {
  run_as_written()  // If a key were lost, the program would rightly keep running.
  Stdin.after(1s, keys)
  main()
}

fn errors() -> Text { "{Log.lines.join("\n")}\n{Stderr.bytes.utf8_lossy()}" }

// Opens the sample in "loot", as main would.
fn opened_sample() -> State {
  State { app: App.new(sample_design()), storage: storage.open("loot").0 }
}

// Does the same, and adds to the weight of the copper coins. It saves first if `is_saved_before`.
fn edited_sample(step: Int = 1, is_saved_before: Bool = false) -> State {
  var state = opened_sample()
  if is_saved_before { expect state.save() }
  state.app.select(1)
  state.app.nudge_weight(step)
  state
}

fn State.save(edit self) -> Bool { save(edit @app, edit @storage) }

fn saved_in(folder: Str) -> (Design, List<document.Report>) {
  document.decode(Fs.files["{folder}/tables.json"])
}

fn coin_weight(folder: Str) -> Int { weight_of(saved_in(folder).0.survey.tables, "Copper coins") }

// Returns the changes of weight in a folder's copy of the reports, with the newest first.
fn reported_weights(folder: Str) -> List<Text> {
  reports = Fs.files["{folder}/tables-report.txt"].utf8_lossy()
  reports.lines().filter_map(line => line.cut_text("Copper coins: ").1).map(change => "{change}")
}

test "q quits without writing anything, and the terminal is put back" {
  expect run_with("q") == 0 and Terminal.mode is :normal
  expect Stdout.out.contains("Goblin chest") and Fs.files.is_empty()
}

test "each save has a report of what changed since the one before" {
  expect run_with("s{small_edit}ssq") == 0 and run_with("{small_edit}+qy") == 0
  expect coin_weight("loot") == 4

  lines = Fs.files["loot/tables-report.txt"].utf8_lossy().lines().map(line => "{line}")
  expect lines.count(line => line.starts_with("Saved at")) == 3
  expect lines.filter(line => not line.is_empty() and not line.starts_with("Saved at")) == [
    "Entries",
    "  Weight of Goblin chest > Copper coins: 2 → 4",
    "Entries",
    "  Weight of Goblin chest > Copper coins: 1 → 2",
    "No changes",
  ]
}

test "a lock lasts from one run to the next" {
  expect run_with("{down}lsq") == 0
  Stdin.after(2s, "\rq")
  expect run_with("{down}x") == 0 and Stdout.out.contains("Refused")
}

test "1 in N isn't saved or reported, and doesn't stop q from quitting" {
  expect run_with("%q") == 0 and Fs.files.is_empty()

  // The q comes later, since keys that arrive together are handled before anything is drawn.
  Stdin.after(2s, "q")
  expect run_with("%a50% off coupon\r5\rs") == 0 and Stdout.out.contains("1 in 33.3")
  report = Fs.files["loot/tables-report.txt"].utf8_lossy()
  expect report.contains("50% off coupon: 0% → 100%") and not report.contains("1 in ")

  Stdout.out.clear()
  expect run_with("q") == 0 and Stdout.out.contains("3.00%") and not Stdout.out.contains("1 in ")
}

test "changes can be discarded" {
  expect run_with("s{small_edit}qn") == 0 and coin_weight("loot") == 1
  expect not Fs.files.has("loot/recovered-1/tables.json")
}

test "Ctrl-C isn't a success, and keeps unsaved changes beside the saved ones" {
  expect run_with("s{small_edit}{ctrl_c}") == 130 and run_with("{small_edit}+{ctrl_c}") == 130
  expect ["loot", "loot/recovered-1", "loot/recovered-2"].map(coin_weight) == [1, 2, 3]
}

test "Ctrl-C without an edit says nothing, and makes no folder" {
  expect run_with(ctrl_c) == 130 and errors().is_blank()
  expect Fs.changes_tried == 0
}

test "a recovered folder that I can't read doesn't stop a rescue" {
  Fs.files["loot/recovered-1/tables.json"] = copy "a colleague's".bytes
  Fs.denied = ["loot/recovered-1/tables.json"]
  expect run_with("{small_edit}{ctrl_c}") == 130 and Fs.files.has("loot/recovered-2/tables.json")
  expect coin_weight("loot/recovered-2") == 2
}

test "rescued changes are reported, after the earlier saves' reports" {
  expect run_with("{small_edit}sq") == 0 and run_with("{small_edit}s+{ctrl_c}") == 130
  expect reported_weights("loot/recovered-1") == ["3 → 4", "2 → 3", "1 → 2"]
  expect reported_weights("loot") == ["2 → 3", "1 → 2"]
}

test "the report after a failed save still has that save's changes" {
  var state = edited_sample()
  room = Fs.free_bytes
  Fs.free_bytes = 0
  expect not state.save() and state.app.has_changes()

  Fs.free_bytes = room
  state.app.nudge_weight(1)
  expect state.save() and not state.app.has_changes()
  expect reported_weights("loot") == ["1 → 3"]
}

test "an edit that's undone after a failed save doesn't stay in the file unnoticed" {
  var state = edited_sample(is_saved_before: true)

  // This fails the sync of the folder, after the file has been renamed.
  Fs.syncs_before_failure = 2
  expect not state.save() and coin_weight("loot") == 2
  expect state.app.page is some(page) and page.title == "Not saved"

  state.app.undo()
  expect state.app.has_changes()
}

test "whatever fails, the editor shows nothing unsaved only if the file has its tables" {
  var state = edited_sample(is_saved_before: true)
  _ = simulate(only: [:error], () => state.save())
  if each(false, true) { state.app.undo() }

  weight = weight_of(state.app.tables(), "Copper coins")
  expect state.app.has_changes() or coin_weight("loot") == weight
  expect state.save() and not state.app.has_changes()
  expect coin_weight("loot") == weight
}

test "a save that had to go elsewhere says so, and doesn't let the editor quit" {
  var state = edited_sample(5)
  expect run_with("{small_edit}sq") == 0
  expect not state.save() and not state.app.has_changes()
  expect state.app.page is some(page) and page.lines[0].contains("loot/recovered-1")
  expect reported_weights("loot") == ["1 → 2"] and reported_weights("loot/recovered-1") == ["1 → 6"]
}

test "the tables are saved even if the report's copy can't be, with a warning" {
  Fs.files["loot/tables-report.txt/in-the-way"] = []
  Stdin.after(2s, "\rq")
  expect run_with("{small_edit}qy") == 0 and coin_weight("loot") == 2
  expect Stdout.out.contains("Saved, with a warning")
}

test "after SIGTERM, changes are kept and the terminal is put back" {
  Signals.after(2s, :term)
  _ = run_with(small_edit)
  expect Terminal.mode is :normal and Signals.exit_signal == :term
  expect coin_weight("loot/recovered-1") == 2
}

test "changes are kept if the terminal fails" {
  var state = edited_sample()
  Terminal.attached = false
  expect run_to_end(edit state) == 1 and coin_weight("loot/recovered-1") == 2
  expect Log.lines.any(line => line.contains("can't use the terminal"))
}

test "changes are kept if the terminal can't be put back" {
  Terminal.set_input_mode.answer_next(:done(:normal))
  Terminal.set_input_mode.answer_next(:failed(:other))
  expect run_with("{small_edit}{ctrl_c}") == 130 and coin_weight("loot/recovered-1") == 2
}

test "changes are kept if the keyboard goes away" {
  Stdin.stays_open = false
  expect run_with(small_edit) == 130 and coin_weight("loot/recovered-1") == 2
}

test "a failed save doesn't quit, and tables that can't be kept are printed" {
  Fs.free_bytes = 0
  Stdin.after(2s, ctrl_c)
  expect run_with("{small_edit}qy") == 130
  expect Stdout.out.contains("Not saved") and Stdout.out.contains(`"name": "Copper coins"`)
  expect weight_of(printed_document().0.survey.tables, "Copper coins") == 2
}

// Returns the tables and reports that a rescue printed.
fn printed_document() -> (Design, List<document.Report>) {
  start = Stdout.out.find('{') else panic("no tables were printed")
  document.decode(Stdout.out[start..])
}

test "tables that are printed have their reports" {
  expect run_with("{small_edit}sq") == 0
  Fs.free_bytes = 0
  expect run_with("{small_edit}{ctrl_c}") == 130
  expect printed_document().1.map(report => report.lines[1].last_bytes(7)) == ["1 → 2", "2 → 3"]
}

test "whatever fails, a rescue leaves the unsaved tables somewhere, with every report" {
  var state = edited_sample()
  expect state.save()
  state.app.nudge_weight(1)
  simulate(only: [:error], () => rescue(state.app, edit state.storage))

  (kept, reports) = if not Stdout.out.is_empty() {
    printed_document()
  } else {
    saved_in(state.storage.place())
  }

  expect kept.is_same_as(state.app.design.value) and coin_weight("loot") == 2
  expect reports.map(report => report.lines[1].last_bytes(7)) == ["1 → 2", "2 → 3"]
}

test "a file that isn't tables is left alone" {
  Fs.files["loot/tables.json"] = copy "shopping list".bytes
  expect run_with("sq") == 1 and Fs.files["loot/tables.json"] == "shopping list"
  expect Log.lines.any(line => line.contains("can't open tables.json"))
}

test "it says so if there's no terminal" {
  Terminal.attached = false
  expect main() == 1 and Log.lines.any(line => line.contains("can't use the terminal"))
}

// Opens the folder, types the keys and closes the terminal. Returns what was last on the screen.
fn last_screen(keys: Str = "") -> List<Text> {
  Stdout.out.clear()
  Stdin.stays_open = false
  expect run_with(keys) == 130

  var pane = tui.Pane.new(Terminal.columns, Terminal.rows, 0)
  _ = pane.push(Stdout.out.cut_bytes("\x1b[?1049l").0)  // This is where the screen is put back.
  screen = pane.frame(0).text()
  screen.lines().map(line => line.words().list().join(" "))
}

fn bottom_line(keys: Str = "") -> Text { last_screen(keys)[Terminal.rows - 1] }

test "opening a folder mentions its rescued work, until the first key" {
  _ = last_screen("s{down.repeat(7)}+")
  expect last_screen().any(line => line.contains("Iron sword 3┃"))
  expect bottom_line() == "There is rescued work in recovered-1."

  after_key = last_screen(down)
  expect after_key[21].starts_with("Copper coins, worth") and after_key[23].starts_with("m move")
  expect run_with("{down}q") == 0

  Env.arguments = ["loot/recovered-1"]
  expect last_screen().any(line => line.contains("Iron sword 4┃"))
  expect bottom_line().starts_with("m move")
}

// What may be in a folder, with # for a number, and whether it's rescued work.
table Leftover | path: Str                       | is_denied: Bool | is_work: Bool {
  rescued      | "recovered-#/tables.json"       | false           | true
  out_of_reach | "recovered-#/tables.json"       | true            | false
  report_alone | "recovered-#/tables-report.txt" | false           | false
  odd_folder   | "recovered-#/tables.json/notes" | false           | false
  file         | "recovered-#"                   | false           | false
  deeper       | "old/recovered-#/tables.json"   | false           | false
  renamed      | "recovered-#-old/tables.json"   | false           | false
  signed       | "recovered--#/tables.json"      | false           | false
  unnumbered   | "recovered-/tables.json"        | false           | false
}

type Columns = Int where 40 <= it <= 160

test "all rescued work is named or counted, whatever else is in the folder, and nothing is written" (
  leftovers: [Leftover?; 7],
  is_saved: Bool,
  columns: Columns,
) {
  if is_saved { expect run_with("sq") == 0 }
  var names = List<Text>()
  for at, number in ["1", "2", "9", "10", "011", "100", "99999999999999999999"] {
    leftover = leftovers[at] else :rescued
    path = "loot/{leftover.path.replace("#", number)}"
    Fs.files[path] = copy "not even tables".bytes
    if leftover.is_denied { Fs.denied.push(path) }
    if leftover.is_work { names.push("recovered-{number}") }
  }

  Terminal.columns = columns
  changes = Fs.changes_tried
  line = bottom_line()
  expect Fs.changes_tried == changes
  if names.is_empty() {
    expect line.starts_with("m move")
  } else if "Rescued work: {names.join(", ")}".size <= columns - 2 {
    expect line.lower_ascii().contains("rescued work") and line.count("recovered-") == names.size
    expect line.trim_suffix(".").ends_with(" {names.join(", ")}")
  } else {
    expect line.lower_ascii().contains("rescued work") and line.contains(" {names.size} folder")
  }
}

test "a folder that was never saved names its rescued work in order, or counts it" {
  for name in ["recovered-10", "recovered-2"] { Fs.files["loot/{name}/tables.json"] = [] }
  io.make_folders("loot/recovered-3")
  Fs.files["loot/recovered-4"] = []
  expect last_screen().any(line => line.contains("Goblin chest give all"))
  expect bottom_line() == "There is rescued work in recovered-2, recovered-10."

  io.remove("loot/recovered-4")
  for number in 1..=12 { Fs.files["loot/recovered-{number}/tables.json"] = [] }
  expect bottom_line() == "There is rescued work in 12 folders named recovered-N."

  for number in 1..=12 { io.remove_tree("loot/recovered-{number}") }
  expect bottom_line().starts_with("m move")
}

test "the error for tables that can't be opened names all rescued work, if there is any" {
  Fs.files["loot/tables.json"] = copy "shopping list".bytes
  if each(false, true) { Fs.denied = ["loot/tables.json"] }
  expect run_with("") == 1 and not errors().contains("rescued")

  names = List.filled_by(30, at => "recovered-{at + 1}")
  for name in names { Fs.files["loot/{name}/tables.json"] = [] }
  expect run_with("") == 1 and errors().contains("tables.json")
  expect errors().contains("there is rescued work in {names.join(", ")}\n")
}

test "opening a folder mentions work that was rescued from a recovered folder" {
  var second = opened_sample()
  expect run_with("{small_edit}sq") == 0

  Stdin.after(1s, "{small_edit}+s\r+")
  Stdin.stays_open = false
  expect run_to_end(edit second) == 130 and coin_weight("loot/recovered-1/recovered-1") == 4
  expect bottom_line() == "There is rescued work in recovered-1, recovered-1/recovered-1."
}

test "the error for damaged tables names rescued work at any depth, each after its folder" {
  paths = ["recovered-1", "recovered-1/recovered-2", "recovered-2/recovered-1", "recovered-10"]
  for path in paths { Fs.files["loot/{path}/tables.json"] = [] }
  Fs.files["loot/tables.json"] = copy "shopping list".bytes
  expect run_with("") == 1 and Fs.changes_tried == 0
  expect errors().contains("there is rescued work in {paths.join(", ")}\n")
}

test "a folder that can't be listed still opens" {
  expect run_with("s{small_edit}{ctrl_c}") == 130
  Fs.list.answer_next(:failed(:denied))
  expect bottom_line().starts_with("m move")
}

test "a file with two chests of one name opens, takes edits and saves" {
  crates = outline("1 Crate all\n  1 Axe\n1 Crate all")
  Fs.files["loot/tables.json"] = document.encode(design_of(crates), []).into_bytes()
  expect run_with("{small_edit}sq") == 0
  expect weight_of(saved_in("loot").0.survey.tables, "Axe") == 2

  screen = last_screen("{end}r{clear}Barrel\rsr{clear}Crate\r")
  expect screen.any(line => line.contains("Another chest already has that name."))
  expect saved_in("loot").0.survey.tables.chest_name(EntryId(2)) == "Barrel"
}

// Makes Weapons a chest, and links to it from the Dragon hoard too.
fn share_weapons() -> Text { "{down.repeat(5)}e{down.repeat(5)}iweapons\r" }

fn flame_sword_chances(folder: Str) -> List<Text> {
  saved = saved_in(folder).0.survey
  sword = item_named(saved.tables, "Flame sword")
  saved.chests.map(rated => rated.odds.chance_of(sword).exact())
}

test "an edit to a shared chest is reported once with the odds of all three, and links are kept" {
  expect run_with("{share_weapons()}s{end}w3\rsq") == 0
  report = saved_in("loot").1[1].lines
  expect report[..3]
    == ["Entries", "  Weight of Weapons > Flame sword: 1 → 3", "Odds in Goblin chest"]
  expect report.filter(line => not line.starts_with(" "))[1..]
    == ["Odds in Goblin chest", "Odds in Dragon hoard", "Odds in Weapons"]
  expect report.count(line => line.starts_with("  Flame sword: ")) == 3
  expect flame_sword_chances("loot") == ["3/40", "2/5", "1/4"]

  expect run_with("{end}w1\rsq") == 0
  expect flame_sword_chances("loot") == ["3/100", "7/25", "1/10"]
  expect last_screen().count(line => line.contains("→ Weapons")) == 2
}

test "links are rescued with the tables" {
  expect run_with("{share_weapons()}{ctrl_c}") == 130
  expect flame_sword_chances("loot/recovered-1") == ["3/100", "7/25", "1/10"]
}

const two_links = `
  {
    "items": [],
    "outline": [
      {"type": "chest", "name": "A", "rule": "all"},
      {"type": "link", "depth": 1, "weight": 1, "name": "B"},
      {"type": "chest", "name": "B", "rule": "all"},
      {"type": "link", "depth": 1, "weight": 1, "name": "#"}
    ]
  }
  `

test "a file with a loop or a link to no chest is left alone, and its rescued work is named" {
  (target, reason) =
    each(("A", "a loop: A → B → A"), ("C", "a link to C, but no chest has that name"))
  text = two_links.replace("#", target)
  Fs.files["loot/tables.json"] = copy text.bytes
  Fs.files["loot/recovered-1/tables.json"] = []
  expect run_with("sq") == 1 and Fs.files["loot/tables.json"] == text
  expect errors().contains(reason) and errors().contains("recovered-1")
}
