// treasure FOLDER
//
// Edits the treasure tables in FOLDER on the terminal, until the designer quits.
import cli
import io
import screen_io { ScreenIo }
import sockets
import system
import tasks
import terminal
import unix { SignalKind }
import extra/term_ui as ui
import ./app { App }
import ./document
import ./recovered
import ./sample { sample_design }
import ./storage { Storage, report_file, tables_file }
import ./view

// Signals are caught without a break, from before the screen opens until any rescue is over.
claim before run_to_end(_) inside sockets.receive_signals { true }
claim before rescue(_) inside run_to_end { true }

// No time limit runs before a rescue is over. Each of these two calls can start one.
claim before terminal.full_screen(grace, _) { grace == forever }
claim before rescue(_) { Signals.exit_with_signal never called }

// Edits a game's treasure tables, and shows the exact chance of each item. They're kept in FOLDER,
// and a new one starts with a sample. Press ? for the keys.
data Options { folder: cli.File }

Options is cli.Cli { folder as "FOLDER" }

// The signals that can be caught, and that would otherwise end the program.
const fatal_signals: List<SignalKind> = SignalKind.all.filter(
  signal => signal.can_be_received and signal is not :winch | :chld | :cont | :tstp
)

// With the mouse off, a fraction can be selected and copied.
const screen_options = ui.Options { uses_mouse: false, uses_alt: false }

type State { app: App, storage: Storage }

// Returns whether the tables are now in the folder that they were meant for, with nothing to tell.
fn save(edit app: App, edit storage: Storage) -> Bool {
  // The tables are marked as saved, and it returns true, only after a save that succeeded.
  claim before App.mark_saved(_) { Storage.save returned _ or Storage.save_aside returned _ }
  claim if result { App.mark_saved called }

  changes = app.changes()
  var warnings = List<Text>()
  {
    storage.save(app.design.value, changes) catch io.Error { reason: :changed, .. } {
      storage.save_aside(app.design.value, changes)
      warnings.push(
        "Someone else has changed {tables_file}, so it was left alone. Your tables are in {storage.place()}, and will be saved there from now on."
      )
    }
  } catch e {
    app.mark_save_failed()
    doubt = "Until a save succeeds, {tables_file} may hold either these tables or the earlier ones."
    app.open_page("Not saved", ["{e}", doubt])
    return false
  }

  app.mark_saved()
  storage.copy_reports() catch e {
    warnings.push("The report is in {tables_file}, but its copy couldn't be written: {e}")
  }

  if warnings.is_empty() {
    app.notify("Saved. The report is in {storage.place()}/{report_file}.")
  } else {
    app.open_page("Saved, with a warning", warnings)
  }

  warnings.is_empty()
}

// Keeps changes that the designer had no chance to save, without replacing the saved tables.
fn rescue(edit state: State) {
  claim Storage.save_aside returned _ or Console.print called

  io.print_error("treasure: keeping your unsaved changes, which may take a while")
  changes = state.app.changes()
  state.storage.save_aside(state.app.design.value, changes) catch e {
    Console.print(document.encode(state.app.design.value, state.storage.reports_after(changes)))
    return io.print_error(
      "treasure: your unsaved tables are printed above, since they can't be kept: {e}"
    )
  }

  io.print_error("treasure: your unsaved tables are in {state.storage.place()}")
  state.storage.copy_reports() catch e { io.print_error("treasure: can't copy the report: {e}") }
}

// Rescues any unsaved changes. Ctrl-Z does nothing meanwhile.
fn keep_changes(edit state: State) {
  if state.app.has_changes() { sockets.receive_signals([:tstp], _ => rescue(edit state)) }
}

fn run_view(edit state: State) -> ui.Ending {
  ui.run(edit state, screen_options, (edit draft, edit provider) => with ui.View = edit provider {
    view.show(edit draft.app, (edit app) => save(edit app, edit draft.storage))
  })
}

// Takes over the terminal, runs the view until it ends, and then puts the terminal back. Also
// returns the signal that ended it, if one did.
fn run_on_screen(edit state: State) -> (ui.Ending, SignalKind?) {
  // `full_screen` ends the view at only a few of the signals. It mustn't see SIGINT, since it ends
  // the program if that follows another while the view is busy. It has to see the others, to let a
  // suspended program end without taking the terminal back.
  ((ending, caught), received) = terminal.full_screen(
    forever,
    screen => with ScreenIo = screen.io() {
      sockets.ignore_signals([:int], () => sockets.receive_signals(fatal_signals, signals => {
        tasks.race(() => run_view(edit state), () => signals.next())
      }))
    },
  )

  (ending, received else caught)
}

// Runs the editor until it ends, and returns the exit code.
fn run_to_end(edit state: State) -> u8 {
  // Unless the designer chose to quit, any unsaved changes are rescued.
  claim run_on_screen returned (:quit, _) or not state.app.has_changes() or rescue called

  (ending, received) = run_on_screen(edit state) catch e {
    keep_changes(edit state)
    return io.report(1, "treasure: can't use the terminal: {e}")
  }

  if ending is :interrupted { keep_changes(edit state) }

  // If a signal stopped the program, it exits by that signal once main has returned.
  if received is some(signal) { Signals.exit_with_signal(signal) }
  match ending {
    :quit => 0
    :interrupted => 130  // as a shell reports Ctrl-C
  }
}

fn main() -> u8 {
  options = cli.read<Options>("treasure") catch e { return cli.report(e) }
  folder = options.folder.path()
  rescued = recovered.find_all(folder)
  (opened, loaded) = storage.open(folder) catch e {
    code = match e {
      io.Error(failure) => io.report(1, "treasure: {failure}")
      document.Invalid(invalid) =>
        io.report(1, "treasure: can't open {tables_file}: {system.unquoted_line(invalid.reason)}")
    }

    if not rescued.is_empty() {
      io.print_error("treasure: there is rescued work in {rescued.join(", ")}")
    }

    return code
  }

  var state = State { app: App.new(loaded else sample_design()), storage: opened }
  state.app.mention_rescued(rescued)

  // This queue is never read. It drops the signals that come once the screen has closed.
  sockets.receive_signals(fatal_signals, _ => run_to_end(edit state))
}
