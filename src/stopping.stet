// Running the editor on the terminal until it stops, without letting a signal lose any work.
//
// Signals are caught in layers, from the outside in:
// 1. `run` catches every fatal signal from start to finish, and drops it. So there's no moment
//    between the layers below when one could end the program.
// 2. While the screen is open, `run_on_screen` catches them too, and ends the view at the first.
// 3. Once it has closed, `rescue_if_unsaved` drops Ctrl-Z as well. Only after the rescue does
//    `run_to_end` have the program exit by the signal that ended the view.
//
// The claims at the top of main.stet hold the whole program to this.
import io
import screen_io { ScreenIo }
import sockets
import tasks
import terminal
import unix { SignalKind }
import extra/term_ui as ui
import ./app { App }
import ./saving { rescue, save }
import ./storage { Storage }
import ./view

// The signals that can be caught, and that would otherwise end the program.
const fatal_signals: List<SignalKind> = SignalKind.all.filter(
  signal => signal.can_be_received and signal is not :winch | :chld | :cont | :tstp
)

// With the mouse off, a fraction can be selected and copied.
const screen_options = ui.Options { uses_mouse: false, uses_alt: false }

// The editor, and the folder that it saves in.
pub data State { app: App, storage: Storage }

// Runs the editor until it ends, and returns the exit code.
pub fn run(edit state: State) -> u8 {
  sockets.receive_signals(fatal_signals, _ => run_to_end(edit state))
}

pub fn run_to_end(edit state: State) -> u8 {
  // Unless the designer chose to quit, any unsaved changes are rescued.
  claim run_on_screen returned (:quit, _) or not state.app.has_changes() or rescue called

  (ending, ending_signal) = run_on_screen(edit state) catch e {
    rescue_if_unsaved(edit state)
    return io.report(1, "treasure: can't use the terminal: {e}")
  }

  if ending is :interrupted { rescue_if_unsaved(edit state) }

  // If a signal stopped the program, it exits by that signal once main has returned.
  if ending_signal is some(signal) { Signals.exit_with_signal(signal) }
  match ending {
    :quit => 0
    :interrupted => 130  // as a shell reports Ctrl-C
  }
}

// Takes over the terminal, runs the view until it ends, and then puts the terminal back. Also
// returns the signal that ended it, if one did.
fn run_on_screen(edit state: State) -> (ui.Ending, SignalKind?) {
  // The queue is needed because `full_screen` ends the view at only a few of the signals.
  // `full_screen` mustn't see SIGINT, since it ends the program if that follows another while the
  // view is busy. It has to see the others, to let a suspended program end without taking the
  // terminal back.
  ((ending, seen_by_queue), seen_by_screen) = terminal.full_screen(
    forever,
    screen => with ScreenIo = screen.io() {
      sockets.ignore_signals([:int], () => sockets.receive_signals(fatal_signals, queue => {
        tasks.race(() => run_view(edit state), () => queue.next())
      }))
    },
  )

  (ending, seen_by_screen else seen_by_queue)
}

fn run_view(edit state: State) -> ui.Ending {
  ui.run(edit state, screen_options, (edit draft, edit provider) => with ui.View = edit provider {
    view.show(edit draft.app, (edit app) => save(edit app, edit draft.storage))
  })
}

fn rescue_if_unsaved(edit state: State) {
  if not state.app.has_changes() { return }
  sockets.receive_signals([:tstp], _ => rescue(state.app, edit state.storage))
}
