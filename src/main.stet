// treasure FOLDER
//
// Edits the treasure tables in FOLDER on the terminal, until the designer quits.
import cli
import io
import sockets
import system
import terminal
import ./app { App }
import ./document
import ./recovered
import ./sample { sample_design }
import ./saving { rescue }
import ./stopping { State, run_to_end }
import ./storage { tables_file }

// Signals are caught without a break, from before the screen opens until any rescue is over.
claim before run_to_end(_) inside sockets.receive_signals { true }
claim before rescue(_, _) inside run_to_end { true }

// No time limit runs before a rescue is over. Each of these two calls can start one.
claim before terminal.full_screen(grace, _) { grace == forever }
claim before rescue(_, _) { Signals.exit_with_signal never called }

// Edits a game's treasure tables, and shows the exact chance of each item. They're kept in FOLDER,
// and a new one starts with a sample. Press ? for the keys.
data Options { folder: cli.File }

Options is cli.Cli { folder as "FOLDER" }

fn main() -> u8 {
  options = cli.read<Options>("treasure") catch e { return cli.report(e) }
  folder = options.folder.path()
  rescued = recovered.find_all(folder)
  (opened, loaded) = storage.open(folder) catch e {
    code = match e {
      io.Error(failure) => io.report(1, "treasure: {failure}")
      document.Invalid(invalid) =>
        io.report(1, "treasure: can't open {tables_file}: {system.unquoted_line(invalid.reason)}")
    }

    if not rescued.is_empty() {
      io.print_error("treasure: there is rescued work in {rescued.join(", ")}")
    }

    return code
  }

  var state = State { app: App.new(loaded else sample_design()), storage: opened }
  state.app.mention_rescued(rescued)
  stopping.run(edit state)
}
