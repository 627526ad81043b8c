// Runs the built program, PROGRAM, on a terminal of its own, for the scripts in this folder.
import exec
import settings
import tasks
import unix
import extra/tui

pub const down = "\x1b[B"
pub const left = "\x1b[D"
pub const right = "\x1b[C"
pub const home = "\x1b[H"
pub const end = "\x1b[F"
pub const escape = "\x1b"
pub const ctrl_c = "\x03"

const patience = 60s

// `screen` is a terminal emulator, on which the program's output is played.
pub type Editor { child: exec.Child, screen: tui.Pane }

// Opens the folder "loot", and waits for this text in the bottom line.
pub fn Editor.new(bottom_line: Str = "q quit", columns: tui.Dimension = 100) -> Editor {
  program = settings.program("PROGRAM") else panic("PROGRAM isn't set")
  options = exec.Start {
    input: :terminal,
    output: :terminal,
    error: :terminal,
    rows: 24,
    columns,
    input_permit: exec.any_input(),
  }

  :started(child) = exec.start("{program} loot", options) else panic("it didn't start")
  var editor = Editor { child, screen: tui.Pane.new(columns, 24, 0) }
  editor.press("", bottom_line)
  editor
}

// Types the keys, and waits for the screen to show the text.
pub fn Editor.press(edit self, keys: Str, expected: Str) {
  terminal = Exec.stream(@child, :input) else panic("it has no terminal")
  terminal.add(keys.bytes)
  while not @text().contains(expected) {
    output = tasks.limit_waits(patience, () => terminal.next()) catch _ { none }
    _ = @screen.push(output else panic("it didn't show {expected}, but {@text()}"))
  }
}

pub fn Editor.quit(edit self, keys: Str = "q") {
  @press(keys, "")
  if not @wait_for_end() is :exited(0) { panic("it didn't end cleanly") }
}

pub fn Editor.wait_for_end(edit self) -> exec.StopResult {
  terminal = Exec.stream(@child, :input) else panic("it has no terminal")

  // Read to the end, since it can't end while the terminal's buffer is full.
  while tasks.limit_waits(patience, () => terminal.next()) is some(output) {
    _ = @screen.push(output)
  }

  exec.wait_for_end(@child)
}

pub fn Editor.text(self) -> Text { @screen.frame(0).text() }

pub fn Editor.signal(self, signal: unix.SignalKind) { _ = Exec.signal(@child, signal, false) }

// Closes the terminal, as closing its window would, and waits for the program to end.
pub fn Editor.close(self) {
  terminal = Exec.stream(@child, :input) else panic("it has no terminal")
  Net.close(terminal)
  _ = exec.wait_for_end(@child)
}

// Types the keys, gives the program time to start on them, and then stops it with SIGTERM.
pub fn Editor.terminate_after(edit self, keys: Str) {
  @press(keys, "")
  _ = tasks.sleep(1s)
  _ = exec.stop(@child, :term, patience)
}
