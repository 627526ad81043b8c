// These tests run main on a simulated machine, where a signal ends it as a real one would.
import server/scenarios { HostProcess, becomes_true, main_host, read_file, start_command }
import ./document
import ./helpers { weight_of }
import ./keyboard { ctrl_c, down }
import ./main

// Opens the sample, and adds one to the weight of its copper coins.
fn edited() -> HostProcess {
  program = start_command("loot", has_terminal: true)
  program.type_text("s{down}+")
  expect becomes_true(1s, () => program.stdout().contains("(unsaved)"))
  program
}

// Has every call on the folder wait, or lets them go on.
fn hold_disk(is_held: Bool) {
  _ = main_host().edit_disk(disk => disk.stall(if is_held { "loot" } else { none }))
}

fn expect_rescued(program: HostProcess) {
  expect program.wait_for_exit(1s) is not none
  tables = read_file("loot/recovered-1/tables.json") else panic("the work is lost")
  expect weight_of(document.decode(tables).0.survey.tables, "Copper coins") == 2
  report = read_file("loot/recovered-1/tables-report.txt") else panic("the report is lost")
  expect report.contains("Copper coins: 1 → 2")
}

const catchable: List<SignalKind> = SignalKind.all.filter(signal => signal.can_be_received)

// These don't end a program that has no use for them.
const harmless: List<SignalKind> = [:winch, :chld, :cont, :tstp]

type Stop = ctrl_c | closed_terminal | sigterm

fn Stop.apply(self, program: HostProcess) {
  match self {
    :ctrl_c => program.type_text(ctrl_c)
    :closed_terminal => program.close_input()
    :sigterm => program.signal(:term)
  }
}

test "a rescue says that it has begun, and neither time nor any signal cuts it short"
    with scenarios {
  set_time_limit(120s)
  (stop, signal) = (each(Stop.all), each(catchable))
  scenarios.run(main.main, autostart: false, () => {
    program = edited()
    hold_disk(true)
    stop.apply(program)
    for _ in 0..2 {
      expect program.wait_for_exit(1s) is none
      program.signal(signal)
    }

    expect program.wait_for_exit(24h) is none
    expect program.stderr().contains("keeping your unsaved changes")
    hold_disk(false)
    expect_rescued(program)
  })
}

test "signals that come while the editor is busy wait for it, however long it takes"
    with scenarios {
  signals = List.filled_by(2, _ => each(SignalKind.term, :int, :hup, :quit, :usr1))
  scenarios.run(main.main, autostart: false, () => {
    program = edited()
    hold_disk(true)
    program.type_text("s")
    for signal in signals {
      expect program.wait_for_exit(1s) is none
      program.signal(signal)
    }

    expect program.wait_for_exit(24h) is none
    hold_disk(false)
    expect_rescued(program)
  })
}

test "any signal that would end the program keeps the work first, and then ends it" with scenarios {
  signal = each(catchable.filter(signal => not harmless.has(signal)))
  scenarios.run(main.main, autostart: false, () => {
    program = edited()
    program.signal(signal)
    expect_rescued(program)
    expect program.exit_code() == Int(signal.exit_code())
  })
}

test "a signal that wouldn't end the program leaves the editor open" with scenarios {
  signal = each(harmless)
  scenarios.run(main.main, autostart: false, () => {
    program = edited()
    program.signal(signal)
    expect program.wait_for_exit(1s) is none
    program.signal(:cont)
    program.type_text("qy")
    expect program.wait_for_exit(1s) == 0
  })
}
