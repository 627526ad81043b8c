// Opening and saving the designer's folder. This is the only module that touches files.
import file_changes { Snapshot }
import io
import ./design { Design }
import ./document { Report }

pub const tables_file = "tables.json"
pub const report_file = "tables-report.txt"

// What this run knows of the folder. The view copies it for each key, so its parts are Frozen.
pub type Storage {
  folder: Path,
  // The tables file as it was last read or written. A save replaces nothing else.
  seen: Frozen<Snapshot>,
  reports: Frozen<List<Report>>,
}

// A folder with no tables in it gives none.
pub fn open(folder: Path) -> (Storage, Design?) {
  seen = file_changes.snapshot("{folder}/{tables_file}")
  bytes =
    seen.bytes else return (Storage { folder, seen: Frozen.of(seen), reports: Frozen.of([]) }, none)
  (loaded, reports) = document.decode(bytes)
  (Storage { folder, seen: Frozen.of(seen), reports: Frozen.of(reports) }, loaded)
}

pub fn Storage.place(self) -> Text { "{@folder.display()}" }

// Saves the design with a report of its changes, in one step. Fails with `changed` if someone else
// has saved since.
pub fn Storage.save(edit self, current: Design, changes: [Text]) {
  var reports = copy @reports.value
  if not changes.is_empty() or @seen.bytes is none {
    lines: List<Text> = if changes.is_empty() {
      ["The sample tables, unchanged"]
    } else {
      copy changes
    }

    reports.push(Report { saved_at: Clock.now(), lines })
  }

  bytes = document.encode(current, reports).into_bytes()
  io.make_folders(@folder)
  @seen.replace_if_unchanged("{@folder}/{tables_file}", bytes)
  @seen = Frozen.of(Snapshot { bytes })
  @reports = Frozen.of(reports)
}

// Saves in a new folder inside this one, which later saves then go to.
pub fn Storage.save_aside(edit self, current: Design, changes: [Text]) {
  var number = 1
  loop {
    var aside = Storage {
      folder: "{@folder}/recovered-{number}",
      seen: Frozen.of(Snapshot { bytes: none }),
      reports: @reports,
    }

    aside.save(current, changes) catch io.Error { reason: :changed, .. } {
      number += 1
      continue
    }

    self = aside
    return
  }
}

// Writes the saved reports out as plain text. It's only a copy, so each save writes it afresh.
pub fn Storage.copy_reports(self) {
  io.save("{@folder}/{report_file}", document.report_text(@reports.value))
}
