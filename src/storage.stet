// Opening and saving the designer's folder. This is the only module that writes files.
import file_changes { Snapshot }
import io
import ./design { Design }
import ./document { Report }

pub const tables_file = "tables.json"
pub const report_file = "tables-report.txt"
pub const recovered_prefix = "recovered-"

// What this run knows of the folder. The view copies it for each key, so its parts are Frozen.
pub type Storage {
  folder: Path,
  // What the tables file may hold if nobody else has changed it. That's what was last read or
  // saved, or what a later save tried to write, since one can fail after its bytes are in place.
  own_versions: List<Frozen<Snapshot>>,
  reports: Frozen<List<Report>>,
}

fn Storage.new(take folder: Path, take bytes: List<u8>?, take reports: List<Report>) -> Storage {
  Storage { folder, own_versions: [Frozen.of(Snapshot { bytes })], reports: Frozen.of(reports) }
}

// A folder with no tables in it gives none.
pub fn open(folder: Path) -> (Storage, Design?) {
  found = file_changes.snapshot("{folder}/{tables_file}")
  bytes = found.bytes else return (Storage(folder, none, []), none)
  (loaded, reports) = document.decode(bytes)
  (Storage(folder, bytes, reports), loaded)
}

pub fn Storage.place(self) -> Text { "{@folder.display()}" }

// Whether a save of these changes kept the earlier reports, and added just its own.
spec fn is_recorded(earlier: [Report], changes: [Text], now: [Report]) -> Bool {
  if changes.is_empty() and not earlier.is_empty() { return now == earlier }
  now.size == earlier.size + 1
    and now[..earlier.size] == earlier
    and (changes.is_empty() or now[earlier.size].lines == changes)
}

// Returns the reports that a save of these changes would have.
pub fn Storage.reports_after(self, changes: [Text]) -> List<Report> {
  claim is_recorded(@reports.value, changes, result)

  var reports = copy @reports.value
  if not changes.is_empty() {
    reports.push(Report { saved_at: Clock.now(), lines: copy changes })
  } else if reports.is_empty() {
    reports.push(Report { saved_at: Clock.now(), lines: ["No changes"] })
  }

  reports
}

// Saves the design with a report of its changes, in one step. Fails with `changed` if someone else
// has saved since.
pub fn Storage.save(edit self, current: Design, changes: [Text]) {
  claim if succeeds { is_recorded(old @reports.value, changes, @reports.value) }

  // It replaces only what this run has read or written, and doesn't succeed without writing.
  claim before Snapshot.replace_if_unchanged(seen, _, _, _) {
    any own in old @own_versions { own.bytes == seen.bytes }
  }

  claim if succeeds { Snapshot.replace_if_unchanged returned _ }
  claim never uses files except [files.read, io.make_folders, Snapshot.replace_if_unchanged]

  reports = @reports_after(changes)
  io.make_folders(@folder)
  file: Path = "{@folder}/{tables_file}"
  found = file_changes.snapshot(file)
  if not @own_versions.any(own => own.bytes == found.bytes) { fail io.error(file, :changed) }

  bytes = document.encode(current, reports).into_bytes()
  @own_versions.push(Frozen.of(Snapshot { bytes }))
  found.replace_if_unchanged(file, bytes)
  self = Storage(@folder, bytes, reports)
}

// Saves in a new folder inside this one, which later saves then go to.
pub fn Storage.save_aside(edit self, current: Design, changes: [Text]) {
  claim if succeeds { is_recorded(old @reports.value, changes, @reports.value) }
  claim never uses files except [io.exists, Storage.save]

  var number = 0
  loop {
    number += 1
    folder: Path = "{@folder}/{recovered_prefix}{number}"
    if io.exists(folder) { continue }

    // Someone else may take the name first.
    var aside = Storage(folder, none, copy @reports.value)
    aside.save(current, changes) catch io.Error { reason: :changed, .. } { continue }

    self = aside
    return
  }
}

// Writes the saved reports out as plain text. It's only a copy, so each save writes it afresh.
pub fn Storage.copy_reports(self) {
  io.save("{@folder}/{report_file}", document.report_text(@reports.value))
}
