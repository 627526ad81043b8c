// Saving the designer's work, at a key or as the program stops, and saying where it went.
import io
import ./app { App }
import ./document
import ./storage { Storage, report_file, tables_file }

// Returns whether the tables are now in the folder that they were meant for, with nothing to tell.
pub fn save(edit app: App, edit storage: Storage) -> Bool {
  // The tables are marked as saved, and it returns true, only after a save that succeeded.
  claim before App.mark_saved(_) { Storage.save returned _ or Storage.save_aside returned _ }
  claim if result { App.mark_saved called }

  changes = app.changes()
  var warnings = List<Text>()
  {
    storage.save(app.design.value, changes) catch io.Error { reason: :changed, .. } {
      storage.save_aside(app.design.value, changes)
      warnings.push(
        "Someone else has changed {tables_file}, so it was left alone. Your tables are in {storage.place()}, and will be saved there from now on."
      )
    }
  } catch e {
    app.mark_save_failed()
    doubt = "Until a save succeeds, {tables_file} may hold either these tables or the earlier ones."
    app.open_page("Not saved", ["{e}", doubt])
    return false
  }

  app.mark_saved()
  storage.copy_reports() catch e {
    warnings.push("The report is in {tables_file}, but its copy couldn't be written: {e}")
  }

  if warnings.is_empty() {
    app.notify("Saved. The report is in {storage.place()}/{report_file}.")
  } else {
    app.open_page("Saved, with a warning", warnings)
  }

  warnings.is_empty()
}

// Keeps changes that the designer had no chance to save, without replacing the saved tables.
pub fn rescue(app: App, edit storage: Storage) {
  claim Storage.save_aside returned _ or Console.print called

  io.print_error("treasure: keeping your unsaved changes, which may take a while")
  changes = app.changes()
  storage.save_aside(app.design.value, changes) catch e {
    Console.print(document.encode(app.design.value, storage.reports_after(changes)))
    return io.print_error(
      "treasure: your unsaved tables are printed above, since they can't be kept: {e}"
    )
  }

  io.print_error("treasure: your unsaved tables are in {storage.place()}")
  storage.copy_reports() catch e { io.print_error("treasure: can't copy the report: {e}") }
}
