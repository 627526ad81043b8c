import sim
import system { FakeDisk }
import tasks
import ./helpers { design_of, outline }

with Fs, Disk, FileInfo, FileControl = FakeDisk.new()

fn with_weight(weight: Int) -> Design { design_of(outline("1 Chest one\n  {weight} Sword")) }

// Returns the sword's weight in the saved tables, and their reports.
fn on_disk(folder: Str) -> (Int, List<Text>) {
  (loaded, reports) = document.decode(Fs.files["{folder}/{tables_file}"])
  (loaded.survey.tables.entries[1].weight, reports.flat_map(report => report.lines))
}

test "whatever fails, the tables and their report are both old or both new" {
  var first = open("loot").0
  first.save(with_weight(1), ["one"])

  is_saved = simulate(() => sim.with_crashes(() => {
    {
      var (second, loaded) = open("loot")
      if loaded?.survey.tables != with_weight(2).survey.tables {
        second.save(with_weight(2), ["two"])
      } else {
        return false
      }

      second.copy_reports() catch _ {}
      true
    } catch _ {
      false
    }
  }))

  Disk.restart(Sim.below(9))
  expect on_disk("loot") == (2, ["one", "two"])
    or (on_disk("loot") == (1, ["one"]) and not is_saved)
}

test "of several designers who save at once, one gets the folder and nobody loses work" {
  editors = [1, 2, 3].map(weight => (weight, open("loot").0))
  places = simulate(only: [], () => tasks.map(editors, ((weight, opened)) => {
    var mine = copy opened
    mine.save(with_weight(weight), ["{weight}"]) catch io.Error { reason: :changed, .. } {
      mine.save_aside(with_weight(weight), ["{weight}"])
    }

    mine.place()
  }))

  expect places.sorted() == ["loot", "loot/recovered-1", "loot/recovered-2"]
  for at, place in places { expect on_disk(place) == (at + 1, ["{at + 1}"]) }
}

test "a save that failed can be tried again, however far it got" {
  var mine = open("loot").0
  mine.save(with_weight(1), ["one"])
  is_saved = simulate(only: [:error], () => {
    mine.save(with_weight(2), ["two"]) catch _ { return false }
    true
  })

  if not is_saved { mine.save(with_weight(2), ["two"]) }
  expect on_disk("loot") == (2, ["one", "two"])
}

test "a recovered folder has the earlier reports, and later saves go there" {
  var mine = open("loot").0
  mine.save(with_weight(1), ["one"])
  mine.save(with_weight(2), ["two"])
  mine.save_aside(with_weight(3), ["three"])
  mine.save(with_weight(4), ["four"])
  expect on_disk("loot/recovered-1") == (4, ["one", "two", "three", "four"])
  expect on_disk("loot") == (2, ["one", "two"])
}

test "a file that someone else has put back to an earlier save isn't overwritten" {
  var mine = open("loot").0
  mine.save(with_weight(1), ["one"])
  earlier = copy Fs.files["loot/{tables_file}"]
  mine.save(with_weight(2), ["two"])
  Fs.files["loot/{tables_file}"] = earlier
  expect mine.save(with_weight(3), ["three"]) fails io.Error { reason: :changed, .. }
  expect on_disk("loot") == (1, ["one"])
}

// What may already have a recovered folder's name.
table Obstacle | path: Str            | is_denied: Bool {
  saved        | "/tables.json"       | false
  unreadable   | "/tables.json"       | true
  report_alone | "/tables-report.txt" | false
  odd_folder   | "/tables.json/notes" | false
  file         | ""                   | false
}

test "saving aside takes a new name, whatever is in the way, and leaves all of that alone" (
  obstacles: [Obstacle; 2],
) {
  paths = List.filled_by(2, at => "loot/recovered-{at + 1}{obstacles[at].path}")
  for at, path in paths {
    Fs.files[path] = copy "theirs".bytes
    if obstacles[at].is_denied { Fs.denied.push(path) }
  }

  var mine = open("loot").0
  mine.save_aside(with_weight(3), ["three"])
  mine.copy_reports()
  expect paths.all(path => Fs.files[path] == "theirs")
  expect mine.place() == "loot/recovered-3" and on_disk("loot/recovered-3") == (3, ["three"])
}
