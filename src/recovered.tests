import file_details
import system { FakeDisk }

with Fs, Disk, FileInfo, FileControl = FakeDisk.new()

// What has a recovered folder's name. A link leads to a folder with tables, and more inside it.
type Found = absent | with_tables | without_tables | link

// In the order of their numbers, which isn't that of their letters.
const sibling_names = ["recovered-2", "recovered-10"]

// Makes folders in this one, so many levels deep. Returns the paths of those that have tables.
fn plant(folder: Path, levels: Size, edit plan: List<Found>) -> List<Text> {
  var paths = List<Text>()
  if levels == 0 { return paths }
  for name in sibling_names {
    inner: Path = "{folder}/{name}"
    found = plan.pop() else panic("the plan is too short")
    match found {
      :absent => continue
      :link => {
        io.make_folders("{folder}/old/recovered-1")
        io.save("{folder}/old/{tables_file}", "")
        io.save("{folder}/old/recovered-1/{tables_file}", "")
        file_details.make_symlink("old", inner)
        paths.push(name)
        continue
      }
      :with_tables => {
        io.make_folders(inner)
        io.save("{inner}/{tables_file}", "")
        paths.push(name)
      }
      :without_tables => io.make_folders(inner)
    }

    for path in plant(inner, levels - 1, edit plan) { paths.push("{name}/{path}") }
  }

  paths
}

test "all rescued work in a tree of folders is found in order, and none is sought behind a link" (
  tree: [Found; 30],
) {
  var plan = tree.map(found => found)
  planted = plant("loot", 4, edit plan)
  changes = Fs.changes_tried
  expect find_all("loot") == planted and Fs.changes_tried == changes
}

test "rescued work is found even if its path is too long for the system to open" {
  var folder = io.Folder.open_or_create("loot")
  for _ in 0..400 {
    folder.make_folders("recovered-1", durable: false)
    folder = folder.subfolder("recovered-1")
  }

  folder.save(tables_file, "")
  expect find_all("loot") == [List.filled(400, "recovered-1").join("/")]
}

test "a link back to the folder isn't followed round and round" {
  Fs.files["loot/recovered-1/{tables_file}"] = []
  file_details.make_symlink(".", "loot/recovered-1/recovered-1")
  expect find_all("loot") == ["recovered-1", "recovered-1/recovered-1"]
}
