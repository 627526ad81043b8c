// Finding the work that earlier runs rescued into recovered folders. It only reads.
import io
import ./storage { recovered_prefix, tables_file }

// Returns the path from this folder of each recovered one that has tables, at any depth, with those
// inside a folder straight after it. Whatever can't be looked at is passed over, so that it can't
// stop the tables opening.
pub fn find_all(top: Path) -> List<Text> {
  claim never uses files except [files.read]

  folder = io.Folder.open_to_read(top) catch _ { return [] }
  start = Visited { folder, top, prefix: "" }
  start.work_below()
}

// A folder that the search has reached. `prefix` is the way to it from `top`.
type Visited { folder: io.Folder, top: Path, prefix: Text }

fn Visited.work_below(self) -> List<Text> {
  var found = List<Text>()
  for name in recovered_names(@folder) {
    path = "{@prefix}{name}"
    if @has_file("{name}/{tables_file}") { found.push(path) }

    folder = @folder.subfolder(name) catch _ { continue }  // This fails for a link.
    inner = Visited { folder, top: @top, prefix: "{path}/" }
    found.append(inner.work_below())
  }

  found
}

fn Visited.has_file(self, path: Str) -> Bool {
  // A Folder reaches any depth, but only a Path follows links, as opening the tables would.
  found = @folder.stat(path) catch _ {
    linked = @top.inside("{@prefix}{path}") else return false
    io.stat(linked) catch _ { return false }
  }

  found?.kind == :file
}

// Returns the names in the folder that are recovered-N, in the order of their numbers.
fn recovered_names(folder: io.Folder) -> List<Text> {
  names = folder.list_names() catch _ { return [] }
  var found = List<(Size, Text, Text)>()
  for name in names {
    number = recovered_number(name) else continue
    found.push((number.size, number, name))
  }

  found.sorted().map(((_, _, name)) => name)
}

// Returns the N of recovered-N without any leading zeros. It stays text, so it can be any size.
fn recovered_number(name: Str) -> Str? {
  digits = try name.strip_prefix(recovered_prefix)
  if digits.is_empty() or not digits.bytes.all(byte => byte.is_digit()) { return none }
  digits[digits.skip(0, "0")..]
}
