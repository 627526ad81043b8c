// Fitting a line under the outline to the screen's width.
import unicode
import extra/tui { display_width }
import ./tables { Tables }

// A stretch of a line. Only a `name` is ever shortened.
pub type Piece = words(Text) | name(Text)
pub type Wording = List<Piece>

// Ways to write one line, from the fullest to the briefest. The screen shows the first that fits.
pub type Wordings = List<Wording>

// A shortened name keeps at least this many letters on each side of one that has to be seen.
const min_context = 2

pub fn plain(text: Str) -> Wording { [:words(text)] }

pub fn naming(before: Str, name: Str, after: Str) -> Wording {
  [:words(before), :name(name), :words(after)]
}

fn written(wording: Wording, write_name: fn(Str) -> Text) -> Text {
  wording
    .map(piece => match piece {
      :words(words) => words
      :name(name) => write_name(name)
    })
    .join("")
}

pub fn in_full(wording: Wording) -> Text { written(wording, name => name) }

pub fn names_in(wording: Wording) -> List<Text> {
  wording.filter_map(piece => if piece is :name(name) { name } else { none })
}

// Returns the first wording that fits once its names are shortened. If none does, it returns the
// last, which is then too long for one row.
pub fn fitting(line: Wordings, columns: Size, known: Tables) -> Text {
  for wording in line {
    names = names_in(wording)
    excess = display_width(in_full(wording)) - columns
    room = names.sum(name => display_width(name)) - excess

    // A name gets all that the others leave, and at least an equal share.
    text = written(wording, name => {
      shortened(name, max(display_width(name) - excess, room / names.size), known) else name
    })

    if display_width(text) <= columns { return text }
  }

  written(line[line.size - 1], name => shortened(name, columns, known) else name)
}

// Keeps both ends of the name, and whatever sets it apart from each other name in the tables.
// Returns none if that needs more room.
fn shortened(name: Str, room: Int, known: Tables) -> Text? {
  if display_width(name) <= room { return name }

  letters = unicode.graphemes(name).list()
  others = known.names().filter(other => other != name)
  var marks: List<Int> = [0, letters.size - 1]
  loop {
    short = try widest_excerpt(letters, marks.sorted(), room)
    parts = short.split_text("…").list()
    twin = others.first_where(other => has_parts(other, parts)) else return short
    difference = try first_difference(letters, twin)
    if marks.has(difference) { return none }
    marks.push(difference)
  }
}

fn widest_excerpt(letters: [Str], marks: [Int], room: Int) -> Text? {
  var widest: Text? = none
  for context in min_context..letters.size {
    wider = excerpt(letters, marks, context)
    if display_width(wider) > room { break }
    widest = wider
  }

  widest
}

// Returns the letters that are this near to a mark, with "…" for each gap. The marks are in order.
fn excerpt(letters: [Str], marks: [Int], context: Int) -> Text {
  var text = "", end = 0
  for mark in marks {
    start = max(end, mark - context)
    if start > end { text.add("…") }
    end = min(letters.size, mark + context + 1)
    text.add(letters[start..end].join(""))
  }

  text
}

// Whether the name starts with the first part, ends with the last, and has the rest in between.
fn has_parts(name: Str, parts: [Str]) -> Bool {
  var rest = name.strip_prefix(parts[0]) else return false
  for part in parts[1..parts.size - 1] { rest = rest.cut_text(part).1 else return false }
  rest.ends_with(parts[parts.size - 1])
}

// Returns the position of the first of the letters that the other name doesn't have there.
fn first_difference(letters: [Str], other: Str) -> Int? {
  var rest = other
  for at, letter in letters { rest = rest.strip_prefix(letter) else return at }
  none
}
