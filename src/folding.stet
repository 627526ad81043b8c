// Folding groups away in the outline.
part of app

// A folded group opens for as long as an entry is being carried through it.
pub fn App.is_folded(self, at: Size) -> Bool {
  @folded.has(@tables().entries[at].id) and not at < @cursor < @tables().end_of(at)
}

// Returns the positions of the entries that aren't folded away.
pub fn App.visible(self) -> List<Size> {
  var positions = List<Size>(), at: Size = 0
  while at < @tables().entries.size {
    positions.push(at)
    at = if @is_folded(at) { @tables().end_of(at) } else { at + 1 }
  }

  positions
}

// Folds the selected group, or else selects the group that holds the selected entry.
pub fn App.fold(edit self) {
  if @selected().is_group() and @folded.add(@selected().id) { return }
  if @tables().parent_of(@cursor) is some(parent) { @select(parent) }
}

// Unfolds the selected group, or selects the selected link's chest.
pub fn App.unfold(edit self) {
  if @selected().content is :link(chest) { return @select(@tables().chest_line(chest)) }
  _ = @folded.swap_remove(@selected().id)
}

fn App.unfold_around_cursor(edit self) {
  var at = @cursor
  while @tables().parent_of(at) is some(parent) {
    _ = @folded.swap_remove(@tables().entries[parent].id)
    at = parent
  }
}
