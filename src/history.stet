// Undo and redo.
part of app

data Version { design: Frozen<Design>, cursor: Size }

// Returns the design, and the selection that goes with it.
fn App.version(self) -> Version {
  Version { design: @design, cursor: @move?.origin else @cursor }
}

// Every edit comes through here. One that changes nothing leaves nothing to undo.
fn App.adopt(edit self, take next: Design) {
  if next.is_same_as(@design.value) { return }
  @past.push(@version())
  @future.clear()
  @design = Frozen.of(next)
}

fn App.restore(edit self, version: Version) {
  @design = version.design
  @select(version.cursor)
}

pub fn App.undo(edit self) {
  version = @past.pop() else return @notify("There's nothing to undo.")
  @future.push(@version())
  @restore(version)
}

pub fn App.redo(edit self) {
  version = @future.pop() else return @notify("There's nothing to redo.")
  @past.push(@version())
  @restore(version)
}
