// The state of the editor, and what the designer can do to it. There are no ports here.
import ./tables { Entry, Tables }

pub type App {
  pub readonly tables: Frozen<Tables>,
  // The position of the selected entry in the outline.
  pub readonly cursor: Size = 0,
}

pub fn App.new(take tables: Tables) -> App { App { tables: Frozen.of(tables) } }

pub fn App.selected(self) -> read Entry { @tables.entries[@cursor] }

pub fn App.select(edit self, at: Size) { @cursor = at }
