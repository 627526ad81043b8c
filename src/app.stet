// The state of the editor, and what the designer can do to it. There are no ports here.
import ./survey { Survey }
import ./tables { Entry, EntryId, ItemId, Tables }

pub type App {
  pub readonly survey: Frozen<Survey>,
  // The position of the selected entry in the outline.
  pub readonly cursor: Size = 0,
  // The item that's selected in the list of odds.
  pub item: ItemId? = none,
}

pub fn App.new(take survey: Survey) -> App { App { survey: Frozen.of(survey) } }

pub fn App.tables(self) -> read Tables { @survey.tables }

pub fn App.selected(self) -> read Entry { @tables().entries[@cursor] }

// Returns the chest that holds the selected entry.
pub fn App.chest(self) -> EntryId { @tables().entries[@tables().chest_start(@cursor)].id }

pub fn App.select(edit self, at: Size) {
  @cursor = at
  if @selected().content is :item(item) { @item = item }
}
