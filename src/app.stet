// The state of the editor, and what the designer can do to it. It touches no file or terminal.
part carrying, folding, history, prompts

import unicode
import ./design { Design }
import ./figures
import ./odds { IntricateGroup }
import ./refusals
import ./report
import ./survey { Survey }
import ./tables {
  DrawCount, Entry, EntryId, Gold, Group, Ids, Item, ItemId, LinkedFrom, Mistake, Name, Place, Rule,
  Tables, Weight, max_weight,
}
import ./timed { TooSlow, survey_within }
import ./wording { Wordings, naming, plain }

// Text that's shown in a dialog until it's dismissed.
pub data Page { title: Text, lines: List<Text> }

// How the odds' Chance and Was columns are written.
pub type ChanceForm = percent | one_in

// The view copies this for each key, so whatever is large in it is Frozen.
pub type App {
  pub readonly design: Frozen<Design>,
  // The design as it was opened or last saved.
  pub readonly saved: Frozen<Design>,
  // Whether a save has failed since. It may have done so after replacing the file.
  is_file_in_doubt: Bool = false,
  // The position of the selected entry in the outline that's shown.
  pub readonly cursor: Size = 0,
  // The item that's selected in the list of odds.
  pub item: ItemId? = none,
  pub readonly chance_form: ChanceForm = :percent,
  pub readonly move: Move? = none,
  pub prompt: Prompt? = none,
  pub is_confirming_quit: Bool = false,
  pub page: Frozen<Page>? = none,
  // A line that's shown until the next key.
  pub notice: Wordings = [],
  folded: Set<EntryId> = Set(),
  ids: Ids,
  // How long the odds after one edit may take.
  time_limit: Duration,
  past: List<Version> = [],
  future: List<Version> = [],
}

pub fn App.new(take opened: Design, time_limit: Duration = timed.default_limit) -> App {
  shared = Frozen.of(opened)
  App { design: shared, saved: shared, ids: Ids.after(shared.survey.tables), time_limit }
}

// Returns what's on the screen, which is a preview while an entry is being moved.
pub fn App.shown(self) -> read Frozen<Survey> {
  if @move is some(move) { move.preview } else { @design.survey }
}

// Returns what the odds on the screen are compared with.
pub fn App.baseline(self) -> read Frozen<Survey> {
  if @move is none { @saved.survey } else { @design.survey }
}

pub fn App.tables(self) -> read Tables { @shown().tables }

pub fn App.selected(self) -> read Entry { @tables().entries[@cursor] }

// Returns the chest that holds the selected entry.
pub fn App.chest(self) -> EntryId { @tables().chest_of(@cursor) }

// Returns the chests whose odds are shown: the selected entry's, and one that it's being carried
// out of.
pub fn App.chests_on_show(self) -> List<EntryId> {
  var chests: List<EntryId> = [@chest()]
  if @move is some(move) {
    chests.push_unique(@design.survey.tables.chest_of(move.origin))
  }

  chests
}

pub fn App.select(edit self, at: Size) {
  @cursor = at
  if @move is none { @unfold_around_cursor() }
  if @selected().content is :item(item) { @item = item }
}

pub fn App.switch_chance_form(edit self) {
  claim @chance_form != old @chance_form

  // It's no edit: the tables, the locks, what's saved, undo and a carried entry all stay.
  claim identical(self, App { ..old self, chance_form: @chance_form })

  @chance_form = if @chance_form is :percent { :one_in } else { :percent }
}

pub fn App.notify(edit self, message: Str) { @notice = [plain(message)] }

// Gives a notice that starts with a name.
fn App.notify_about(edit self, name: Str, rest: Str) { @notice = [naming("", name, rest)] }

pub fn App.mention_rescued(edit self, folders: [Text]) {
  if folders.is_empty() { return }
  (names, count) = (folders.join(", "), folders.size.with_noun("folder", "folders"))
  @notice = [
    plain("There is rescued work in {names}."),
    plain("Rescued work: {names}"),
    plain("There is rescued work in {count} named recovered-N."),
    plain("Rescued work: {count}"),
  ]
}

pub fn App.open_page(edit self, take title: Text, take lines: List<Text>) {
  @page = Frozen.of(Page { title, lines })
}

// Adopts the proposed tables, or else shows the locks that they would break and returns false.
fn App.propose(edit self, take proposed: Frozen<Survey>, attempt: refusals.Attempt) -> Bool {
  // It refuses just the tables that would alter a locked chance, and never gets by on fewer locks.
  claim result
    == every lock in old @design.locks { proposed.chance(lock.chest, lock.item) == lock.chance }

  claim @design.locks == old @design.locks
  claim if result { @design.survey.tables == proposed.tables }

  // A refusal changes nothing but the page that's shown.
  claim result or (@page is not none and identical(self, App { ..old self, page: @page }))

  revised = @design.revised(proposed) catch refusal {
    @open_page("Refused", refusals.describe(@design.value, refusal.breaches, attempt))
    return false
  }

  @adopt(revised)
  true
}

const too_intricate = " would be too big a draw to work out exactly."
const too_slow = "The odds would take too long to work out exactly."

// Adopts edited tables and selects the entry at `cursor`, unless the edit has to be refused.
fn App.apply(edit self, take draft: Tables, cursor: Size) {
  proposed = survey_within(@time_limit, draft, @design.survey.chests) catch e {
    return match e {
      IntricateGroup(group) => @notify_about(group.name, too_intricate)
      TooSlow(_) => @notify(too_slow)
    }
  }

  selects_another = proposed.tables.entries[cursor].id != @selected().id
  if @propose(proposed, :editing) and selects_another { @select(cursor) }
}

// Applies an edit that needs no prompt. `change` returns the position to select.
fn App.try_edit(edit self, change: fn(edit Tables, edit Ids) -> Size fails Mistake) {
  var draft = copy @tables()
  cursor = change(edit draft, edit @ids) catch mistake { return @notify(mistake.message) }

  @apply(draft, cursor)
}

pub fn App.add_nothing(edit self) {
  near = @cursor
  @try_edit((edit draft, edit ids) => draft.add(near, :nothing, edit ids))
}

pub fn App.make_chest(edit self) {
  at = @cursor
  @try_edit((edit draft, edit ids) => {
    draft.make_chest(at, edit ids)
    at
  })
}

pub fn App.copy_linked_chest(edit self) {
  at = @cursor
  @try_edit((edit draft, edit ids) => {
    draft.copy_linked_chest(at, edit ids)
    at
  })
}

// Says that these chests link to the selected one, so it can't be deleted.
fn App.explain_links(edit self, linking: [Text]) {
  name = @tables().name_of(@selected())
  (names, count) = (linking.join(", "), linking.size.with_noun("chest", "chests"))
  @notice = [
    plain("{name} can't be deleted. It's linked from {names}."),
    plain("Can't delete: linked from {names}"),
    naming("", name, " can't be deleted. It's linked from {count}."),
    plain("Linked from {count}"),
  ]
}

pub fn App.delete(edit self) {
  var draft = copy @tables()
  draft.delete(@cursor) catch e {
    return match e {
      LinkedFrom(linked) => @explain_links(linked.chests)
      Mistake(mistake) => @notify(mistake.message)
    }
  }

  cursor = Size(min(@cursor, draft.entries.size - 1))
  @apply(draft, cursor)
}

pub fn App.nudge_weight(edit self, step: Int) {
  at = @cursor
  weight =
    Weight.of(@selected().weight + step) else return @notify("A weight is from 1 to {max_weight}.")

  @try_edit((edit draft, edit _ids) => {
    draft.set_weight(at, weight)
    at
  })
}

pub fn App.has_changes(self) -> Bool { @is_file_in_doubt or not @design.is_same_as(@saved.value) }

pub fn App.changes(self) -> List<Text> { report.changes(@saved.value, @design.value) }

pub fn App.mark_saved(edit self) { (@saved, @is_file_in_doubt) = (@design, false) }

pub fn App.mark_save_failed(edit self) { @is_file_in_doubt = true }

pub fn App.show_changes(edit self) {
  changes = @changes()
  if changes.is_empty() { return @notify("Nothing has changed.") }
  @open_page("Unsaved changes", changes)
}

pub fn App.toggle_lock(edit self, item: ItemId) {
  chest = @chest()
  chance = @design.survey.chance(chest, item)
  name = @tables().item(item).name
  if chance.is_zero() { return @notify_about(name, " isn't in this chest.") }

  @adopt(@design.with_lock_toggled(chest, item))
  @notice = if @design.is_locked(chest, item) {
    [
      plain("Locked {name} at {figures.chance(chance)}."),
      naming("Locked ", name, " at {figures.percent(chance)}."),
    ]
  } else {
    [naming("Unlocked ", name, ".")]
  }
}
