import ./helpers { design_of, item_named, outline, surveyed }
import ./tables { LinkedFrom, Mistake, Slot, Tables }

const two_chests = """
  1 Chest all
    1 Gear one
      1 Sword
      1 Axe
    1 Pouch one
      1 Ring
      2 Gem
  1 Hoard one
    1 Sword
  """

const chest = EntryId(0)

// The sword's chance in the first chest is locked at 1/2.
fn locked() -> Design {
  start = outline(two_chests)
  design_of(start).with_lock_toggled(chest, item_named(start, "Sword"))
}

fn edited(current: Design, change: fn(edit Tables) fails LinkedFrom | Mistake) -> Design {
  var draft = copy current.survey.tables
  change(edit draft) catch e { panic("{e}") }
  current.revised(surveyed(draft))
}

fn moved(current: Design, at: Size, slot: Slot) -> Design {
  current.revised(surveyed(current.survey.tables.moved(at, slot)))
}

fn refusal(after: Fraction) -> Refusal {
  Refusal {
    breaches: [Breach { lock: Lock { chest, item: ItemId(0), chance: Fraction(1, 2) }, after }],
  }
}

test "a move that alters a locked chance is refused, with the before and after" {
  // The locked sword itself, a neighbor that leaves, and a stranger from another chest.
  expect moved(locked(), 2, Slot { at: 4, depth: 2 }) fails refusal(Fraction(1, 4))
  expect moved(locked(), 3, Slot { at: 4, depth: 2 }) fails refusal(Fraction(1))
  expect moved(locked(), 8, Slot { at: 2, depth: 2 }) fails refusal(Fraction(2, 3))
}

test "a move that leaves locked chances alone is accepted" {
  // Within its group, out of another group, and with its whole group to where it's still half.
  expect moved(locked(), 2, Slot { at: 3, depth: 2 }).locks == locked().locks
  expect moved(locked(), 5, Slot { at: 7, depth: 1 }).locks == locked().locks
  expect moved(locked(), 1, Slot { at: 4, depth: 1 }).locks == locked().locks
}

test "other edits can't get past a lock" {
  expect edited(locked(), (edit draft) => draft.set_weight(3, 2)) fails refusal(Fraction(1, 3))
  expect edited(locked(), (edit draft) => draft.set_rule(0, :one)) fails refusal(Fraction(1, 4))
  expect edited(locked(), (edit draft) => draft.delete(2)) fails refusal(Fraction(0))
  expect edited(locked(), (edit draft) => draft.delete(0)) fails refusal(Fraction(0))
}

test "a lock follows a renamed item, is for one chest, and can be lifted" {
  renamed = edited(locked(), (edit draft) => draft.rename_item(ItemId(0), "Blade"))
  expect renamed.is_locked(chest, ItemId(0))
  expect edited(renamed, (edit draft) => draft.delete(8)).locks.size == 1
  expect moved(locked().with_lock_toggled(chest, ItemId(0)), 2, Slot { at: 4, depth: 2 }).locks
    == []
}

test "designs are the same just when they have the same locks, made in any order" {
  open = design_of(outline(two_chests))
  (sword, axe, hoard) = (ItemId(0), ItemId(1), EntryId(7))
  both = locked().with_lock_toggled(chest, axe)
  expect both.is_same_as(open.with_lock_toggled(chest, axe).with_lock_toggled(chest, sword))

  // The sword and the axe have the same chance.
  designs = [
    open,
    locked(),
    open.with_lock_toggled(chest, axe),
    open.with_lock_toggled(hoard, sword),
    both,
  ]
  (first, second) = (each(0..5), each(0..5))
  expect designs[first].is_same_as(designs[second]) == (first == second)
}
