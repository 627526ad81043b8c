import ./helpers { outline }
import ./tables { Ids, Item, ItemId, Slot }

const start = """
  1 Chest all
    1 Gear one
      1 Sword
      3 Axe
    1 Pouch one
      1 Ring
  1 Hoard one
    1 Ring
  """

fn design_of(take proposed: Tables) -> Design { Design(Frozen.of(Survey(proposed))) }

fn report_to(take after: Tables) -> Text {
  changes(design_of(outline(start)), design_of(after)).join("\n")
}

test "a move is reported with the odds that it changed, and no others" {
  expect report_to(outline(start).moved(2, Slot { at: 4, depth: 2 })) == """
    Entries
      Moved Sword from Chest > Gear to Chest > Pouch
    Odds in Chest
      Axe: 3/4 (75.00%) → 100%; 9 in 10: 2 chests → 1 chest
      Sword: 1/4 (25.00%) → 1/2 (50.00%); 9 in 10: 9 chests → 4 chests
      Ring: 100% → 1/2 (50.00%); 9 in 10: 1 chest → 4 chests
    """
}

test "a move within a group is a reordering" {
  expect report_to(outline(start).moved(2, Slot { at: 3, depth: 2 }))
    == "Entries\n  Reordered Chest > Gear"
}

test "each other kind of edit is reported" {
  var after = outline(start), ids = Ids.after(after)
  after.delete(6)
  after.rename_group(1, "Arms")
  after.set_rule(4, :draw(2))
  after.set_weight(3, 1)
  after.rename_item(ItemId(0), "Blade")
  after.set_value(ItemId(1), 10)
  cape = after.define_item(Item { name: "Cape", value: 2 }, edit ids)
  _ = after.add(4, :item(cape), edit ids)
  expect report_to(after) == """
    Entries
      Renamed Chest > Gear to Arms
      Weight of Chest > Arms > Axe: 3 → 1
      Rule of Chest > Pouch: pick one → draw 2
      Added Chest > Pouch > Cape, with weight 1
      Deleted Hoard
      Deleted Hoard > Ring
    Items
      Renamed Sword to Blade
      Value of Axe: 3 → 10 gold
      Added Cape, worth 2 gold
    Odds in Chest
      Average value: 15/2 (7.50) → 27/2 (13.50) gold
      Blade: 1/4 (25.00%) → 1/2 (50.00%); 9 in 10: 9 chests → 4 chests
      Axe: 3/4 (75.00%) → 1/2 (50.00%); 9 in 10: 2 chests → 4 chests
      Cape: 0% → 100%; 9 in 10: never → 1 chest
    Odds in Hoard
      Average value: 4.00 → 0.00 gold
      Ring: 100% → 0%; 9 in 10: 1 chest → never
    """
}

test "locks are reported" {
  open = design_of(outline(start))
  locked = open.with_lock_toggled(EntryId(0), ItemId(0))
  expect changes(open, locked) == ["Locks", "  Locked Sword in Chest at 1/4 (25.00%)"]
  expect changes(locked, open) == ["Locks", "  Unlocked Sword in Chest at 1/4 (25.00%)"]
  expect changes(locked, locked) == []
}
