// Works out what one chest gives: each item's chance, and the average value.
import ./draw { Draw, Holder }
import ./fraction { Fraction }
import ./tables { Chest, Entry, Group, ItemId, Name, Weight }

// The name of a group whose draw is past the limits in draw.stet.
pub data IntricateGroup { name: Name }

pub data Odds {
  // The chance that each item appears at least once.
  chances: Map<ItemId, Fraction>,
  // For each of the chest's entries, in order, the chance that it's given.
  reach: List<Fraction>,
  // Every copy of an item counts towards this.
  average: Fraction,
}

// What an entry gives, supposing that it's chosen. `at` is its position in the chest.
data Branch { at: Size, chances: Map<ItemId, Fraction> }

// How a group chooses among its children.
type Chooser = all(child_count: Size) | one(weights: List<Weight>, total: Int) | several(Draw)

fn Chooser.new(group: Group, take weights: List<Weight>) -> Chooser {
  count = match group.rule {
    :one => 1
    :all => weights.size
    :draw(wanted) => wanted
  }

  if count >= weights.size { return :all(weights.size) }
  if count == 1 { return :one(weights, weights.sum(weight => Int(weight))) }
  :several(Draw(weights, count) catch _ { fail IntricateGroup { name: group.name } })
}

// Returns each child's chance of being chosen.
fn Chooser.shares(self) -> List<Fraction> {
  match self {
    :all(child_count) => List.filled(child_count, Fraction(1))
    :one(weights, total) => weights.map(weight => Fraction(weight, total))
    :several(drawn) => drawn.shares()
  }
}

// Returns the chance that the group gives an item at least once, however many children hold it.
fn Chooser.chance_of_any(self, shares: [Fraction], holders: [Holder]) -> Fraction {
  if holders is [only] { return shares[only.child].times(only.chance) }

  match self {
    // The children are rolled independently, so the item is missed only if each of them misses it.
    :all(_) => {
      var miss = Fraction(1)
      for holder in holders { miss = miss.times(holder.chance.complement()) }
      miss.complement()
    }
    // Only one child is rolled, so their chances can't overlap.
    :one(_, _) => fraction.total(holders.map(holder => shares[holder.child].times(holder.chance)))
    :several(drawn) => drawn.chance_of_any(holders)
  }
}

fn holders_by_item(children: [Branch]) -> Map<ItemId, List<Holder>> {
  var holders = Map<ItemId, List<Holder>>()
  for child, branch in children {
    for item, chance in branch.chances {
      holders.get_or_insert(item, []).push(Holder { child, chance })
    }
  }

  holders
}

// Turns each entry's chance within its group into its chance in the whole chest.
fn reach_from_shares(entries: [Entry], shares: [Fraction]) -> List<Fraction> {
  var reach = List<Fraction>(), by_depth: List<Fraction> = [Fraction(1)]
  for at, entry in entries {
    by_depth.truncate(entry.depth + 1)
    reach.push(by_depth[entry.depth].times(shares[at]))
    by_depth.push(reach[at])
  }

  reach
}

fn average_value(chest: Chest, reach: [Fraction]) -> Fraction {
  var average = Fraction(0)
  for at, entry in chest.entries {
    if entry.content is :item(item) {
      average = average.plus(reach[at].times(Fraction(chest.values[item])))
    }
  }

  average
}

pub fn Odds.of(chest: Chest) -> Odds {
  entries = chest.entries
  var shares = List.filled(entries.size, Fraction(1))

  // Going up the outline, a group's children are at the top of this stack when it's reached.
  var waiting = List<Branch>()
  for at, entry in reverse entries {
    var chances = Map<ItemId, Fraction>()
    match entry.content {
      :nothing => {}
      :item(item) => chances[item] = Fraction(1)
      :group(group) => {
        var children = List<Branch>()
        while waiting.last() is some(next) and entries[next.at].depth > entry.depth {
          children.push(waiting.remove(waiting.size - 1))
        }

        chooser = Chooser(group, children.map(child => entries[child.at].weight))
        child_shares = chooser.shares()
        for index, child in children { shares[child.at] = child_shares[index] }
        for item, holders in holders_by_item(children) {
          chances[item] = chooser.chance_of_any(child_shares, holders)
        }
      }
    }

    waiting.push(Branch { at, chances })
  }

  [root] = waiting else panic("a chest has one root")
  reach = reach_from_shares(entries, shares)
  Odds { chances: root.chances, average: average_value(chest, reach), reach }
}

// An item that the chest doesn't list has no chance.
pub fn Odds.chance_of(self, item: ItemId) -> Fraction { @chances.get(item) else Fraction(0) }
