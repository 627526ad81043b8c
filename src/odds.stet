// Works out what one chest gives: each item's chance, and the average value.
part proofs/groups, proofs/outline

import ./draw { Draw, Holder, are_in_order, children_of, held_by, one_holder_in_draws }
import ./fraction { Fraction, total_value }
import ./meaning {
  Child, average_of, chance_at, chance_by_first, chance_in_all, chance_in_draws, chance_in_group,
  children_at, children_for, children_from, either, end_of, is_reach, only_in, share_at,
  total_weight, weights_at,
}
import ./ratio { Ratio, ratio, zero_and_one }
import ./tables { Chest, Entry, EntryId, Group, ItemId, Name, Rule, Weight }

// The name of a group whose draw is past the limits in draw.stet.
pub data IntricateGroup { name: Name }

pub data Odds {
  // The chance that each item appears at least once.
  chances: Frozen<Map<ItemId, Fraction>>,
  // For each of the chest's entries, in order, the chance that it's given.
  reach: List<Fraction>,
  // Every copy of an item counts towards this.
  average: Fraction,
}

// What one roll of a chest gives, which is all that a link to it depends on.
pub data Roll { chances: Frozen<Map<ItemId, Fraction>>, average: Fraction }

// The roll of each chest that a chest links to directly.
pub type Rolls = Map<EntryId, Roll>

// Whether each entry's reach, each item's chance and the average are as meaning.stet defines them.
pub spec fn Odds.are_exact(self, chest: Chest, rolls: Rolls) -> Bool {
  is_reach(chest.entries, @reach)
    and @average.value() == average_of(chest, rolls, @reach, chest.entries.size)
    and every item: ItemId {
      value_in(@chances.value, item) == chance_at(chest.entries, rolls, 0, item)
    }
}

// An item that isn't in the map has no chance.
pub spec fn value_in(chances: Map<ItemId, Fraction>, item: ItemId) -> Ratio {
  if chances.get(item) is some(chance) { chance.value() } else { ratio(0, 1) }
}

// What an entry gives, supposing that it's chosen. `at` is its position in the chest.
data Branch { at: Size, chances: Map<ItemId, Fraction> }

// How a group chooses among its children.
type Chooser = all(weights: List<Weight>) | one(weights: List<Weight>, total: Int) | several(Draw)

spec fn Chooser.weights(self) -> [Weight] {
  match self {
    :all(weights) | :one(weights, _) => weights
    :several(drawn) => drawn.weights
  }
}

spec fn Chooser.has_its_total(self) -> Bool {
  if self is :one(weights, total) { total == weights.sum(weight => Int(weight)) } else { true }
}

spec fn Chooser.chance(self, children: [Child]) -> Ratio {
  match self {
    :all(_) => chance_in_all(children)
    :one(_, _) => chance_in_draws(children, 1)
    :several(drawn) => chance_in_draws(children, drawn.count())
  }
}

spec fn Chooser.share(self, child: Int) -> Ratio {
  @chance(only_in(@weights(), child, ratio(1, 1)))
}

spec fn Chooser.has_shares(self, shares: [Fraction]) -> Bool {
  shares.size == @weights().size and every child, share in shares { share.value() == @share(child) }
}

fn Chooser.new(group: Group, take weights: List<Weight>) -> Chooser {
  claim if succeeds { result.weights() == old weights and result.has_its_total() }
  claim if succeeds {
    every children: List<Child> {
      if children.size == result.weights().size {
        result.chance(children) == chance_in_group(group.rule, children)
      }
    }
  }

  count = match group.rule {
    :one => 1
    :all => weights.size
    :draw(wanted) => wanted
  }

  if count >= weights.size { return :all(weights) }
  if count == 1 { return :one(weights, weights.sum(weight => Int(weight))) }
  :several(Draw(weights, count) catch _ { fail IntricateGroup { name: group.name } })
}

// Returns each child's chance of being chosen.
fn Chooser.shares(self) -> List<Fraction> {
  proved require @has_its_total()
  claim @has_shares(result) by {
    prove every child in 0..@weights().size { result[child].value() == @share(child) } by {
      one_holder(self, child, ratio(1, 1))
    }
  }

  match self {
    :all(weights) => List.filled(weights.size, Fraction(1))
    :one(weights, total) => weights.map(weight => Fraction(weight, total))
    :several(drawn) => drawn.shares()
  }
}

// Returns the chance that the group gives an item at least once, however many children hold it.
fn Chooser.chance_of_any(self, shares: [Fraction], holders: [Holder]) -> Fraction {
  spec children = children_of(@weights(), holders)
  proved require @has_its_total(), @has_shares(shares), are_in_order(holders)
  proved require every holder in holders { holder.child < shares.size }
  claim result.value() == @chance(children)

  if holders is [only] {
    prove children == only_in(@weights(), only.child, only.chance.value())
    proof one_holder(self, only.child, only.chance.value())
    return shares[only.child].times(only.chance)
  }

  match self {
    // The children are rolled independently, so the item is missed only if each of them misses it.
    :all(_) => {
      var miss = Fraction(1)
      for at, holder in holders {
        invariant miss.value() == chance_of_none(holders[..at])

        miss = miss.times(holder.chance.complement())
      }

      proof holders_in_all(holders, children)
      miss.complement()
    }
    // Only one child is rolled, so their chances can't overlap.
    :one(_, _) => {
      terms = holders.map(holder => shares[holder.child].times(holder.chance))
      proof weights_add_up(children, @weights())
      prove every child, share in shares {
        share.value() == ratio(children[child].weight, total_weight(children))
      } by {
        one_holder(self, child, ratio(1, 1))
      }

      proof holders_in_one(holders, terms, children, children.size)
      fraction.total(terms)
    }
    :several(drawn) => drawn.chance_of_any(holders)
  }
}

fn holders_by_item(children: [Branch]) -> Map<ItemId, List<Holder>> {
  claim every item: ItemId {
    listed(result, item) == holders_among(children, children.size, item)
  }

  var holders = Map<ItemId, List<Holder>>()
  for child, branch in children {
    invariant every item: ItemId {
      listed(holders, item) == holders_among(children, child, item)
    }

    for item, chance in branch.chances {
      invariant every other: ItemId {
        listed(holders, other)
          == holders_among(children, if _rest.has(other) { child } else { child + 1 }, other)
      }

      holders.get_or_insert(item, []).push(Holder { child, chance })
    }
  }

  holders
}

// Returns the chance of each item that any of the group's children can give.
fn Chooser.chances(self, shares: [Fraction], children: [Branch]) -> Map<ItemId, Fraction> {
  proved require @has_its_total(), @has_shares(shares), children.size == shares.size
  claim every item: ItemId {
    value_in(result, item) == @chance(as_children(@weights(), children, item))
  }

  var chances = Map<ItemId, Fraction>()
  by_item = holders_by_item(children)
  for item, holders in by_item {
    invariant every other: ItemId {
      if by_item.has(other) and not _rest.has(other) {
        value_in(chances, other) == @chance(as_children(@weights(), children, other))
      } else {
        not chances.has(other)
      }
    }

    prove listed(by_item, item) == holders
    proof holders_stand_for_branches(@weights(), children, item)
    chances[item] = @chance_of_any(shares, holders)
  }

  prove every item: ItemId {
    by_item.has(item) or @chance(as_children(@weights(), children, item)) == ratio(0, 1)
  } by {
    prove listed(by_item, item).is_empty()
    holders_stand_for_branches(@weights(), children, item)
    no_holder(self, as_children(@weights(), children, item))
  }

  chances
}

// Turns each entry's chance within its group into its chance in the whole chest.
fn reach_from_shares(entries: [Entry], shares: [Fraction]) -> List<Fraction> {
  proved require 0 < shares.size == entries.size, shares[0].value() == ratio(1, 1)
  proved require every at in 0..entries.size { has_its_shares(entries, shares, at) }
  claim is_reach(entries, result)

  var reach = List<Fraction>(), by_depth: List<Fraction> = [Fraction(1)]
  proof zero_and_one(ratio(1, 1))
  for at, entry in entries {
    invariant reach.size == at
    invariant if at == 0 {
      by_depth.size == 1 and by_depth[0].value() == ratio(1, 1)
    } else {
      by_depth.size == entries[at - 1].depth + 2 and reach[0].value() == ratio(1, 1)
    }

    // `by_depth` has the reach of each group that's still open.
    invariant every group in 0..at {
      if at <= end_of(entries, group) { by_depth.get(entries[group].depth + 1) == reach[group] }
    }

    invariant every child in 0..at {
      every group in 0..child {
        if child < end_of(entries, group) and entries[child].depth == entries[group].depth + 1 {
          reach[child].value() == reach[group].value().times(shares[child].value())
        }
      }
    }

    by_depth.truncate(entry.depth + 1)
    reach.push(by_depth[entry.depth].times(shares[at]))
    by_depth.push(reach[at])
  }

  prove every group in 0..entries.size {
    every child in children_at(entries, group) {
      child < end_of(entries, group) and entries[child].depth == entries[group].depth + 1
    }
  }

  reach
}

fn average_value(chest: Chest, rolls: Rolls, reach: [Fraction]) -> Fraction {
  proved require reach.size == chest.entries.size
  claim result.value() == average_of(chest, rolls, reach, reach.size)

  var average = Fraction(0)
  for at, entry in chest.entries {
    invariant average.value() == average_of(chest, rolls, reach, at)

    if entry.content is :item(item) {
      average = average.plus(reach[at].times(Fraction(chest.values[item])))
    } else if entry.content is :link(linked) {
      average = average.plus(reach[at].times(rolls[linked].average))
    }
  }

  average
}

// Takes the children of the group at this position off the stack, in their order in the outline.
fn take_children(
  entries: [Entry],
  rolls: Rolls,
  at: Size,
  edit waiting: List<Branch>,
) -> List<Branch> {
  proved require at < entries.size, is_stack_from(entries, waiting, at + 1)
  proved require every branch in waiting { has_its_chances(entries, rolls, branch) }
  claim result.map(child => Int(child.at)) == children_at(entries, at)
  claim is_stack_from(entries, waiting, end_of(entries, at))
  claim every branch in waiting { has_its_chances(entries, rolls, branch) }
  claim every branch in result { has_its_chances(entries, rolls, branch) }

  var children = List<Branch>()
  spec var from = at + 1
  while waiting.last() is some(next) and entries[next.at].depth > entries[at].depth {
    invariant at < from <= end_of(entries, at) and is_stack_from(entries, waiting, from)
    invariant children.map(child => Int(child.at)) + children_from(entries, at, from)
      == children_at(entries, at)

    children.push(waiting.remove(waiting.size - 1))
    spec from = end_of(entries, from)
  }

  children
}

// Returns what the group at this position gives, and records each of its children's shares.
fn rate_group(
  entries: [Entry],
  rolls: Rolls,
  at: Size,
  group: Group,
  children: [Branch],
  edit shares: List<Fraction>,
) -> Branch {
  proved require at < entries.size,
    entries[at].content == :group(group),
    shares.size == entries.size
  proved require children.map(child => Int(child.at)) == children_at(entries, at)
  proved require every child in children { has_its_chances(entries, rolls, child) }
  claim shares.size == entries.size
  claim if succeeds {
    result.at == at
      and has_its_chances(entries, rolls, result)
      and has_its_shares(entries, shares, at)
  }

  claim every line in 0..shares.size {
    children_at(entries, at).has(line) or shares[line] == (old shares)[line]
  }

  chooser = Chooser(group, children.map(child => entries[child.at].weight))
  prove chooser.weights() == weights_at(entries, at)
  child_shares = chooser.shares()
  prove every index, share in child_shares {
    share.value() == share_at(entries, at, group.rule, index)
  }

  proof children_are_in_order(entries, at, at + 1)
  for index, child in children {
    invariant shares.size == entries.size

    shares[child.at] = child_shares[index]
  }

  branch = Branch { at, chances: chooser.chances(child_shares, children) }
  proof group_has_its_chances(entries, rolls, group.rule, branch, children)
  branch
}

pub fn Odds.of(chest: Chest, rolls: Rolls = Map()) -> Odds {
  claim if succeeds { result.are_exact(chest, rolls) }

  entries = chest.entries
  var shares = List.filled(entries.size, Fraction(1))

  // Going up the outline, a group's children are at the top of this stack when it's reached.
  var waiting = List<Branch>()
  for at, entry in reverse entries {
    invariant is_stack_from(entries, waiting, at)
    invariant every branch in waiting { has_its_chances(entries, rolls, branch) }
    invariant shares.size == entries.size
      and (shares.is_empty() or shares[0].value() == ratio(1, 1))
    invariant every done in at..entries.size { has_its_shares(entries, shares, done) }

    children = take_children(entries, rolls, at, edit waiting)
    branch = match entry.content {
      :nothing => Branch { at, chances: Map() }
      :item(item) => Branch { at, chances: Map.of_pairs([(item, Fraction(1))]) }
      :link(linked) => Branch { at, chances: rolls[linked].chances.value }
      :group(group) => rate_group(entries, rolls, at, group, children, edit shares)
    }

    prove has_its_chances(entries, rolls, branch)
    waiting.push(branch)
  }

  [root] = waiting else panic("a chest has one root")
  reach = reach_from_shares(entries, shares)
  Odds { chances: Frozen.of(root.chances), average: average_value(chest, rolls, reach), reach }
}

// An item that the chest doesn't list has no chance.
pub fn Odds.chance_of(self, item: ItemId) -> Fraction {
  claim result.value() == value_in(@chances.value, item)

  @chances.get(item) else Fraction(0)
}
