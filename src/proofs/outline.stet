// What Odds.of knows as it goes up the outline.
part of odds

// Whether the stack has, from its top, the entry at `from` and each that follows the contents of
// the one before.
spec fn is_stack_from(entries: [Entry], waiting: [Branch], from: Int) -> Bool {
  from == (if waiting.last() is some(top) { top.at } else { entries.size })
    and every index, branch in waiting {
      branch.at < entries.size
        and end_of(entries, branch.at)
          == if index == 0 { entries.size } else { waiting[index - 1].at }
    }
}

spec fn has_its_chances(entries: [Entry], rolls: Rolls, branch: Branch) -> Bool {
  opaque

  branch.at < entries.size and every item: ItemId {
    value_in(branch.chances, item) == chance_at(entries, rolls, branch.at, item)
  }
}

proof fn children_one_by_one(entries: [Entry], rolls: Rolls, group: Int, count: Int, item: ItemId) {
  require 0 <= group < entries.size, 0 <= count <= children_at(entries, group).size
  decreases count
  claim children_for(entries, rolls, group, count, item).size == count
  claim every index, child in children_for(entries, rolls, group, count, item) {
    at = children_at(entries, group)[index]
    child == Child { weight: entries[at].weight, chance: chance_at(entries, rolls, at, item) }
  }

  if count > 0 { children_one_by_one(entries, rolls, group, count - 1, item) }
}

proof fn group_has_its_chances(
  entries: [Entry],
  rolls: Rolls,
  rule: Rule,
  group: Branch,
  children: [Branch],
) {
  require group.at < entries.size, entries[group.at].content is :group(its) and its.rule == rule
  require children.map(child => Int(child.at)) == children_at(entries, group.at)
  require every child in children { has_its_chances(entries, rolls, child) }

  spec weights = weights_at(entries, group.at)

  require every item: ItemId {
    value_in(group.chances, item) == chance_in_group(rule, as_children(weights, children, item))
  }

  claim has_its_chances(entries, rolls, group)

  prove every item: ItemId {
    value_in(group.chances, item) == chance_at(entries, rolls, group.at, item)
  } by {
    children_one_by_one(entries, rolls, group.at, children.size, item)
    prove as_children(weights, children, item)
      == children_for(entries, rolls, group.at, children.size, item)
  }
}

// Whether `shares` has the share of each child of the entry at this position.
spec fn has_its_shares(entries: [Entry], shares: [Fraction], at: Int) -> Bool {
  require 0 <= at < entries.size, shares.size == entries.size

  if entries[at].content is :group(group) {
    every index, child in children_at(entries, at) {
      shares[child].value() == share_at(entries, at, group.rule, index)
    }
  } else {
    true
  }
}

proof fn children_are_in_order(entries: [Entry], group: Int, from: Int) {
  require 0 <= group < from <= entries.size
  decreases entries.size - from

  spec children = children_from(entries, group, from)
  claim every second in 0..children.size {
    every first in 0..second { children[first] < children[second] }
  }

  if from < entries.size { children_are_in_order(entries, group, end_of(entries, from)) }
}
