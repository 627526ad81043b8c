// What the odds are, by definition. Nothing here runs: draw.stet and odds.stet are proved to give
// these answers.
part proofs/copies, proofs/meaning

import ./fraction { Fraction }
import ./odds { Rolls, value_in }
import ./ratio { Ratio, ratio, ratio_complement, ratio_of_terms, ratios_add, ratios_multiply }
import ./tables { Chest, Entry, ItemId, Rule, Weight }

// One of a group's children, and the chance that it gives some item if it's chosen.
pub spec data Child { weight: Int, chance: Ratio }

// The chance that at least one of two independent rolls gives the item. So if both do, it counts
// once.
pub spec fn either(first: Ratio, second: Ratio) -> Ratio {
  first.complement().times(second.complement()).complement()
}

pub spec fn total_weight(children: [Child]) -> Int { children.sum(child => child.weight) }

// The chance of the item in so many draws by weight, without repeats.
pub spec fn chance_in_draws(children: [Child], count: Int) -> Ratio {
  chance_by_first(children, count, children.size)
}

// The chance that one of the first `among` children is drawn first, and that either it gives the
// item, or the remaining draws from the other children do.
pub spec fn chance_by_first(children: [Child], count: Int, among: Int) -> Ratio {
  require 0 <= among <= children.size
  decreases (children.size, among)

  if count <= 0 or among == 0 { return ratio(0, 1) }
  first = children[among - 1]
  later = chance_by_first(children.without(among - 1), count - 1, children.size - 1)
  chance_by_first(children, count, among - 1)
    .plus(ratio(first.weight, total_weight(children)).times(either(first.chance, later)))
}

// The chance of the item if every child is rolled.
pub spec fn chance_in_all(children: [Child]) -> Ratio {
  last = children.last() else return ratio(0, 1)
  either(chance_in_all(children[..children.size - 1]), last.chance)
}

// A group that has no more children than it draws gives them all.
pub spec fn chance_in_group(rule: Rule, children: [Child]) -> Ratio {
  match rule {
    :one if 1 < children.size => chance_in_draws(children, 1)
    :draw(count) if count < children.size => chance_in_draws(children, count)
    else => chance_in_all(children)
  }
}

// Children with these weights, of which only one can give the item.
pub spec fn only_in(weights: [Weight], child: Int, chance: Ratio) -> [Child] {
  range_list(0, weights.size).map(at => Child {
    weight: weights[at],
    chance: if at == child { chance } else { ratio(0, 1) },
  })
}

// The position after the entry at this position and its contents.
pub spec fn end_of(entries: [Entry], at: Int) -> Int {
  opaque

  require 0 <= at < entries.size
  claim at < result <= entries.size
  claim every inside in at + 1..result { entries[inside].depth > entries[at].depth }
  claim result == entries.size or entries[result].depth <= entries[at].depth

  below = entries[at + 1..]
  at + 1 + (below.find_where(entry => entry.depth <= entries[at].depth) else below.size)
}

// The positions of a group's children, from the one at `from` on. Each follows the contents of the
// one before.
pub spec fn children_from(entries: [Entry], group: Int, from: Int) -> [Int] {
  require 0 <= group < from <= entries.size
  decreases entries.size - from
  claim every child in result {
    from <= child < entries.size
      and entries[group].depth < entries[child].depth
      and every line in from..child { entries[child].depth <= entries[line].depth }
  }

  if from == entries.size or entries[from].depth <= entries[group].depth { return [] }
  [from] + children_from(entries, group, end_of(entries, from))
}

pub spec fn children_at(entries: [Entry], group: Int) -> [Int] {
  require 0 <= group < entries.size

  children_from(entries, group, group + 1)
}

pub spec fn weights_at(entries: [Entry], group: Int) -> [Weight] {
  require 0 <= group < entries.size

  children_at(entries, group).map(child => entries[child].weight)
}

// The chance that the entry at this position gives the item at least once, if it's chosen. A link
// has the chance of one roll of its chest.
pub spec fn chance_at(entries: [Entry], rolls: Rolls, at: Int, item: ItemId) -> Ratio {
  require 0 <= at < entries.size
  decreases (entries.size - at, 1, 0)

  match entries[at].content {
    :nothing => ratio(0, 1)
    :item(listed) => if listed == item { ratio(1, 1) } else { ratio(0, 1) }
    :link(chest) => if rolls.get(chest) is some(roll) {
      value_in(roll.chances.value, item)
    } else {
      ratio(0, 1)
    }
    :group(group) => chance_in_group(
      group.rule,
      children_for(entries, rolls, at, children_at(entries, at).size, item),
    )
  }
}

// The group's first `count` children, each with its own chance of giving the item.
pub spec fn children_for(
  entries: [Entry],
  rolls: Rolls,
  group: Int,
  count: Int,
  item: ItemId,
) -> [Child] {
  require 0 <= group < entries.size, 0 <= count <= children_at(entries, group).size
  decreases (entries.size - group, 0, count)

  if count == 0 { return [] }
  last = children_at(entries, group)[count - 1]
  children_for(entries, rolls, group, count - 1, item)
    + [Child { weight: entries[last].weight, chance: chance_at(entries, rolls, last, item) }]
}

// The chance that a group, once it's chosen, chooses its child with this index.
pub spec fn share_at(entries: [Entry], group: Int, rule: Rule, index: Int) -> Ratio {
  opaque

  require 0 <= group < entries.size

  chance_in_group(rule, only_in(weights_at(entries, group), index, ratio(1, 1)))
}

// Whether these are the chances that a chest gives each of its entries.
pub spec fn is_reach(entries: [Entry], reach: [Fraction]) -> Bool {
  0 < reach.size == entries.size
    and reach[0].value() == ratio(1, 1)
    and every at, entry in entries {
      if entry.content is :group(group) {
        every index, child in children_at(entries, at) {
          reach[child].value() == reach[at].value().times(share_at(entries, at, group.rule, index))
        }
      }
    }
}

// The average value of what a chest's first lines give: each item's value and each linked chest's
// average, times the chance that its line is given.
pub spec fn average_of(chest: Chest, rolls: Rolls, reach: [Fraction], lines: Int) -> Ratio {
  require 0 <= lines <= chest.entries.size, lines <= reach.size
  decreases lines

  if lines == 0 { return ratio(0, 1) }
  earlier = average_of(chest, rolls, reach, lines - 1)
  worth = match chest.entries[lines - 1].content {
    :item(item) => ratio(chest.values.get(item) else 0, 1)
    :link(linked) if rolls.get(linked) is some(roll) => roll.average.value()
    else => return earlier
  }

  earlier.plus(reach[lines - 1].value().times(worth))
}

pub spec fn is_chance(number: Ratio) -> Bool { 0 <= number.top <= number.bottom }

pub spec fn are_chances(chances: Map<ItemId, Fraction>) -> Bool {
  every item: ItemId { is_chance(value_in(chances, item)) }
}

pub spec fn rolls_have_chances(rolls: Rolls) -> Bool {
  every _, roll in rolls { are_chances(roll.chances.value) }
}

// However often an item is listed, its chances never add up to more than a certainty.
pub proof fn no_chance_is_over_one(entries: [Entry], rolls: Rolls, at: Int, item: ItemId) {
  require 0 <= at < entries.size, rolls_have_chances(rolls)
  decreases (entries.size - at, 1, 0)
  claim is_chance(chance_at(entries, rolls, at, item))

  if entries[at].content is :group(group) {
    children_have_chances(entries, rolls, at, children_at(entries, at).size, item)
    children = children_for(entries, rolls, at, children_at(entries, at).size, item)
    all_give_a_chance(children)
    draws_give_a_chance(children, if group.rule is :draw(count) { count } else { 1 })
  }
}

// Whether the entry at `start`, with its contents, is a copy of these lines of a chest. Its own
// weight may differ.
pub spec fn is_copy_at(entries: [Entry], start: Int, chest: [Entry]) -> Bool {
  0 <= start < entries.size
    and end_of(entries, start) == start + chest.size
    and every at, line in chest {
      copied = entries[start + at]
      copied.content == line.content
        and copied.depth == entries[start].depth + line.depth
        and (at == 0 or copied.weight == line.weight)
    }
}

pub spec fn have_same_rolls(chest: [Entry], first: Rolls, second: Rolls) -> Bool {
  every line in chest {
    if line.content is :link(to) { first.get(to) == second.get(to) }
  }
}

// Each line of a copy gives an item with the chance that its original does. At the first line,
// that's the chance that a link to the chest has.
pub proof fn a_copy_has_the_same_chances(
  entries: [Entry],
  rolls: Rolls,
  start: Int,
  chest: [Entry],
  chest_rolls: Rolls,
  at: Int,
  item: ItemId,
) {
  require is_copy_at(entries, start, chest), have_same_rolls(chest, rolls, chest_rolls)
  require 0 <= at < chest.size
  decreases (chest.size - at, 1, 0)
  claim chance_at(entries, rolls, start + at, item) == chance_at(chest, chest_rolls, at, item)

  copied_children_are_shifted(entries, start, chest, at, at + 1)
  count = children_at(chest, at).size
  copied_children_are_alike(entries, rolls, start, chest, chest_rolls, at, count, item)
}
