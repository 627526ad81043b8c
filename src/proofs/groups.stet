// Why a group's chance needs only the children that hold the item.
part of odds

proof fn either_with_zero(chance: Ratio) {
  claim either(chance, ratio(0, 1)) == chance and either(ratio(0, 1), chance) == chance

  zero_and_one(chance)
  zero_and_one(chance.complement())
}

// Whether these are the holders among the first children.
spec fn are_holders_of(holders: [Holder], children: [Child], among: Int) -> Bool {
  among <= children.size
    and are_in_order(holders)
    and (every holder in holders {
      holder.child < among and children[holder.child].chance == holder.chance.value()
    })
    and every child in 0..among {
      children[child].chance == ratio(0, 1) or any holder in holders { holder.child == child }
    }
}

spec fn chance_of_none(holders: [Holder]) -> Ratio {
  last = holders.last() else return ratio(1, 1)
  chance_of_none(holders[..holders.size - 1]).times(last.chance.value().complement())
}

proof fn holders_in_all(holders: [Holder], children: [Child]) {
  require are_holders_of(holders, children, children.size)
  decreases children.size
  claim chance_in_all(children) == chance_of_none(holders).complement()

  if children.is_empty() { return }
  rest = children[..children.size - 1]
  if holders.last() is some(last) and last.child == rest.size {
    holders_in_all(holders[..holders.size - 1], rest)
    zero_and_one(chance_of_none(holders[..holders.size - 1]))
  } else {
    holders_in_all(holders, rest)
    either_with_zero(chance_in_all(rest))
  }
}

// With one draw, there are no later ones.
proof fn one_more_to_pick(children: [Child], among: Int) {
  require 0 < among <= children.size

  spec child = children[among - 1]
  spec earlier = chance_by_first(children, 1, among - 1)
  spec share = ratio(child.weight, total_weight(children))
  claim chance_by_first(children, 1, among) == earlier.plus(share.times(child.chance))
  claim if child.chance == ratio(0, 1) { chance_by_first(children, 1, among) == earlier }

  either_with_zero(child.chance)
  zero_and_one(share)
  zero_and_one(earlier)
}

proof fn holders_in_one(holders: [Holder], terms: [Fraction], children: [Child], among: Int) {
  require among >= 0, are_holders_of(holders, children, among), terms.size == holders.size
  require every at, holder in holders {
    terms[at].value()
      == ratio(children[holder.child].weight, total_weight(children)).times(holder.chance.value())
  }

  decreases among
  claim chance_by_first(children, 1, among) == total_value(terms)

  if among == 0 { return }
  one_more_to_pick(children, among)
  if holders.last() is some(last) and last.child == among - 1 {
    holders_in_one(holders[..holders.size - 1], terms[..terms.size - 1], children, among - 1)
  } else {
    holders_in_one(holders, terms, children, among - 1)
  }
}

proof fn one_holder_in_all(children: [Child], child: Int) {
  require child >= 0,
    every at in 0..children.size { at == child or children[at].chance == ratio(0, 1) }
  decreases children.size
  claim chance_in_all(children)
    == if child < children.size { children[child].chance } else { ratio(0, 1) }

  if children.is_empty() { return }
  rest = children[..children.size - 1]
  one_holder_in_all(rest, child)
  either_with_zero(chance_in_all(rest))
  either_with_zero(children[rest.size].chance)
}

proof fn one_holder_in_one(children: [Child], child: Int, among: Int) {
  require child >= 0, 0 <= among <= children.size
  require every at in 0..children.size { at == child or children[at].chance == ratio(0, 1) }
  decreases among
  claim chance_by_first(children, 1, among)
    == if child < among {
      ratio(children[child].weight, total_weight(children)).times(children[child].chance)
    } else {
      ratio(0, 1)
    }

  if among == 0 { return }
  one_holder_in_one(children, child, among - 1)
  one_more_to_pick(children, among)
  zero_and_one(
    ratio(children[among - 1].weight, total_weight(children)).times(children[among - 1].chance)
  )
}

proof fn weights_add_up(children: [Child], weights: [Weight]) {
  require children.size == weights.size,
    every at, weight in weights { children[at].weight == weight }
  decreases weights.size
  claim total_weight(children) == weights.sum(weight => Int(weight))

  if not weights.is_empty() { weights_add_up(children[1..], weights[1..]) }
}

proof fn one_holder(chooser: Chooser, child: Int, chance: Ratio) {
  require chooser.has_its_total(), 0 <= child < chooser.weights().size
  claim chooser.chance(only_in(chooser.weights(), child, chance))
    == chooser.share(child).times(chance)
  claim if chooser is :all(_) { chooser.share(child) == ratio(1, 1) }
  claim if chooser is :one(weights, total) { chooser.share(child) == ratio(weights[child], total) }

  holding = only_in(chooser.weights(), child, chance)
  certain = only_in(chooser.weights(), child, ratio(1, 1))
  if chooser is :all(_) {
    one_holder_in_all(holding, child)
    one_holder_in_all(certain, child)
    zero_and_one(chance)
  }

  if chooser is :one(weights, total) {
    one_holder_in_one(holding, child, weights.size)
    one_holder_in_one(certain, child, weights.size)
    weights_add_up(holding, weights)
    weights_add_up(certain, weights)
    zero_and_one(ratio(weights[child], total))
  }

  if chooser is :several(drawn) {
    one_holder_in_draws(drawn.weights, child, chance, drawn.count())
  }
}

proof fn no_holder(chooser: Chooser, children: [Child]) {
  require chooser.has_its_total(), children == only_in(chooser.weights(), 0, ratio(0, 1))
  claim chooser.chance(children) == ratio(0, 1)

  if children.is_empty() { return }
  one_holder(chooser, 0, ratio(0, 1))
  zero_and_one(chooser.share(0))
}

spec fn listed(holders: Map<ItemId, List<Holder>>, item: ItemId) -> [Holder] {
  if holders.get(item) is some(list) { list } else { [] }
}

// Those of the first branches that can give the item.
spec fn holders_among(branches: [Branch], among: Size, item: ItemId) -> [Holder] {
  require among <= branches.size
  decreases among

  if among == 0 { return [] }
  earlier = holders_among(branches, among - 1, item)
  chance = branches[among - 1].chances.get(item) else return earlier
  earlier + [Holder { child: among - 1, chance }]
}

spec fn as_children(weights: [Weight], branches: [Branch], item: ItemId) -> [Child] {
  require weights.size == branches.size

  range_list(0, weights.size)
    .map(at => Child { weight: weights[at], chance: value_in(branches[at].chances, item) })
}

proof fn holders_are_all_found(branches: [Branch], among: Size, item: ItemId) {
  require among <= branches.size
  decreases among

  spec holders = holders_among(branches, among, item)
  claim are_in_order(holders)
  claim every holder in holders {
    holder.child < among and branches[holder.child].chances.get(item) == holder.chance
  }

  claim every child in 0..among {
    not branches[child].chances.has(item) or any holder in holders { holder.child == child }
  }

  if among > 0 { holders_are_all_found(branches, among - 1, item) }
}

proof fn holders_stand_for_branches(weights: [Weight], branches: [Branch], item: ItemId) {
  require weights.size == branches.size <= Size.largest()

  spec holders = holders_among(branches, branches.size, item)
  claim are_in_order(holders), every holder in holders { holder.child < branches.size }
  claim children_of(weights, holders) == as_children(weights, branches, item)

  holders_are_all_found(branches, branches.size, item)
}
