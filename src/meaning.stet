// What the odds are, by definition. Nothing here runs: draw.stet and odds.stet are proved to give
// these answers.
import ./ratio { Ratio, ratio }
import ./tables { Rule, Weight }

// One of a group's children, and the chance that it gives some item if it's chosen.
pub spec data Child { weight: Int, chance: Ratio }

// The chance that at least one of two independent rolls gives the item. So if both do, it counts
// once.
pub spec fn either(first: Ratio, second: Ratio) -> Ratio {
  first.complement().times(second.complement()).complement()
}

pub spec fn total_weight(children: [Child]) -> Int { children.sum(child => child.weight) }

// The chance of the item in so many draws by weight, without repeats.
pub spec fn chance_in_draws(children: [Child], count: Int) -> Ratio {
  chance_by_first(children, count, children.size)
}

// The chance that one of the first `among` children is drawn first, and that either it gives the
// item, or the remaining draws from the other children do.
pub spec fn chance_by_first(children: [Child], count: Int, among: Int) -> Ratio {
  require 0 <= among <= children.size
  decreases (children.size, among)

  if count <= 0 or among == 0 { return ratio(0, 1) }
  first = children[among - 1]
  later = chance_by_first(children.without(among - 1), count - 1, children.size - 1)
  chance_by_first(children, count, among - 1)
    .plus(ratio(first.weight, total_weight(children)).times(either(first.chance, later)))
}

// The chance of the item if every child is rolled.
pub spec fn chance_in_all(children: [Child]) -> Ratio {
  last = children.last() else return ratio(0, 1)
  either(chance_in_all(children[..children.size - 1]), last.chance)
}

// A group that has no more children than it draws gives them all.
pub spec fn chance_in_group(rule: Rule, children: [Child]) -> Ratio {
  match rule {
    :one if 1 < children.size => chance_in_draws(children, 1)
    :draw(count) if count < children.size => chance_in_draws(children, count)
    else => chance_in_all(children)
  }
}

// Children with these weights, of which only one can give the item.
pub spec fn only_in(weights: [Weight], child: Int, chance: Ratio) -> [Child] {
  range_list(0, weights.size).map(at => Child {
    weight: weights[at],
    chance: if at == child { chance } else { ratio(0, 1) },
  })
}
