// Why no definition in meaning.stet gives a chance below 0 or above 1.
part of meaning

// Whether the number is from 0 to top / bottom.
spec fn is_within(number: Ratio, top: Int, bottom: Int) -> Bool {
  0 <= number.top and number.top * bottom <= top * number.bottom
}

proof fn ratio_is_within(a: Int, b: Int, top: Int, bottom: Int) {
  require a >= 0, b > 0, bottom > 0, a * bottom <= top * b
  claim is_within(ratio(a, b), top, bottom)
}

proof fn either_is_a_chance(first: Ratio, second: Ratio) {
  require is_chance(first), is_chance(second)
  claim is_chance(either(first, second))

  (a, b, c, d) = (first.top, first.bottom, second.top, second.bottom)
  ratio_complement(a, b)
  ratios_multiply(b - a, b, d - c, d)
  ratio_is_within(b * d - (b - a) * (d - c), b * d, 1, 1)
}

proof fn term_stays_within(sum: Ratio, earlier: Int, weight: Int, total: Int, chance: Ratio) {
  require total > 0, weight > 0, is_within(sum, earlier, total), is_chance(chance)
  claim is_within(sum.plus(ratio(weight, total).times(chance)), earlier + weight, total)

  (a, b, c, d) = (sum.top, sum.bottom, weight * chance.top, total * chance.bottom)
  ratio_of_terms(sum)
  ratios_multiply(weight, total, chance.top, chance.bottom)
  ratios_add(a, b, c, d)
  ratio_is_within(a * d + c * b, b * d, earlier + weight, total)
}

spec fn have_chances(children: [Child]) -> Bool {
  every child in children { child.weight > 0 and is_chance(child.chance) }
}

proof fn draws_stay_within(children: [Child], count: Int, among: Int) {
  require have_chances(children), 0 <= among <= children.size, total_weight(children) > 0
  decreases (children.size, among)
  claim is_within(
    chance_by_first(children, count, among),
    total_weight(children[..among]),
    total_weight(children),
  )

  if count <= 0 or among == 0 { return }
  (first, others) = (children[among - 1], children.without(among - 1))
  draws_stay_within(children, count, among - 1)
  draws_give_a_chance(others, count - 1)
  either_is_a_chance(first.chance, chance_in_draws(others, count - 1))
  term_stays_within(
    chance_by_first(children, count, among - 1),
    total_weight(children[..among - 1]),
    first.weight,
    total_weight(children),
    either(first.chance, chance_in_draws(others, count - 1)),
  )
}

proof fn draws_give_a_chance(children: [Child], count: Int) {
  require have_chances(children)
  decreases (children.size, children.size + 1)
  claim is_chance(chance_in_draws(children, count))

  if not children.is_empty() { draws_stay_within(children, count, children.size) }
}

proof fn all_give_a_chance(children: [Child]) {
  require have_chances(children)
  decreases children.size
  claim is_chance(chance_in_all(children))

  if children.is_empty() { return }
  rest = children[..children.size - 1]
  all_give_a_chance(rest)
  either_is_a_chance(chance_in_all(rest), children[rest.size].chance)
}

proof fn children_have_chances(
  entries: [Entry],
  rolls: Rolls,
  group: Int,
  count: Int,
  item: ItemId,
) {
  require 0 <= group < entries.size, 0 <= count <= children_at(entries, group).size
  require rolls_have_chances(rolls)
  decreases (entries.size - group, 0, count)
  claim have_chances(children_for(entries, rolls, group, count, item))

  if count == 0 { return }
  children_have_chances(entries, rolls, group, count - 1, item)
  no_chance_is_over_one(entries, rolls, children_at(entries, group)[count - 1], item)
}
