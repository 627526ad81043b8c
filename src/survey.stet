// Tables together with their odds, which are never out of date.
import ./fraction { Fraction }
import ./meaning {
  are_chances, average_of, chance_at, is_reach, no_chance_is_over_one, rolls_have_chances,
}
import ./ratio { ratio }
import ./odds { Odds, Roll, Rolls, value_in }
import ./tables { Chest, EntryId, ItemId, Tables }

pub type Rated { pub readonly chest: Chest, pub readonly rolls: Rolls, pub readonly odds: Odds }
  claim @odds == Odds.of(@chest, @rolls)
  claim @odds.are_exact(@chest, @rolls)
  claim are_chances(@odds.chances.value)

fn Rated.roll(self) -> Roll { Roll { chances: @odds.chances, average: @odds.average } }

// `ranks` numbers the chests in the order that they were rated.
pub type Survey {
  pub readonly tables: Tables,
  pub readonly chests: List<Frozen<Rated>>,
  ranks: Map<EntryId, Size>,
}
  claim @chests.map(rated => rated.chest) == @tables.chests()
  // Each link has its chest, and rolls it as it is now.
  claim every rated in @chests {
    every entry in rated.chest.entries {
      if entry.content is :link(to) {
        has_chest(@chests, to) and every linked in @chests {
          if linked.chest.id == to { rated.rolls.get(to) == linked.roll() }
        }
      }
    }
  }

  // Links lead only to lower ranks, so no chest contains itself.
  claim every rated in @chests { links_downward(rated.chest, @ranks) }

spec fn has_chest(chests: [Frozen<Rated>], id: EntryId) -> Bool {
  opaque

  any rated in chests { rated.chest.id == id }
}

spec fn links_downward(chest: Chest, ranks: Map<EntryId, Size>) -> Bool {
  ranks.get(chest.id) is some(own) and every entry in chest.entries {
    if entry.content is :link(to) { ranks.get(to) is some(rank) and rank < own }
  }
}

spec fn links_to(chest: Chest, other: Chest) -> Bool {
  any entry in chest.entries { entry.content == :link(other.id) }
}

// However many links are followed from a chest, they never lead back to it.
pub proof fn no_chest_contains_itself(survey: Survey, route: [Size]) {
  require route.size >= 2, every at in route { at < survey.chests.size }
  require every step in 1..route.size {
    links_to(survey.chests[route[step - 1]].chest, survey.chests[route[step]].chest)
  }

  decreases route.size

  spec first = survey.chests[route[0]].chest.id
  spec last = survey.chests[route[route.size - 1]].chest.id
  claim survey.ranks[last] < survey.ranks[first], last != first

  if route.size > 2 { no_chest_contains_itself(survey, route[..route.size - 1]) }
}

spec fn has_rolls_of(rated: Rated, done: Map<EntryId, Frozen<Rated>>) -> Bool {
  every entry in rated.chest.entries {
    if entry.content is :link(to) {
      done.get(to) is some(linked) and rated.rolls.get(to) == linked.roll()
    }
  }
}

// Rates a chest, once all that it links to are done.
fn rate(chest: Chest, done: Map<EntryId, Frozen<Rated>>, known: [Frozen<Rated>]) -> Frozen<Rated> {
  claim if succeeds { result.chest == chest and has_rolls_of(result.value, done) }

  var rolls = Rolls()
  for at, entry in chest.entries {
    invariant rolls_have_chances(rolls)
    invariant every earlier in chest.entries[..at] {
      if earlier.content is :link(to) {
        done.get(to) is some(linked) and rolls.get(to) == linked.roll()
      }
    }

    if entry.content is :link(to) {
      linked = done.get(to) else panic("no link is without its chest")
      rolls[to] = linked.roll()
    }
  }

  if known.first_where(rated => rated.chest == chest and rated.rolls == rolls) is some(same) {
    return same
  }

  odds = Odds.of(chest, rolls)
  prove every item: ItemId { meaning.is_chance(value_in(odds.chances.value, item)) } by {
    no_chance_is_over_one(chest.entries, rolls, 0, item)
  }

  Frozen.of(Rated { chest, rolls, odds })
}

fn positions_by_id(chests: [Chest]) -> Map<EntryId, Size> {
  claim every at, chest in chests { result.get(chest.id) == at }
  claim every id, at in result { at < chests.size and chests[at].id == id }

  var positions = Map<EntryId, Size>()
  for at, chest in chests {
    if positions.has(chest.id) { panic("no two chests share an id") }
    positions[chest.id] = at
  }

  positions
}

// Works out each chest's odds at most once, however many links lead to it, and not at all if
// `known` has the same chest with the same rolls.
pub fn Survey.new(take tables: Tables, known: [Frozen<Rated>] = []) -> Survey {
  claim if succeeds { result.tables == tables }

  :sorted(order) = tables.link_order() else panic("no chest contains itself")
  chests = tables.chests()
  positions = positions_by_id(chests)
  var done = Map<EntryId, Frozen<Rated>>(), ranks = Map<EntryId, Size>()
  for rank, id in order {
    invariant every other, rated in done {
      positions.get(other) is some(at) and rated.chest == chests[at]
    }

    invariant every other, _ in done { ranks.get(other) is some(earlier) and earlier < rank }
    invariant every _, rated in done { has_rolls_of(rated.value, done) }
    invariant every _, rated in done { links_downward(rated.chest, ranks) }

    if done.has(id) { panic("each chest comes once") }
    next = rate(chests[positions[id]], done, known)
    prove next.chest.id == id
    ranks[id] = rank
    prove every other, rated in done { rated.chest.id == other }
    prove every _, rated in done { links_downward(rated.chest, ranks) }
    prove links_downward(next.chest, ranks)
    done[id] = next
  }

  var in_outline = List<Frozen<Rated>>()
  for at, chest in chests {
    invariant in_outline.size == at
    invariant every earlier, rated in in_outline {
      done.get(chests[earlier].id) is some(own) and identical(rated, own)
    }

    in_outline.push(done[chest.id])
  }

  prove every rated in in_outline {
    done.get(rated.chest.id) is some(own) and identical(rated, own)
  }

  prove every id, _ in done { has_chest(in_outline, id) } by {
    prove in_outline[positions[id]].chest.id == id
  }

  Survey { tables, chests: in_outline, ranks }
}

pub fn Survey.rated(self, chest: EntryId) -> read Frozen<Rated>? {
  claim if result is some(own) {
    own.chest.id == chest
  } else {
    every other in @chests { other.chest.id != chest }
  }

  @chests.first_where(rated => rated.chest.id == chest)
}

// A chest that doesn't exist gives nothing.
pub fn Survey.chance(self, chest: EntryId, item: ItemId) -> Fraction {
  claim result.value()
    == if @rated(chest) is some(own) {
      chance_at(own.chest.entries, own.rolls, 0, item)
    } else {
      ratio(0, 1)
    }

  if @rated(chest) is some(rated) { rated.odds.chance_of(item) } else { Fraction(0) }
}

pub fn Survey.average(self, chest: EntryId) -> Fraction {
  claim if @rated(chest) is some(own) {
    is_reach(own.chest.entries, own.odds.reach)
      and result.value() == average_of(own.chest, own.rolls, own.odds.reach, own.chest.entries.size)
  }

  if @rated(chest) is some(rated) { rated.odds.average } else { Fraction(0) }
}

// Returns the items that the chest lists, and then those that only its links give.
pub fn Survey.items_in(self, chest: EntryId) -> List<ItemId> {
  rated = @rated(chest) else return []
  listed = rated.chest.values
  listed.keys() + rated.odds.chances.keys().filter(item => not listed.has(item))
}

// Returns the chance that a chest gives the entry at this position in the outline.
pub fn Survey.reach(self, at: Size) -> Fraction {
  claim @rated(@tables.chest_of(at)) is some(own)
    and is_reach(own.chest.entries, own.odds.reach)
    and own.odds.reach.get(at - @tables.chest_start(at)) == result

  start = @tables.chest_start(at)
  rated = @rated(@tables.entries[start].id) else panic("every chest is rated")
  rated.odds.reach[at - start]
}
