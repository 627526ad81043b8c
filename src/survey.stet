// Tables together with their odds, which are never out of date.
import ./fraction { Fraction }
import ./meaning { average_of, chance_at, is_reach }
import ./ratio { ratio }
import ./odds { Odds, Roll, Rolls }
import ./tables { Chest, EntryId, ItemId, Tables }

pub type Rated { pub readonly chest: Chest, pub readonly rolls: Rolls, pub readonly odds: Odds }
  claim @odds == Odds.of(@chest, @rolls)
  claim @odds.are_exact(@chest, @rolls)

fn Rated.roll(self) -> Roll { Roll { chances: @odds.chances, average: @odds.average } }

pub type Survey { pub readonly tables: Tables, pub readonly chests: List<Frozen<Rated>> }
  claim @chests.map(rated => rated.chest) == @tables.chests()

// Rates a chest, once all that it links to are done.
fn rate(chest: Chest, done: Map<EntryId, Frozen<Rated>>, known: [Frozen<Rated>]) -> Frozen<Rated> {
  var rolls = Rolls()
  for entry in chest.entries {
    if entry.content is :link(linked) { rolls[linked] = done[linked].roll() }
  }

  if known.first_where(rated => rated.chest == chest and rated.rolls == rolls) is some(same) {
    return same
  }

  Frozen.of(Rated { chest, rolls, odds: Odds.of(chest, rolls) })
}

// Works out each chest's odds at most once, however many links lead to it, and not at all if
// `known` has the same chest with the same rolls.
pub fn Survey.new(take tables: Tables, known: [Frozen<Rated>] = []) -> Survey {
  claim if succeeds { result.tables == tables }

  :sorted(order) = tables.link_order() else panic("no chest contains itself")
  chests = Map.of(tables.chests(), chest => (chest.id, chest))
  var done = Map<EntryId, Frozen<Rated>>()
  for id in order { done[id] = rate(chests[id], done, known) }
  Survey { tables, chests: chests.map((id, _) => done[id]) }
}

pub fn Survey.rated(self, chest: EntryId) -> read Frozen<Rated>? {
  claim if result is some(own) {
    own.chest.id == chest
  } else {
    every other in @chests { other.chest.id != chest }
  }

  @chests.first_where(rated => rated.chest.id == chest)
}

// A chest that doesn't exist gives nothing.
pub fn Survey.chance(self, chest: EntryId, item: ItemId) -> Fraction {
  claim result.value()
    == if @rated(chest) is some(own) {
      chance_at(own.chest.entries, own.rolls, 0, item)
    } else {
      ratio(0, 1)
    }

  if @rated(chest) is some(rated) { rated.odds.chance_of(item) } else { Fraction(0) }
}

pub fn Survey.average(self, chest: EntryId) -> Fraction {
  claim if @rated(chest) is some(own) {
    is_reach(own.chest.entries, own.odds.reach)
      and result.value() == average_of(own.chest, own.rolls, own.odds.reach, own.chest.entries.size)
  }

  if @rated(chest) is some(rated) { rated.odds.average } else { Fraction(0) }
}

// Returns the items that the chest lists, and then those that only its links give.
pub fn Survey.items_in(self, chest: EntryId) -> List<ItemId> {
  rated = @rated(chest) else return []
  listed = rated.chest.values
  listed.keys() + rated.odds.chances.keys().filter(item => not listed.has(item))
}

// Returns the chance that a chest gives the entry at this position in the outline.
pub fn Survey.reach(self, at: Size) -> Fraction {
  claim @rated(@tables.chest_of(at)) is some(own)
    and is_reach(own.chest.entries, own.odds.reach)
    and own.odds.reach.get(at - @tables.chest_start(at)) == result

  start = @tables.chest_start(at)
  rated = @rated(@tables.entries[start].id) else panic("every chest is rated")
  rated.odds.reach[at - start]
}
