// Tables together with their odds, which are never out of date.
import ./fraction { Fraction }
import ./meaning { average_of, chance_at, is_reach }
import ./ratio { ratio }
import ./odds { Odds }
import ./tables { Chest, EntryId, ItemId, Tables }

pub type Rated { pub readonly chest: Chest, pub readonly odds: Odds }
  claim @odds == Odds.of(@chest)
  claim @odds.are_exact(@chest)

pub type Survey { pub readonly tables: Tables, pub readonly chests: List<Frozen<Rated>> }
  claim @chests.map(rated => rated.chest) == @tables.chests()

// Works out the odds again only for chests that differ from those in `known`.
pub fn Survey.new(take tables: Tables, known: [Frozen<Rated>] = []) -> Survey {
  claim if succeeds { result.tables == tables }

  var chests = List<Frozen<Rated>>()
  for chest in tables.chests() {
    if known.first_where(rated => rated.chest == chest) is some(same) {
      chests.push(same)
    } else {
      chests.push(Frozen.of(Rated { chest, odds: Odds.of(chest) }))
    }
  }

  Survey { tables, chests }
}

pub fn Survey.rated(self, chest: EntryId) -> read Frozen<Rated>? {
  claim if result is some(own) {
    own.chest.id == chest
  } else {
    every other in @chests { other.chest.id != chest }
  }

  @chests.first_where(rated => rated.chest.id == chest)
}

// A chest that doesn't exist gives nothing.
pub fn Survey.chance(self, chest: EntryId, item: ItemId) -> Fraction {
  claim result.value()
    == if @rated(chest) is some(own) { chance_at(own.chest.entries, 0, item) } else { ratio(0, 1) }

  if @rated(chest) is some(rated) { rated.odds.chance_of(item) } else { Fraction(0) }
}

pub fn Survey.average(self, chest: EntryId) -> Fraction {
  claim if @rated(chest) is some(own) {
    is_reach(own.chest.entries, own.odds.reach)
      and result.value() == average_of(own.chest, own.odds.reach, own.chest.entries.size)
  }

  if @rated(chest) is some(rated) { rated.odds.average } else { Fraction(0) }
}

pub fn Survey.items_in(self, chest: EntryId) -> List<ItemId> {
  if @rated(chest) is some(rated) { rated.chest.values.keys() } else { [] }
}

// Returns the chance that a chest gives the entry at this position in the outline.
pub fn Survey.reach(self, at: Size) -> Fraction {
  claim @rated(@tables.chest_of(at)) is some(own)
    and is_reach(own.chest.entries, own.odds.reach)
    and own.odds.reach.get(at - @tables.chest_start(at)) == result

  start = @tables.chest_start(at)
  rated = @rated(@tables.entries[start].id) else panic("every chest is rated")
  rated.odds.reach[at - start]
}
