// Tables together with their odds, which are never out of date.
import ./fraction { Fraction }
import ./odds { Odds }
import ./tables { Chest, EntryId, ItemId, Tables }

pub type Rated { pub readonly chest: Chest, pub readonly odds: Odds }
  claim @odds == Odds.of(@chest)

pub type Survey { pub readonly tables: Tables, pub readonly chests: List<Frozen<Rated>> }
  claim @chests.map(rated => rated.chest) == @tables.chests()

// Works out the odds again only for chests that differ from those in `known`.
pub fn Survey.new(take tables: Tables, known: [Frozen<Rated>] = []) -> Survey {
  claim if succeeds { result.tables == tables }

  var chests = List<Frozen<Rated>>()
  for chest in tables.chests() {
    if known.first_where(rated => rated.chest == chest) is some(same) {
      chests.push(same)
    } else {
      chests.push(Frozen.of(Rated { chest, odds: Odds.of(chest) }))
    }
  }

  Survey { tables, chests }
}

pub fn Survey.rated(self, chest: EntryId) -> read Frozen<Rated>? {
  @chests.first_where(rated => rated.chest.id == chest)
}

// A chest that doesn't exist gives nothing.
pub fn Survey.chance(self, chest: EntryId, item: ItemId) -> Fraction {
  if @rated(chest) is some(rated) { rated.odds.chance_of(item) } else { Fraction(0) }
}

pub fn Survey.average(self, chest: EntryId) -> Fraction {
  if @rated(chest) is some(rated) { rated.odds.average } else { Fraction(0) }
}

pub fn Survey.items_in(self, chest: EntryId) -> List<ItemId> {
  if @rated(chest) is some(rated) { rated.chest.values.keys() } else { [] }
}

// Returns the chance that a chest gives the entry at this position in the outline.
pub fn Survey.reach(self, at: Size) -> Fraction {
  start = @tables.chest_start(at)
  rated = @rated(@tables.entries[start].id) else panic("every chest is rated")
  rated.odds.reach[at - start]
}
