// Tables, their odds, and the chances that the designer has locked. Every edit goes through
// `Design.revised`, which is where locks are enforced.
import ./fraction { Fraction }
import ./survey { Survey }
import ./tables { EntryId, ItemId }

// An item's chance of appearing in a chest, which has to stay as it is.
pub data Lock { chest: EntryId, item: ItemId, chance: Fraction }

pub type Design { pub readonly survey: Frozen<Survey>, pub readonly locks: List<Lock> }
  // Every locked chance is the chance that the tables give.
  claim every lock in @locks { @survey.chance(lock.chest, lock.item) == lock.chance }
  // No item is locked twice in one chest.
  claim @locks.all_distinct(lock => lock)

// A lock that an edit would break, and the chance that the edit would give.
pub data Breach { lock: Lock, after: Fraction }
pub data Refusal { breaches: List<Breach> }

pub fn breaches(locks: [Lock], proposed: Survey) -> List<Breach> {
  claim every lock in locks {
    after = proposed.chance(lock.chest, lock.item)
    after == lock.chance or result.has(Breach { lock, after })
  }

  claim every breach in result {
    locks.has(breach.lock)
      and breach.after == proposed.chance(breach.lock.chest, breach.lock.item)
      and breach.after != breach.lock.chance
  }

  locks
    .map(lock => Breach { lock, after: proposed.chance(lock.chest, lock.item) })
    .filter(breach => breach.after != breach.lock.chance)
}

pub fn Design.new(take unlocked: Frozen<Survey>) -> Design {
  Design { survey: unlocked, locks: [] }
}

// Returns this design with other tables, unless they alter a locked chance.
pub fn Design.revised(self, take proposed: Frozen<Survey>) -> Design {
  claim fails == @locks.any(
    lock => proposed.chance(lock.chest, lock.item) != @survey.chance(lock.chest, lock.item)
  )
  claim if fails Refusal { breaches: shown } { shown == breaches(@locks, proposed.value) }
  claim if succeeds { result.locks == @locks and result.survey == proposed }

  broken = breaches(@locks, proposed.value)
  if not broken.is_empty() { fail Refusal { breaches: broken } }
  Design { survey: proposed, locks: @locks }
}

pub fn Design.is_locked(self, chest: EntryId, item: ItemId) -> Bool {
  @locks.any(lock => lock.chest == chest and lock.item == item)
}

// Locks the item's chance in this chest as it is now, or unlocks it.
pub fn Design.with_lock_toggled(self, chest: EntryId, item: ItemId) -> Design {
  claim result.survey == @survey and result.is_locked(chest, item) != @is_locked(chest, item)
  claim every lock in @locks {
    (lock.chest == chest and lock.item == item) or result.locks.has(lock)
  }

  locks = if @is_locked(chest, item) {
    @locks.filter(lock => lock.chest != chest or lock.item != item)
  } else {
    copy @locks + [Lock { chest, item, chance: @survey.chance(chest, item) }]
  }

  Design { survey: @survey, locks }
}

// Compares what would be saved, whatever order the locks were made in.
pub fn Design.is_same_as(self, other: Design) -> Bool {
  claim result
    == (@survey.tables == other.survey.tables
      and (every lock in @locks { other.locks.has(lock) })
      and every lock in other.locks { @locks.has(lock) })

  proof if every lock in @locks { other.locks.has(lock) } {
    pigeonhole(@locks, lock => lock, other.locks)
  }

  proof if every lock in other.locks { @locks.has(lock) } {
    pigeonhole(other.locks, lock => lock, @locks)
  }

  @survey.tables == other.survey.tables
    and @locks.size == other.locks.size
    and @locks.all(lock => other.locks.has(lock))
}

// Returns text such as "Flame sword in Goblin chest".
pub fn Design.describe(self, lock: Lock) -> Text {
  "{@survey.tables.item(lock.item).name} in {@survey.tables.chest_name(lock.chest)}"
}
