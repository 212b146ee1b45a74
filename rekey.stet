// A map that moves from one key scheme to another while it's in use. It answers to both kinds of
// key, and sets aside the entries that collide under the new one.
//
// This file has the type, what always holds of it, `new`, and the terms that the claims share. The
// other calls are in parts/, each with the types that it returns or fails with. They work on three
// private fields: `scheme` says which new key an entry should have, `entries` stores it there, and
// `walk` keeps what an open walk would otherwise miss.
//
// Add any new call to `Call` in proved.stet and to `Method` in rekey.tests. Nothing checks that you
// have, and the proofs and the test that go through every call would leave it out.

pub module

part parts/converting
part parts/lookups
part parts/writes
part parts/rulings
part parts/walks
part parts/endings
part proofs/rekey

import ./entries { Entries }
import ./scheme { Scheme }
import ./walk { Walk }

pub type ChangingMap<Old: Key + Copy + Owned, New: Key + Copy + Owned, V: Owned> {
  scheme: Scheme<Old, New, V>,
  entries: Entries<Old, New, V>,
  walk: Walk<Old, New, V>,
  pub readonly stage: Stage = :changing,
}
  // No entry is left under a stale key.
  claim every old_key: Old {
    if @stage is :changing and @entries.new_key_of(old_key) is some(new_key) {
      @entries.get(old_key) is some(value) and new_key == @scheme.key_for(old_key, value)
    }
  }

  // An assigned key doesn't outlive its entry.
  claim every old_key, _ in @scheme.assigned { @entries.get(old_key) is not none }

  // Until the change is abandoned, an entry that has an assigned key is converted.
  claim every old_key, _ in @scheme.assigned {
    if @stage is :changing { not @entries.unconverted.has(old_key) }
  }

  // The function still gives what it did when each key was assigned.
  claim every old_key: Old {
    if @stage is :changing and @scheme.assigned.get(old_key) is some(assignment) {
      @own_key_of(old_key) == assignment.own_key
    }
  }

  claim every pub method except [finish, abandon] { @stage == old @stage }

  // No call but a batch converts more than one entry, and only abandoning moves one back.
  claim every pub method except [convert, abandon] {
    @entries.unconverted.size >= old @entries.unconverted.size - 1
  }

  claim every pub method {
    if @stage is :changing {
      every old_key, _ in @entries.unconverted { (old @entries.unconverted).has(old_key) }
    }
  }

  // Once the change is abandoned, no call adds to the entries that have yet to move back.
  claim every pub method {
    if old @stage is :abandoning {
      @entries.size() - @entries.unconverted.size
        <= (old @entries).size() - old @entries.unconverted.size
    }
  }

  // The caller's function is kept, and stays the same, until the change ends.
  claim @stage is :ended or @scheme.new_key_for is not none
  claim every pub method {
    @stage is :ended or identical(@scheme.new_key_for, old @scheme.new_key_for)
  }

  // Only a ruling, or reinstating one, overrides the caller's function. `rename` carries an
  // assigned key from one old key to the other, so it has claims of its own for that.
  claim every pub method except [assign_key, reinstate, rename] {
    every old_key, assignment in @scheme.assigned {
      (old @scheme.assigned).get(old_key) == assignment
    }
  }

  // A ruling stands for as long as its entry does and the function gives the same key for it,
  // unless a later one replaces it.
  claim every pub method except [assign_key, reinstate] {
    every old_key, assignment in old @scheme.assigned {
      @entries.get(old_key) is none
        or (@stage is :changing and @own_key_of(old_key) != (old self).own_key_of(old_key))
        or @scheme.assigned.get(old_key) == assignment
    }
  }

  // An assigned key doesn't outlast its reason, whichever call does the writing. `rename` has a
  // claim of its own for that too.
  claim every pub method except [rename] {
    if @stage is :changing { @follows_the_function(old self) }
  }

  // A walk has a value for each record that it has yet to give.
  claim @walk.is_open or @entries.roll.size() == 0
  claim every old_key: Old {
    if @entries.is_on_roll(old_key) { @owed_value(old_key) is not none }
  }

  // Whatever is done between pages, a walk has the same records left to give.
  claim every pub method except [begin_walk, next_page, stop_walk, stop_any_walk] {
    @stage is :ended or @has_same_walk(old self)
  }

  // Only beginning a walk changes which one is the latest.
  claim every pub method except [begin_walk] { @walk.serial == old @walk.serial }

// A change has ended once it has handed its entries over as a plain Map. Using it after that is a
// bug, and panics, since a read would miss entries that exist and a write would be lost.
pub type Stage = changing | abandoning | ended

// Begins the change, without converting or copying any entry. `new_key_for` gives an entry's new
// key from its old key and its value.
pub fn ChangingMap.new(
  take map: Map<Old, V>,
  take new_key_for: fn(Old, V) -> New,
) -> ChangingMap<Old, New, V> {
  claim result.stage is :changing and result.size() == (old map).size
  claim identical(result.scheme.new_key_for, some(old new_key_for))
    and result.scheme.assigned.is_empty()
  claim not result.is_walking()
  claim every old_key: Old {
    identical(result.peek(old_key), (old map).get(old_key))
      and result.is_unconverted(old_key) == (old map).has(old_key)
  }

  ChangingMap { scheme: Scheme { new_key_for }, entries: Entries.new(map), walk: Walk.new() }
}

// The claims here and in parts/ use these terms, which are never compiled. Keep each apart from the
// code that it checks, however alike they look, or one slip would change both.

pub spec fn ChangingMap.is_unconverted(self, old_key: Old) -> Bool {
  @entries.get(old_key) is not none and @entries.new_key_of(old_key) is none
}

// What the caller's function gives for an entry's current value, whatever has been ruled.
pub spec fn ChangingMap.own_key_of(self, old_key: Old) -> New? {
  new_key_for = try @scheme.new_key_for
  new_key_for(old_key, try @entries.get(old_key))
}

// The entry is under this new key, alone or in a collision.
pub spec fn ChangingMap.has_landed_on(self, old_key: Old, new_key: New) -> Bool {
  @stage is :changing and @entries.new_key_of(old_key) == new_key
}

// The entry has landed on this key, and no other has.
pub spec fn ChangingMap.holds(self, old_key: Old, new_key: New) -> Bool {
  @has_landed_on(old_key, new_key)
    and every other: Old { other == old_key or not @has_landed_on(other, new_key) }
}

// Two or more entries have landed on this key.
pub spec fn ChangingMap.is_contested(self, new_key: New) -> Bool {
  any one: Old {
    any other: Old {
      one != other and @has_landed_on(one, new_key) and @has_landed_on(other, new_key)
    }
  }
}

// The same old keys have the same values, and call for the same new keys.
pub spec fn ChangingMap.has_same_entries(self, before: ChangingMap<Old, New, V>) -> Bool {
  @entries.size() == before.entries.size()
    and identical(@scheme, before.scheme)
    and every old_key: Old {
      identical(@entries.get(old_key), before.entries.get(old_key))
    }
}

// Each entry for which the function now gives a different key has moved to that key, and no ruling
// is left to take it away again.
pub spec fn ChangingMap.follows_the_function(self, before: ChangingMap<Old, New, V>) -> Bool {
  every old_key: Old {
    if @own_key_of(old_key) is some(own_key) and before.own_key_of(old_key) != own_key {
      @has_landed_on(old_key, own_key) and not @scheme.assigned.has(old_key)
    }
  }
}

pub spec fn ChangingMap.assigned_key_of(self, old_key: Old) -> New? {
  if @stage is :changing { @scheme.assigned.get(old_key)?.new_key } else { none }
}

pub spec fn ChangingMap.is_walking(self) -> Bool { @walk.is_open }

pub spec fn ChangingMap.records_left(self) -> Int { @entries.roll.size() }

// The value in the record that the walk has yet to give for this key, if it has one.
pub spec fn ChangingMap.owed_value(self, old_key: Old) -> V? {
  if @entries.is_on_roll(old_key) {
    @walk.saved_value(old_key) else @entries.get(old_key)
  } else {
    none
  }
}

// The assigned key in that record.
pub spec fn ChangingMap.owed_key(self, old_key: Old) -> New? {
  if not @entries.is_on_roll(old_key) { return none }
  @walk.shown_key(old_key, @scheme.assigned.get(old_key)?.new_key)
}

pub spec fn ChangingMap.owes_the_same(
  self,
  before: ChangingMap<Old, New, V>,
  old_key: Old,
) -> Bool {
  identical(@owed_value(old_key), before.owed_value(old_key))
    and @owed_key(old_key) == before.owed_key(old_key)
}

pub spec fn ChangingMap.has_same_walk(self, before: ChangingMap<Old, New, V>) -> Bool {
  @is_walking() == before.is_walking()
    and @records_left() == before.records_left()
    and every old_key: Old { @owes_the_same(before, old_key) }
}
