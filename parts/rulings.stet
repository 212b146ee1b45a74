// Lists the collisions, takes rulings on them, and puts assigned keys back after a restart.

part of rekey

// Two or more entries that have landed on one new key. `size` counts them all, even if a limit left
// some out of `old_keys`.
pub data Collision<Old, New> { new_key: New, old_keys: List<Old>, size: Size }

// Returns `limit` of the collisions that wait for a ruling, or all of them if there are fewer. Each
// lists at most `max_entries` of its entries.
pub fn ChangingMap.collisions(
  self,
  limit: Size,
  max_entries: Size = Size.largest(),
) -> List<Collision<Old, New>> {
  require @stage is not :ended
  claim result.size == if @stage is :changing { min(limit, @progress().collisions) } else { 0 }

  // Each is a real collision, with its own entries and its full size, and none is listed twice.
  claim every found in result {
    @is_contested(found.new_key)
      and found.size == @collision_size(found.new_key)
      and @is_listing(found.old_keys, found.new_key, max_entries)
  }

  claim every i in 0..result.size {
    every j in 0..i { result[i].new_key != result[j].new_key }
  }

  // Only the limit keeps a collision off the list.
  claim every new_key: New {
    if @is_contested(new_key) and limit >= @progress().collisions {
      any found in result { found.new_key == new_key }
    }
  }

  if @stage is :abandoning { return [] }
  proof @groups_are_collisions()
  groups = @entries.set_aside.groups
  List.filled_by(min(limit, groups.size), at => {
    group = groups.value_at(at)
    Collision {
      new_key: groups.key_at(at),
      old_keys: first_keys(group, max_entries),
      size: group.size,
    }
  })
}

// Returns the old keys of the entries that collide on this key, or `max_entries` of them if there
// are more. It's empty if there's no collision.
pub fn ChangingMap.colliding_on(
  self,
  new_key: New,
  max_entries: Size = Size.largest(),
) -> List<Old> {
  require @stage is not :ended
  claim if @is_contested(new_key) {
    @is_listing(result, new_key, max_entries)
  } else {
    result.is_empty()
  }

  if @stage is :abandoning { return [] }
  proof @storage_matches(new_key)
  group = @entries.set_aside.group(new_key) else return []
  first_keys(group, max_entries)
}

// Counts the entries that collide on this key, without listing them. It's 0 if there's no
// collision.
pub fn ChangingMap.collision_size(self, new_key: New) -> Size {
  require @stage is not :ended
  claim (result > 0) == @is_contested(new_key)

  if @stage is :abandoning { return 0 }
  proof @storage_matches(new_key)
  group = @entries.set_aside.group(new_key) else return 0
  group.size
}

// Why a ruling was refused.
pub type BadRuling = not_in_collision | key_taken | wrong_names

BadRuling is Shown {
  fn text(self) -> Text {
    match self {
      :not_in_collision => "that entry isn't waiting for a ruling"
      :key_taken => "another entry already has that key"
      :wrong_names => "those aren't the entries that are in the collision now"
    }
  }
}

// Rules that an entry keeps the key that it collided on. Its rivals are removed and returned, for
// the caller to merge into it, put back with other values or discard. `seen` has to name exactly
// the entries that are in its collision now, the winner included. Order and repeats don't matter.
pub fn ChangingMap.keep_only(edit self, winner: Old, seen: [Old]) -> List<(Old, V)>
    fails BadRuling {
  require @stage is not :ended
  claim (fails :not_in_collision) == not (old self).awaits_ruling(winner)
  claim succeeds == ((old self).awaits_ruling(winner) and (old self).is_collision_of(winner, seen))
  claim never fails :key_taken
  claim if fails { identical(self, old self) } else { @size() + result.size == (old self).size() }
  claim if succeeds {
    (old self).new_key_of(winner) is some(new_key) and @holds(winner, new_key)
  }

  // Each rival is handed back, and every other entry stays as it was.
  claim every old_key: Old {
    if succeeds
        and old_key != winner
        and (old self).new_key_of(old_key) == (old self).new_key_of(winner) {
      @peek(old_key) is none and any (key, value) in result {
        key == old_key and identical(some(value), (old self).peek(old_key))
      }
    } else {
      identical(@peek(old_key), (old self).peek(old_key))
        and @new_key_of(old_key) == (old self).new_key_of(old_key)
    }
  }

  new_key = @contested_key_of(winner) else fail :not_in_collision
  proof @storage_matches(new_key)
  if not has_exactly(@entries.set_aside.groups[new_key], seen) { fail :wrong_names }

  var losers = List<(Old, V)>()
  group = @colliding_on(new_key)
  for at, old_key in group {
    invariant @stage is :changing and @size() + losers.size == (old self).size()
    invariant every key: Old {
      if key != winner and group[..at].has(key) {
        @peek(key) is none
      } else {
        identical(@peek(key), (old self).peek(key))
          and @new_key_of(key) == (old self).new_key_of(key)
      }
    }

    invariant every key in group[..at] {
      key == winner or any (loser, value) in losers {
        loser == key and identical(some(value), (old self).peek(key))
      }
    }

    if old_key == winner { continue }
    value = @remove(old_key) else never
    losers.push((old_key, value))
  }

  losers
}

// Rules that an entry in a collision gets a different new key, which no entry has so far. It keeps
// that key until a write changes what the function gives for it, or it's removed or given another
// by a later ruling.
pub fn ChangingMap.assign_key(edit self, take old_key: Old, take new_key: New) fails BadRuling {
  require @stage is not :ended
  claim succeeds
    == ((old self).awaits_ruling(old old_key)
      and every other: Old { not (old self).has_landed_on(other, old new_key) })
  claim (fails :not_in_collision) == not (old self).awaits_ruling(old old_key)
  claim never fails :wrong_names
  claim if fails { identical(self, old self) } else { @holds(old old_key, old new_key) }
  claim identical(@peek(old old_key), (old self).peek(old old_key)) and @size() == (old self).size()
  claim @entries.agrees_except(old @entries, old old_key)
  claim if succeeds { @scheme.assigned.get(old old_key)?.new_key == old new_key }
  claim every other: Old {
    other == old old_key or @scheme.assigned.get(other) == (old @scheme.assigned).get(other)
  }

  if @contested_key_of(old_key) is none { fail :not_in_collision }
  proof @storage_matches(new_key)
  if @entries.is_taken(new_key) { fail :key_taken }
  @assign(old_key, new_key)
}

// Gives an entry a key that it was assigned before a restart, and converts it. Unlike a ruling,
// this needs no collision, and makes one if the key is taken. The key lasts as an assigned one
// does.
pub fn ChangingMap.reinstate(edit self, take old_key: Old, take new_key: New) fails NotReinstated {
  require @stage is not :ended
  claim (fails :abandoned) == (@stage is :abandoning)
  claim (fails :no_such_entry) == (@stage is :changing and (old self).peek(old old_key) is none)
  claim if fails { identical(self, old self) } else { @has_landed_on(old old_key, old new_key) }
  claim identical(@peek(old old_key), (old self).peek(old old_key)) and @size() == (old self).size()
  claim @entries.agrees_except(old @entries, old old_key)
  claim if succeeds { @scheme.assigned.get(old old_key)?.new_key == old new_key }
  claim every other: Old {
    other == old old_key or @scheme.assigned.get(other) == (old @scheme.assigned).get(other)
  }

  if @stage is :abandoning { fail :abandoned }
  if @entries.get(old_key) is none { fail :no_such_entry }
  @assign(old_key, new_key)
}

// Why a key couldn't be reinstated.
pub type NotReinstated = abandoned | no_such_entry

NotReinstated is Shown {
  fn text(self) -> Text {
    match self {
      :abandoned => "the change has been abandoned"
      :no_such_entry => "no entry has that old key"
    }
  }
}

// Moves an entry to a key that takes the place of the function's.
fn ChangingMap.assign(edit self, take old_key: Old, take new_key: New) {
  proved require @stage is :changing and @entries.get(old_key) is not none

  @save_assigned_key_for_walk(old_key)
  @scheme.assign(old_key, @entries.get(old_key) else never, new_key)
  @entries.move_to(old_key, new_key)
}

// Returns the key that an entry collided on, if it's waiting for a ruling.
fn ChangingMap.contested_key_of(self, old_key: Old) -> read New? {
  claim if @stage is not :ended { (result is not none) == @awaits_ruling(old_key) }

  if @stage is :abandoning { return none }
  prove if @stage is :changing and @entries.new_key_of(old_key) is some(new_key) {
    @is_contested(new_key) == (@entries.set_aside.group(new_key) is not none)
  } by {
    if @entries.new_key_of(old_key) is some(key) { @storage_matches(key) }
  }

  @entries.set_aside.new_key_of(old_key)
}

fn first_keys<K: Key + Copy + Owned>(keys: Set<K>, limit: Size) -> List<K> {
  claim result.size == min(limit, keys.size)
  claim every at in 0..result.size { result[at] == keys.key_at(at) }
  claim every key: K {
    if limit >= keys.size { result.has(key) == keys.has(key) }
  }

  List.filled_by(min(limit, keys.size), at => copy keys.key_at(at))
}

// This takes time in proportion to `names`, however many keys there are.
fn has_exactly<K: Key + Copy + Owned>(keys: Set<K>, names: [K]) -> Bool {
  claim result == every key: K { names.has(key) == keys.has(key) }

  named = Set.of(names)
  named.has_all(keys) and keys.has_all(named)
}

// The claims use these terms, and those in rekey.stet. They're never compiled.

pub spec fn ChangingMap.awaits_ruling(self, old_key: Old) -> Bool {
  @entries.new_key_of(old_key) is some(new_key) and @is_contested(new_key)
}

// These are different entries that have landed on this key, and only the limit leaves any out.
pub spec fn ChangingMap.is_listing(self, names: [Old], new_key: New, limit: Size) -> Bool {
  @stage is :changing
    and names.size == min(limit, @collision_size(new_key))
    and (every name in names { @has_landed_on(name, new_key) })
    and (every i in 0..names.size {
      every j in 0..i { names[i] != names[j] }
    })
    and every name: Old {
      if @has_landed_on(name, new_key) and limit >= @collision_size(new_key) { names.has(name) }
    }
}

// These are the names of just the entries that have landed where this one has.
pub spec fn ChangingMap.is_collision_of(self, old_key: Old, names: [Old]) -> Bool {
  every other: Old {
    names.has(other) == (@entries.new_key_of(other) == @entries.new_key_of(old_key))
  }
}
