// A map that moves from one key scheme to another while it's in use. It answers to both kinds of
// key, and sets aside the entries that collide under the new one.

pub module

part parts/converting
part parts/lookups
part parts/writes
part proofs/rekey

import ./entries { Entries }
import ./scheme { Scheme }
import ./walk { Walk }

pub type ChangingMap<Old: Key + Copy + Owned, New: Key + Copy + Owned, V: Owned> {
  scheme: Scheme<Old, New, V>,
  entries: Entries<Old, New, V>,
  walk: Walk<Old, New, V>,
  latest_walk: WalkId = WalkId { serial: 0 },  // If a walk is open, it's this one.
  pub readonly stage: Stage = :changing,
}
  // No entry is left under a stale key.
  claim every old_key: Old {
    if @stage is :changing and @entries.new_key_of(old_key) is some(new_key) {
      @entries.get(old_key) is some(value) and new_key == @scheme.key_for(old_key, value)
    }
  }

  // An assigned key doesn't outlive its entry.
  claim every old_key, _ in @scheme.assigned { @entries.get(old_key) is not none }

  // Until the change is abandoned, an entry that has an assigned key is converted.
  claim every old_key, _ in @scheme.assigned {
    if @stage is :changing { not @entries.unconverted.has(old_key) }
  }

  // The function still gives what it did when each key was assigned.
  claim every old_key: Old {
    if @stage is :changing and @scheme.assigned.get(old_key) is some(assignment) {
      @own_key_of(old_key) == assignment.own_key
    }
  }

  claim every pub method except [finish, abandon] { @stage == old @stage }

  // No call but a batch converts more than one entry, and only abandoning moves one back.
  claim every pub method except [convert, abandon] {
    @entries.unconverted.size >= old @entries.unconverted.size - 1
  }

  claim every pub method {
    if @stage is :changing {
      every old_key, _ in @entries.unconverted { (old @entries.unconverted).has(old_key) }
    }
  }

  // Once the change is abandoned, no call adds to the entries that have yet to move back.
  claim every pub method {
    if old @stage is :abandoning {
      @entries.size() - @entries.unconverted.size
        <= (old @entries).size() - old @entries.unconverted.size
    }
  }

  // Only a ruling, or reinstating one, overrides the caller's function.
  claim @stage is :ended or @scheme.new_key_for is not none
  claim every pub method {
    @stage is :ended or identical(@scheme.new_key_for, old @scheme.new_key_for)
  }

  // `rename` claims this for itself, following its entry from one old key to the other.
  claim every pub method except [assign_key, reinstate, rename] {
    every old_key, assignment in @scheme.assigned {
      (old @scheme.assigned).get(old_key) == assignment
    }
  }

  // A ruling stands for as long as its entry does and the function gives the same key for it,
  // unless a later one replaces it.
  claim every pub method except [assign_key, reinstate] {
    every old_key, assignment in old @scheme.assigned {
      @entries.get(old_key) is none
        or (@stage is :changing and @own_key_of(old_key) != (old self).own_key_of(old_key))
        or @scheme.assigned.get(old_key) == assignment
    }
  }

  // An assigned key doesn't outlast its reason, whichever call does the writing. `rename` claims
  // this for itself too.
  claim every pub method except [rename] {
    if @stage is :changing { @follows_the_function(old self) }
  }

  // A walk has a value for each record that it has yet to give.
  claim @walk.is_open or @entries.roll.size() == 0
  claim every old_key: Old {
    if @entries.is_on_roll(old_key) { @owed_value(old_key) is not none }
  }

  // Whatever is done between pages, a walk has the same records left to give.
  claim every pub method except [begin_walk, next_page, stop_walk, stop_any_walk] {
    @stage is :ended or @has_same_walk(old self)
  }

  claim every pub method except [begin_walk] { @latest_walk == old @latest_walk }

// A change has ended once it has handed its entries over as a plain Map. Using it after that is a
// bug, and panics, since a read would miss entries that exist and a write would be lost.
pub type Stage = changing | abandoning | ended

// Two or more entries that have landed on one new key. `size` counts them all, even if a limit left
// some out of `old_keys`.
pub data Collision<Old, New> { new_key: New, old_keys: List<Old>, size: Size }

// Why a ruling was refused.
pub type BadRuling = not_in_collision | key_taken | wrong_names

BadRuling is Shown {
  fn text(self) -> Text {
    match self {
      :not_in_collision => "that entry isn't waiting for a ruling"
      :key_taken => "another entry already has that key"
      :wrong_names => "those aren't the entries that are in the collision now"
    }
  }
}

// Why a key couldn't be reinstated.
pub type NotReinstated = abandoned | no_such_entry

NotReinstated is Shown {
  fn text(self) -> Text {
    match self {
      :abandoned => "the change has been abandoned"
      :no_such_entry => "no entry has that old key"
    }
  }
}

// Why the change can't be completed. A number counts the collisions or the entries that remain.
pub type Unfinished = collisions(Size) | unconverted(Size) | abandoned | walk_open

Unfinished is Shown {
  fn text(self) -> Text {
    match self {
      :collisions(count) => "{count.with_noun("collision", "collisions")} still to resolve"
      :unconverted(count) => "{count.with_noun("entry", "entries")} still to convert"
      :abandoned => "the change has been abandoned"
      :walk_open => "a walk is still open"
    }
  }
}

// Says which of a change's walks a call means. Only whoever begins a walk is given its id.
pub type WalkId { serial: u64 }

// An entry as it stood when a walk began.
pub data Record<Old, New, V> { old_key: Old, value: V, assigned_key: New? }

pub data Page<Old, New, V> { records: List<Record<Old, New, V>>, is_over: Bool }

// Why a walk couldn't begin, or give a page.
pub type WalkRefusal = already_open | not_open

WalkRefusal is Shown {
  fn text(self) -> Text {
    match self {
      :already_open => "another walk is still open"
      :not_open => "that walk isn't open"
    }
  }
}

// Begins the change, without converting or copying any entry. `new_key_for` gives an entry's new
// key from its old key and its value.
pub fn ChangingMap.new(
  take map: Map<Old, V>,
  take new_key_for: fn(Old, V) -> New,
) -> ChangingMap<Old, New, V> {
  claim result.stage is :changing and result.size() == (old map).size
  claim identical(result.scheme.new_key_for, some(old new_key_for))
    and result.scheme.assigned.is_empty()
  claim not result.is_walking()
  claim every old_key: Old {
    identical(result.peek(old_key), (old map).get(old_key))
      and result.is_unconverted(old_key) == (old map).has(old_key)
  }

  ChangingMap { scheme: Scheme { new_key_for }, entries: Entries.new(map), walk: Walk.closed() }
}

// Returns `limit` of the collisions that wait for a ruling, or all of them if there are fewer. Each
// lists at most `max_entries` of its entries.
pub fn ChangingMap.collisions(
  self,
  limit: Size,
  max_entries: Size = Size.largest(),
) -> List<Collision<Old, New>> {
  require @stage is not :ended
  claim result.size == if @stage is :changing { min(limit, @progress().collisions) } else { 0 }

  // Each is a real collision, with its own entries and its full size, and none is listed twice.
  claim every found in result {
    @is_contested(found.new_key)
      and found.size == @collision_size(found.new_key)
      and @is_listing(found.old_keys, found.new_key, max_entries)
  }

  claim every i in 0..result.size {
    every j in 0..i { result[i].new_key != result[j].new_key }
  }

  // Only the limit keeps a collision off the list.
  claim every new_key: New {
    if @is_contested(new_key) and limit >= @progress().collisions {
      any found in result { found.new_key == new_key }
    }
  }

  if @stage is :abandoning { return [] }
  proof @groups_are_collisions()
  groups = @entries.set_aside.groups
  List.filled_by(min(limit, groups.size), at => {
    group = groups.value_at(at)
    Collision {
      new_key: groups.key_at(at),
      old_keys: first_keys(group, max_entries),
      size: group.size,
    }
  })
}

// Returns the old keys of the entries that collide on this key, or `max_entries` of them if there
// are more. It's empty if there's no collision.
pub fn ChangingMap.colliding_on(
  self,
  new_key: New,
  max_entries: Size = Size.largest(),
) -> List<Old> {
  require @stage is not :ended
  claim if @is_contested(new_key) {
    @is_listing(result, new_key, max_entries)
  } else {
    result.is_empty()
  }

  if @stage is :abandoning { return [] }
  proof @storage_matches(new_key)
  group = @entries.set_aside.group(new_key) else return []
  first_keys(group, max_entries)
}

// Counts the entries that collide on this key, without listing them. It's 0 if there's no
// collision.
pub fn ChangingMap.collision_size(self, new_key: New) -> Size {
  require @stage is not :ended
  claim (result > 0) == @is_contested(new_key)

  if @stage is :abandoning { return 0 }
  proof @storage_matches(new_key)
  group = @entries.set_aside.group(new_key) else return 0
  group.size
}

// Rules that an entry keeps the key that it collided on. Its rivals are removed and returned, for
// the caller to merge into it, put back with other values or discard. `seen` has to name exactly
// the entries that are in its collision now, the winner included. Order and repeats don't matter.
pub fn ChangingMap.keep_only(edit self, winner: Old, seen: [Old]) -> List<(Old, V)>
    fails BadRuling {
  require @stage is not :ended
  claim (fails :not_in_collision) == not (old self).awaits_ruling(winner)
  claim succeeds == ((old self).awaits_ruling(winner) and (old self).is_collision_of(winner, seen))
  claim never fails :key_taken
  claim if fails { identical(self, old self) } else { @size() + result.size == (old self).size() }
  claim if succeeds {
    (old self).new_key_of(winner) is some(new_key) and @holds(winner, new_key)
  }

  // Each rival is handed back, and every other entry stays as it was.
  claim every old_key: Old {
    if succeeds
        and old_key != winner
        and (old self).new_key_of(old_key) == (old self).new_key_of(winner) {
      @peek(old_key) is none and any (key, value) in result {
        key == old_key and identical(some(value), (old self).peek(old_key))
      }
    } else {
      identical(@peek(old_key), (old self).peek(old_key))
        and @new_key_of(old_key) == (old self).new_key_of(old_key)
    }
  }

  new_key = @contested_key_of(winner) else fail :not_in_collision
  proof @storage_matches(new_key)
  if not has_exactly(@entries.set_aside.groups[new_key], seen) { fail :wrong_names }

  var losers = List<(Old, V)>()
  group = @colliding_on(new_key)
  for at, old_key in group {
    invariant @stage is :changing and @size() + losers.size == (old self).size()
    invariant every key: Old {
      if key != winner and group[..at].has(key) {
        @peek(key) is none
      } else {
        identical(@peek(key), (old self).peek(key))
          and @new_key_of(key) == (old self).new_key_of(key)
      }
    }

    invariant every key in group[..at] {
      key == winner or any (loser, value) in losers {
        loser == key and identical(some(value), (old self).peek(key))
      }
    }

    if old_key == winner { continue }
    value = @remove(old_key) else never
    losers.push((old_key, value))
  }

  losers
}

// Rules that an entry in a collision gets a different new key, which no entry has so far. It keeps
// that key until a write changes what the function gives for it, or it's removed or given another
// by a later ruling.
pub fn ChangingMap.assign_key(edit self, take old_key: Old, take new_key: New) fails BadRuling {
  require @stage is not :ended
  claim succeeds
    == ((old self).awaits_ruling(old old_key)
      and every other: Old { not (old self).has_landed_on(other, old new_key) })
  claim (fails :not_in_collision) == not (old self).awaits_ruling(old old_key)
  claim never fails :wrong_names
  claim if fails { identical(self, old self) } else { @holds(old old_key, old new_key) }
  claim identical(@peek(old old_key), (old self).peek(old old_key)) and @size() == (old self).size()
  claim @entries.agrees_except(old @entries, old old_key)
  claim if succeeds { @scheme.assigned.get(old old_key)?.new_key == old new_key }
  claim every other: Old {
    other == old old_key or @scheme.assigned.get(other) == (old @scheme.assigned).get(other)
  }

  if @contested_key_of(old_key) is none { fail :not_in_collision }
  proof @storage_matches(new_key)
  if @entries.is_taken(new_key) { fail :key_taken }
  @assign(old_key, new_key)
}

// Gives an entry a key that it was assigned before a restart, and converts it. Unlike a ruling,
// this needs no collision, and makes one if the key is taken. The key lasts as an assigned one
// does.
pub fn ChangingMap.reinstate(edit self, take old_key: Old, take new_key: New) fails NotReinstated {
  require @stage is not :ended
  claim (fails :abandoned) == (@stage is :abandoning)
  claim (fails :no_such_entry) == (@stage is :changing and (old self).peek(old old_key) is none)
  claim if fails { identical(self, old self) } else { @has_landed_on(old old_key, old new_key) }
  claim identical(@peek(old old_key), (old self).peek(old old_key)) and @size() == (old self).size()
  claim @entries.agrees_except(old @entries, old old_key)
  claim if succeeds { @scheme.assigned.get(old old_key)?.new_key == old new_key }
  claim every other: Old {
    other == old old_key or @scheme.assigned.get(other) == (old @scheme.assigned).get(other)
  }

  if @stage is :abandoning { fail :abandoned }
  if @entries.get(old_key) is none { fail :no_such_entry }
  @assign(old_key, new_key)
}

// Begins a walk over the entries as they stand now, without copying any. Nothing that happens to
// them later shows in its pages. Returns the id that paging and stopping ask for.
pub fn ChangingMap.begin_walk<Old, New, V: Owned + Copy>(edit self) -> WalkId fails WalkRefusal {
  require @stage is not :ended
  claim succeeds != (old self).is_walking() and (succeeds or fails :already_open)
  claim if fails {
    identical(self, old self)
  } else {
    @is_open(result) and @records_left() == @size()
  }

  claim @only_walked(old self)
  claim if succeeds { result.serial == old @latest_walk.serial +% 1 }

  // It owes a record for each entry as it stands, and no others.
  claim every old_key: Old {
    if succeeds {
      identical(@owed_value(old_key), @peek(old_key))
        and @owed_key(old_key) == @assigned_key_of(old_key)
    }
  }

  if @walk.is_open { fail :already_open }
  @walk = Walk.open(shows_assigned_keys: @stage is :changing)
  @entries.begin_roll()

  // Wrapping repeats an id only after 2^64 walks, and lets callers prove that this never panics.
  @latest_walk = WalkId { serial: @latest_walk.serial +% 1 }
  @latest_walk
}

// Returns at most `limit` more of this walk's records, and closes the walk if it has no more. It's
// refused if this walk is over or stopped, even while another is open.
pub fn ChangingMap.next_page<Old, New, V: Owned + Copy>(
  edit self,
  walk: WalkId,
  limit: Size,
) -> Page<Old, New, V> fails WalkRefusal {
  require @stage is not :ended
  claim succeeds == (old self).is_open(walk) and (succeeds or fails :not_open)
  claim if fails { identical(self, old self) } else { @gave(old self, result.records) }
  claim @only_walked(old self)

  // Each page takes a walk that much nearer to its end, where it owes nothing.
  claim if succeeds {
    result.records.size == min(limit, (old self).records_left())
      and result.is_over == (@records_left() == 0)
      and result.is_over != @is_walking()
  }

  if not @walk.is_open or walk != @latest_walk { fail :not_open }
  var records = List<Record<Old, New, V>>()
  for done in 0..min(limit, @entries.roll.size()) {
    invariant records.size == done and @is_open(walk) and @only_walked(old self)
    invariant @gave(old self, records)

    records.push(@next_record())
  }

  is_over = @entries.roll.size() == 0
  if is_over { @stop_walk(walk) }
  Page { records, is_over }
}

// Closes this walk, and frees all that it held. If it's already over or stopped, nothing changes,
// even while another is open.
pub fn ChangingMap.stop_walk(edit self, walk: WalkId) {
  require @stage is not :ended
  claim @only_walked(old self)
  claim if (old self).is_open(walk) { not @is_walking() } else { identical(self, old self) }

  if @walk.is_open and walk == @latest_walk { @stop_any_walk() }
}

// Stops whichever walk is open, if any. This is for when whoever began it has gone.
pub fn ChangingMap.stop_any_walk(edit self) {
  require @stage is not :ended
  claim not @is_walking() and @only_walked(old self)

  @walk = Walk.closed()
  @entries.clear_roll()
}

// Completes the change: drops the old keys, and returns the entries under their new ones. A refusal
// changes nothing.
pub fn ChangingMap.finish(edit self) -> Map<New, V> fails Unfinished {
  require @stage is not :ended
  claim succeeds == ((old self).is_ready_to_finish() and not (old self).is_walking())
  claim if fails {
    identical(self, old self)
  } else {
    @stage is :ended and result.size == (old self).size()
  }

  // A refusal says what's in the way, and how much of it.
  claim (fails :abandoned) == (old @stage is :abandoning)
  claim if fails :collisions(count) { count > 0 and count == (old self).progress().collisions }
  claim if fails :unconverted(count) {
    count > 0
      and count == (old self).progress().unconverted
      and every new_key: New { not (old self).is_contested(new_key) }
  }

  claim (fails :walk_open) == ((old self).is_ready_to_finish() and (old self).is_walking())

  // No entry is lost or overwritten, and none appears from nowhere.
  claim every old_key: Old {
    if succeeds and (old self).peek(old_key) is some(value) {
      identical(result.get((old @scheme).key_for(old_key, value)), some(value))
    }
  }

  claim if succeeds {
    every new_key, _ in result {
      any old_key: Old { (old self).holds(old_key, new_key) }
    }
  }

  if @stage is :abandoning { fail :abandoned }
  prove every new_key: New {
    if @entries.converted.get_by_new(new_key) is not none {
      any old_key: Old { @holds(old_key, new_key) }
    }
  } by {
    @storage_matches(new_key)
  }

  progress = @progress()
  if progress.collisions > 0 { fail :collisions(progress.collisions) }
  if progress.unconverted > 0 { fail :unconverted(progress.unconverted) }
  if @walk.is_open { fail :walk_open }

  @end().into_converted()
}

// Gives up the change for good, and moves at most `limit` entries back. Call it until it returns
// the entries under their old keys. Meanwhile old keys work as before, and new ones fail. No write
// is undone, so an entry that a ruling removed stays removed. A walk goes on until the entries are
// returned, and is then dropped.
pub fn ChangingMap.abandon(edit self, limit: Size) -> Map<Old, V>? {
  require @stage is not :ended
  claim (result is none) == (limit < (old self).size() - (old self).progress().unconverted)
  claim if result is some(map) {
    @stage is :ended
      and every old_key: Old { identical(map.get(old_key), (old self).peek(old_key)) }
  } else {
    @stage is :abandoning
      and @has_same_entries(old self)
      and @progress().unconverted == (old self).progress().unconverted + limit
  }

  @stage = :abandoning
  remaining = @entries.converted.size() + @entries.set_aside.size()
  for done in 0..min(limit, remaining) {
    invariant @entries.unconverted.size == old @entries.unconverted.size + done

    @entries.unconvert_one()
  }

  if remaining > limit { return none }

  @end().into_unconverted()
}

// Hands over the entries and keeps nothing, since a caller may hold on to a change that has ended.
fn ChangingMap.end(edit self) -> Entries<Old, New, V> {
  @stage = :ended
  @scheme = Scheme { new_key_for: none }
  @walk = Walk.closed()
  replace(edit @entries, Entries.new(Map()))
}

// Moves an entry to a key that takes the place of the function's.
fn ChangingMap.assign(edit self, take old_key: Old, take new_key: New) {
  proved require @stage is :changing and @entries.get(old_key) is not none

  if @walk.is_open and @entries.is_on_roll(old_key) {
    @walk.save_assigned_key(old_key, @scheme.assigned_key(old_key))
  }

  @scheme.assign(old_key, @entries.get(old_key) else never, new_key)
  @entries.move_to(old_key, new_key)
}

// Call this before writing or removing an entry, in case a walk has yet to give it.
fn ChangingMap.save_for_walk(edit self, old_key: Old) {
  claim @only_walked(old self) and identical(@entries, old @entries) and @has_same_walk(old self)
  claim if @entries.is_on_roll(old_key) { @walk.saved_value(old_key) is not none }

  if not @walk.is_open { return }
  if @entries.is_on_roll(old_key) and @entries.get(old_key) is some(value) {
    @walk.save(old_key, value, @scheme.assigned_key(old_key))
  }
}

fn ChangingMap.next_record<Old, New, V: Owned + Copy>(edit self) -> Record<Old, New, V> {
  proved require @entries.roll.size() > 0
  claim @is_walking()
    and @only_walked(old self)
    and @records_left() == (old self).records_left() - 1
  claim (old self).owes(result) and @owed_value(result.old_key) is none
  claim every other: Old { other == result.old_key or @owes_the_same(old self, other) }

  old_key = @entries.call_next()
  (saved, assigned_key) = @walk.release(old_key, @scheme.assigned_key(old_key))
  value = saved else copy (@entries.get(old_key) else never)
  Record { old_key, value, assigned_key }
}

// Returns the key that an entry collided on, if it's waiting for a ruling.
fn ChangingMap.contested_key_of(self, old_key: Old) -> read New? {
  claim if @stage is not :ended { (result is not none) == @awaits_ruling(old_key) }

  if @stage is :abandoning { return none }
  prove if @stage is :changing and @entries.new_key_of(old_key) is some(new_key) {
    @is_contested(new_key) == (@entries.set_aside.group(new_key) is not none)
  } by {
    if @entries.new_key_of(old_key) is some(key) { @storage_matches(key) }
  }

  @entries.set_aside.new_key_of(old_key)
}

fn first_keys<K: Key + Copy + Owned>(keys: Set<K>, limit: Size) -> List<K> {
  claim result.size == min(limit, keys.size)
  claim every at in 0..result.size { result[at] == keys.key_at(at) }
  claim every key: K {
    if limit >= keys.size { result.has(key) == keys.has(key) }
  }

  List.filled_by(min(limit, keys.size), at => copy keys.key_at(at))
}

// This takes time in proportion to `names`, however many keys there are.
fn has_exactly<K: Key + Copy + Owned>(keys: Set<K>, names: [K]) -> Bool {
  claim result == every key: K { names.has(key) == keys.has(key) }

  named = Set.of(names)
  named.has_all(keys) and keys.has_all(named)
}

// The claims above are written in terms of these definitions, which are never compiled.

pub spec fn ChangingMap.is_unconverted(self, old_key: Old) -> Bool {
  @entries.get(old_key) is not none and @entries.new_key_of(old_key) is none
}

// What the caller's function gives for an entry's current value, whatever has been ruled.
pub spec fn ChangingMap.own_key_of(self, old_key: Old) -> New? {
  new_key_for = try @scheme.new_key_for
  new_key_for(old_key, try @entries.get(old_key))
}

pub spec fn ChangingMap.has_landed_on(self, old_key: Old, new_key: New) -> Bool {
  @stage is :changing and @entries.new_key_of(old_key) == new_key
}

// The entry has landed on this key, and no other has.
pub spec fn ChangingMap.holds(self, old_key: Old, new_key: New) -> Bool {
  @has_landed_on(old_key, new_key)
    and every other: Old { other == old_key or not @has_landed_on(other, new_key) }
}

pub spec fn ChangingMap.is_contested(self, new_key: New) -> Bool {
  any one: Old {
    any other: Old {
      one != other and @has_landed_on(one, new_key) and @has_landed_on(other, new_key)
    }
  }
}

pub spec fn ChangingMap.awaits_ruling(self, old_key: Old) -> Bool {
  @entries.new_key_of(old_key) is some(new_key) and @is_contested(new_key)
}

// These are different entries that have landed on this key, and only the limit leaves any out.
pub spec fn ChangingMap.is_listing(self, names: [Old], new_key: New, limit: Size) -> Bool {
  @stage is :changing
    and names.size == min(limit, @collision_size(new_key))
    and (every name in names { @has_landed_on(name, new_key) })
    and (every i in 0..names.size {
      every j in 0..i { names[i] != names[j] }
    })
    and every name: Old {
      if @has_landed_on(name, new_key) and limit >= @collision_size(new_key) { names.has(name) }
    }
}

// These are the names of just the entries that have landed where this one has.
pub spec fn ChangingMap.is_collision_of(self, old_key: Old, names: [Old]) -> Bool {
  every other: Old {
    names.has(other) == (@entries.new_key_of(other) == @entries.new_key_of(old_key))
  }
}

pub spec fn ChangingMap.is_ready_to_finish(self) -> Bool {
  @stage is :changing
    and (every old_key: Old { not @is_unconverted(old_key) })
    and every new_key: New { not @is_contested(new_key) }
}

// The same old keys have the same values, and call for the same new keys.
pub spec fn ChangingMap.has_same_entries(self, before: ChangingMap<Old, New, V>) -> Bool {
  @entries.size() == before.entries.size()
    and identical(@scheme, before.scheme)
    and every old_key: Old {
      identical(@entries.get(old_key), before.entries.get(old_key))
    }
}

// Each entry for which the function now gives a different key has moved to that key, and no ruling
// is left to take it away again.
pub spec fn ChangingMap.follows_the_function(self, before: ChangingMap<Old, New, V>) -> Bool {
  every old_key: Old {
    if @own_key_of(old_key) is some(own_key) and before.own_key_of(old_key) != own_key {
      @has_landed_on(old_key, own_key) and not @scheme.assigned.has(old_key)
    }
  }
}

pub spec fn ChangingMap.assigned_key_of(self, old_key: Old) -> New? {
  if @stage is :changing { @scheme.assigned.get(old_key)?.new_key } else { none }
}

pub spec fn ChangingMap.is_walking(self) -> Bool { @walk.is_open }

pub spec fn ChangingMap.is_open(self, walk: WalkId) -> Bool {
  @is_walking() and @latest_walk == walk
}

// How many walks have begun after this one.
pub spec fn ChangingMap.walks_since(self, walk: WalkId) -> u64 {
  @latest_walk.serial -% walk.serial
}

pub spec fn ChangingMap.records_left(self) -> Int { @entries.roll.size() }

// The value in the record that the walk has yet to give for this key, if it has one.
pub spec fn ChangingMap.owed_value(self, old_key: Old) -> V? {
  if @entries.is_on_roll(old_key) {
    @walk.saved_value(old_key) else @entries.get(old_key)
  } else {
    none
  }
}

// The assigned key in that record.
pub spec fn ChangingMap.owed_key(self, old_key: Old) -> New? {
  if not @entries.is_on_roll(old_key) { return none }
  @walk.shown_key(old_key, @scheme.assigned.get(old_key)?.new_key)
}

pub spec fn ChangingMap.owes(self, record: Record<Old, New, V>) -> Bool {
  identical(@owed_value(record.old_key), some(record.value))
    and @owed_key(record.old_key) == record.assigned_key
}

pub spec fn ChangingMap.owes_the_same(
  self,
  before: ChangingMap<Old, New, V>,
  old_key: Old,
) -> Bool {
  identical(@owed_value(old_key), before.owed_value(old_key))
    and @owed_key(old_key) == before.owed_key(old_key)
}

pub spec fn ChangingMap.has_same_walk(self, before: ChangingMap<Old, New, V>) -> Bool {
  @is_walking() == before.is_walking()
    and @records_left() == before.records_left()
    and every old_key: Old { @owes_the_same(before, old_key) }
}

// The walk owed each of these records, no two are for one key, and it now owes just the rest.
pub spec fn ChangingMap.gave(
  self,
  before: ChangingMap<Old, New, V>,
  records: [Record<Old, New, V>],
) -> Bool {
  @records_left() == before.records_left() - records.size
    and (every record in records { before.owes(record) and @owed_value(record.old_key) is none })
    and (every i in 0..records.size {
      every j in 0..i { records[i].old_key != records[j].old_key }
    })
    and every old_key: Old {
      @owes_the_same(before, old_key) or any record in records { record.old_key == old_key }
    }
}

// No entry has changed or moved, and nor has any ruling.
pub spec fn ChangingMap.only_walked(self, before: ChangingMap<Old, New, V>) -> Bool {
  @stage == before.stage
    and identical(@scheme, before.scheme)
    and identical(@entries.unconverted, before.entries.unconverted)
    and identical(@entries.converted, before.entries.converted)
    and identical(@entries.set_aside, before.entries.set_aside)
}
