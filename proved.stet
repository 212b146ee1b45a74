// Laws about several calls. This file has no "pub module" line, so the package's users can't import
// it.
//
// The claims that no call panics are here because `must only panic explicitly` in rekey.stet would
// stop an importer's release, which doesn't prove the claims that rule the panics out.

import ./rekey { ChangingMap, ClosureFailure, NoAnswer, Record, WalkId }

pub type Numbered = ChangingMap<Text, Int, Int>

// The proofs hold for any table, and so for any way of choosing new keys, however it collides.
fn from_table(name: Text, value: Int, numbers: Map<(Text, Int), Int>) -> Int {
  numbers.get((name, value)) else 0
}

pub fn begin(take map: Map<Text, Int>, take numbers: Map<(Text, Int), Int>) -> Numbered {
  ChangingMap.new(map, from_table(_, _, numbers))
}

pub fn put_is_seen_through_both(edit map: Numbered, name: Text, value: Int) {
  require map.stage is not :ended
  claim never panics
  claim is_seen_through_both(map, name, value)

  map.put(name, value)
}

pub fn update_is_seen_through_both(edit map: Numbered, name: Text, value: Int) {
  require map.stage is not :ended, map.peek(name) is not none
  claim never panics
  claim is_seen_through_both(map, name, value)

  _ = map.update(name, (edit stored) => stored = value)
}

pub fn update_by_new_is_seen_through_both(edit map: Numbered, number: Int, value: Int) {
  require map.stage is not :ended
  claim never panics
  claim every name: Text {
    if (old map).holds(name, number) { succeeds and is_seen_through_both(map, name, value) }
  }

  _ = map.update_by_new(number, (edit stored) => stored = value)
}

pub data Interrupted {}

// A closure that fails after it has written doesn't leave the entry under a stale key.
pub fn failed_update_is_seen_through_both(edit map: Numbered, name: Text, value: Int) {
  require map.stage is not :ended, map.peek(name) is not none
  claim never panics
  claim fails and is_seen_through_both(map, name, value)

  _ = map.update(name, (edit stored) => {
    stored = value
    fail Interrupted {}
  })
}

pub fn failed_update_by_new_is_seen_through_both(edit map: Numbered, number: Int, value: Int) {
  require map.stage is not :ended
  claim never panics
  claim every name: Text {
    if (old map).holds(name, number) {
      fails Interrupted and is_seen_through_both(map, name, value)
    }
  }

  _ = map.update_by_new(number, (edit stored) => {
    stored = value
    fail Interrupted {}
  })
}

// It's safe to try again after a refusal, even if the closure would have failed in the same words.
pub fn refused_update_by_new_writes_nothing(
  edit map: Numbered,
  number: Int,
  value: Int,
  why: NoAnswer,
) {
  require map.stage is not :ended
  claim if fails NoAnswer(_) { identical(map, old map) }
  claim every name: Text {
    if (old map).holds(name, number) {
      fails ClosureFailure.no_answer(why) and is_seen_through_both(map, name, value)
    }
  }

  _ = map.update_by_new(number, (edit stored) => {
    stored = value
    fail why
  })
}

// Assigning twice looks the same as assigning once, but adding doesn't. The sum wraps so that these
// hold for every value.
pub fn update_adds_once(edit map: Numbered, name: Text, amount: Int, then_fails: Bool) {
  require map.stage is not :ended
  claim if (old map).peek(name) is some(value) { is_seen_through_both(map, name, value +% amount) }

  _ = map.update(name, (edit stored) => add(edit stored, amount, then_fails))
}

pub fn update_by_new_adds_once(edit map: Numbered, number: Int, amount: Int, then_fails: Bool) {
  require map.stage is not :ended
  claim every name: Text {
    if (old map).holds(name, number) and (old map).peek(name) is some(value) {
      is_seen_through_both(map, name, value +% amount)
    }
  }

  _ = map.update_by_new(number, (edit stored) => add(edit stored, amount, then_fails))
}

fn add(edit stored: Int, amount: Int, then_fails: Bool) fails Interrupted {
  stored = stored +% amount
  if then_fails { fail Interrupted {} }
}

// The map never picks a winner: whatever converts, two entries that have landed on one key stay
// there, and that key finds neither.
pub fn converting_ends_no_collision(edit map: Numbered, limit: Size, name: Text) {
  require map.stage is :changing
  claim every number: Int {
    if (old map).is_contested(number) { map.get_by_new(number) fails :collision }
  }

  map.convert(limit)
  map.touch(name)
  _ = map.get(name)
}

// However the map has changed since I looked, a ruling leaves alone each entry that I didn't see.
pub fn ruling_spares_the_unseen(edit map: Numbered, winner: Text, seen: [Text]) {
  require map.stage is not :ended
  claim every name: Text { seen.has(name) or map.peek(name) == (old map).peek(name) }

  _ = map.keep_only(winner, seen)
}

pub fn rename_is_seen_through_both(edit map: Numbered, from: Text, to: Text, may_move: Bool) {
  require map.stage is not :ended
  claim if succeeds and (old map).peek(from) is some(value) { is_seen_through_both(map, to, value) }

  map.rename(from, to, may_move)
}

// Unless I allow a move, a renamed entry is under the key that it had, or would have converted to.
pub fn rename_keeps_the_new_key(edit map: Numbered, from: Text, to: Text) {
  require map.stage is :changing
  claim if succeeds {
    map.new_key_of(to) == ((old map).new_key_of(from) else (old map).own_key_of(from))
  }

  map.rename(from, to)
}

// Unless it changes what the function gives, renaming a converted entry neither ends a collision
// nor brings back one that was settled.
pub fn rename_is_no_ruling(edit map: Numbered, from: Text, to: Text, may_move: Bool) {
  require map.stage is :changing, map.new_key_of(from) is not none
  claim every number: Int {
    if map.own_key_of(to) == (old map).own_key_of(from) {
      map.is_contested(number) == (old map).is_contested(number)
    }
  }

  map.rename(from, to, may_move)
}

// Every call on a change. Add a new one here, and to `Method` in rekey.tests.
pub type Call =
  | size
  | progress
  | convert(Size)
  | touch(Text)
  | get(Text)
  | peek(Text)
  | new_key_of(Text)
  | get_by_new(Int)
  | old_key_of(Int)
  | put(Text, Int)
  | update(Text, Int)
  | update_by_new(Int, Int)
  | rename(Text, Text, Bool)
  | remove(Text)
  | remove_by_new(Int)
  | collisions(Size, Size)
  | colliding_on(Int, Size)
  | collision_size(Int)
  | keep_only(Text, List<Text>)
  | assign_key(Text, Int)
  | reinstate(Text, Int)
  | begin_walk
  | next_page(WalkId, Size)
  | stop_walk(WalkId)
  | stop_any_walk
  | finish
  | abandon(Size)

// Makes any one call, which does three jobs:
// - A generic method is only proved for the types that it's called with, so this gets each proved.
// - It claims that no call panics.
// - It stands for whatever other callers do in `whole_walk`, and so claims that only paging,
//   stopping or ending the change alters what an open walk owes.
pub fn make_call(edit map: Numbered, call: Call) {
  require map.stage is not :ended
  claim never panics
  claim if (old map).is_walking()
      and call is not (:next_page(_, _) | :stop_walk(_) | :stop_any_walk) {
    map.stage is :ended or map.has_same_walk(old map)
  }

  match call {
    :size => _ = map.size()
    :progress => _ = map.progress()
    :convert(limit) => map.convert(limit)
    :touch(name) => map.touch(name)
    :get(name) => _ = map.get(name)
    :peek(name) => _ = map.peek(name)
    :new_key_of(name) => _ = map.new_key_of(name)
    :get_by_new(number) => _ = map.get_by_new(number)
    :old_key_of(number) => _ = map.old_key_of(number)
    :put(name, value) => _ = map.put(name, value)
    :update(name, value) => _ = map.update(name, (edit stored) => stored = value)
    :update_by_new(number, value) => _ = map.update_by_new(number, (edit stored) => stored = value)
    :rename(from, to, may_move) => map.rename(from, to, may_move)
    :remove(name) => _ = map.remove(name)
    :remove_by_new(number) => _ = map.remove_by_new(number)
    :collisions(limit, max_entries) => _ = map.collisions(limit, max_entries)
    :colliding_on(number, max_entries) => _ = map.colliding_on(number, max_entries)
    :collision_size(number) => _ = map.collision_size(number)
    :keep_only(name, seen) => _ = map.keep_only(name, seen)
    :assign_key(name, number) => map.assign_key(name, number)
    :reinstate(name, number) => map.reinstate(name, number)
    :begin_walk => _ = map.begin_walk()
    :next_page(walk, limit) => _ = map.next_page(walk, limit)
    :stop_walk(walk) => map.stop_walk(walk)
    :stop_any_walk => map.stop_any_walk()
    :finish => _ = map.finish()
    :abandon(limit) => _ = map.abandon(limit)
  }
}

pub type Backup = List<Record<Text, Int, Int>>

// Begins a walk, and then anyone makes any calls at all, even to stop it and begin others. If a
// page says that the walk is over, returns all that it gave.
pub fn whole_walk(edit map: Numbered, calls: [Call]) -> Backup? {
  require map.stage is not :ended
  claim if succeeds and result is some(backup) { is_backup_of(backup, old map) }

  walk = map.begin_walk()
  spec start = map
  var backup = Backup()
  for at, call in calls {
    invariant map.stage is not :ended and map.walks_since(walk) <= at
    invariant if map.is_open(walk) { map.gave(start, backup) }

    match call {
      :next_page(paged, limit) if paged == walk => {
        page = map.next_page(walk, limit) catch _ { continue }
        backup.extend(page.records)
        if page.is_over { return backup }
      }
      else => make_call(edit map, call) catch _ {}
    }

    if map.stage is :ended { return none }
  }

  none
}

// Starts again from a backup of `original`, with the same function, and converts everything. Each
// entry is then under the key that it had, or would have converted to.
pub fn start_again(
  original: Numbered,
  backup: Backup,
  take numbers: Map<(Text, Int), Int>,
) -> Numbered {
  proved require original.stage is :changing and is_backup_of(backup, original)
  proved require every name: Text {
    if original.peek(name) is some(value) {
      original.own_key_of(name) == from_table(name, value, numbers)
    }
  }

  claim succeeds and result.stage is :changing and every name: Text {
    result.peek(name) == original.peek(name)
      and result.assigned_key_of(name) == original.assigned_key_of(name)
      and result.new_key_of(name) == (original.new_key_of(name) else original.own_key_of(name))
  }

  var plain = Map<Text, Int>()
  for at, record in backup {
    invariant every name, value in plain { original.peek(name) == value }
    invariant every i in 0..at { plain.has(backup[i].old_key) }

    plain[record.old_key] = record.value
  }

  var map = begin(plain, numbers)
  for at, record in backup {
    invariant map.stage is :changing and every name: Text {
      map.peek(name) == original.peek(name) and map.own_key_of(name) == original.own_key_of(name)
    }

    invariant every name: Text {
      map.assigned_key_of(name) is none
        or map.assigned_key_of(name) == original.assigned_key_of(name)
    }

    invariant every i in 0..at {
      map.assigned_key_of(backup[i].old_key) == backup[i].assigned_key
    }

    if record.assigned_key is some(number) { map.reinstate(record.old_key, number) }
  }

  map.convert(map.progress().unconverted)
  map
}

// There's exactly one record for each entry, with its value and assigned key, and no other record.
spec fn is_backup_of(backup: [Record<Text, Int, Int>], map: Numbered) -> Bool {
  map.stage is not :ended
    and backup.size == map.size()
    and (every record in backup {
      map.peek(record.old_key) == record.value
        and map.assigned_key_of(record.old_key) == record.assigned_key
    })
    and (every i in 0..backup.size {
      every j in 0..i { backup[i].old_key != backup[j].old_key }
    })
    and every name: Text {
      map.peek(name) is none or any record in backup { record.old_key == name }
    }
}

// The old key gives this value. So does the entry's new key, unless another entry has landed there
// too or the change has been abandoned.
spec fn is_seen_through_both(map: Numbered, name: Text, value: Int) -> Bool {
  if map.stage is :ended or map.peek(name) != value { return false }
  if map.stage is :abandoning { return true }
  number = map.new_key_of(name) else return false
  map.is_contested(number) or (map.get_by_new(number) returns found and found == value)
}
