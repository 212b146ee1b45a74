// Laws about several calls. This file has no "pub module" line, so the package's users can't import
// it.
//
// The claims that no call panics are here because `must only panic explicitly` in rekey.stet would
// stop an importer's release, which doesn't prove the claims that rule the panics out.

import ./rekey { ChangingMap }

pub type Numbered = ChangingMap<Text, Int, Int>

// The proofs hold for any table, and so for any way of choosing new keys, however it collides.
fn from_table(name: Text, value: Int, numbers: Map<(Text, Int), Int>) -> Int {
  numbers.get((name, value)) else 0
}

pub fn begin(take map: Map<Text, Int>, take numbers: Map<(Text, Int), Int>) -> Numbered {
  ChangingMap.new(map, from_table(_, _, numbers))
}

pub fn put_is_seen_through_both(edit map: Numbered, name: Text, value: Int) {
  require map.stage is not :ended
  claim never panics
  claim is_seen_through_both(map, name, value)

  map.put(name, value)
}

pub fn update_is_seen_through_both(edit map: Numbered, name: Text, value: Int) {
  require map.stage is not :ended, map.peek(name) is not none
  claim never panics
  claim is_seen_through_both(map, name, value)

  _ = map.update(name, (edit stored) => stored = value)
}

pub fn update_by_new_is_seen_through_both(edit map: Numbered, number: Int, value: Int) {
  require map.stage is not :ended
  claim never panics
  claim every name: Text {
    if (old map).holds(name, number) { succeeds and is_seen_through_both(map, name, value) }
  }

  _ = map.update_by_new(number, (edit stored) => stored = value)
}

pub data Interrupted {}

// A closure that fails after it has written doesn't leave the entry under a stale key.
pub fn failed_update_is_seen_through_both(edit map: Numbered, name: Text, value: Int) {
  require map.stage is not :ended, map.peek(name) is not none
  claim never panics
  claim is_seen_through_both(map, name, value)

  _ = map.update(name, (edit stored) => {
    stored = value
    fail Interrupted {}
  })
}

// A generic method is proved for the types that it's called with, so this calls each of the rest.
pub fn call_the_rest(edit map: Numbered, name: Text, number: Int, limit: Size) {
  require map.stage is not :ended
  claim never panics

  map.convert(limit)
  _ = map.get(name)
  _ = map.get_by_new(number)
  _ = map.collisions(limit)
  _ = map.keep_only(name)
  map.assign_key(name, number)
  map.remove(name)
  map.remove_by_new(number)
  if limit == 0 { _ = map.finish() } else { _ = map.abandon(limit) }
}

// The old key gives this value. So does the entry's new key, unless another entry has landed there
// too or the change has been abandoned.
spec fn is_seen_through_both(map: Numbered, name: Text, value: Int) -> Bool {
  if map.stage is :ended or map.peek(name) != value { return false }
  if map.stage is :abandoning { return true }
  number = map.new_key_of(name) else return false
  map.is_contested(number) or (map.get_by_new(number) returns found and found == value)
}
