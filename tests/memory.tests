// Copying a map, rebuilding it and growing one of its tables each make the caller wait for every
// entry. They all ask for memory too, and unlike time that can be counted exactly.

import rekey { ChangingMap, WalkId }
import runtime
import sim
import tasks
import ./number_helpers { Numbers, begin, one_collision, plain_map, value_as_key }

const size = 5000

test "beginning a change reserves room for the new tables, and copies nothing" {
  var old_keys = Set<Int>(), by_new = Map<Int, Int>()
  room = sim.bytes_allocated(() => {
    old_keys.reserve(size)
    by_new.reserve(size)
  })

  var plain = plain_map(size), map = begin(0)
  asked = sim.bytes_allocated(() => map = Numbers.new(replace(edit plain, Map()), value_as_key))
  expect asked <= room and map.size() == size
}

test "no table grows while entries convert" {
  var map = begin(size)
  expect sim.bytes_allocated(() => {
    for key in 0..size / 2 { map.touch(key) }
    while map.progress().unconverted > 0 { map.convert(100) }
  }) == 0

  expect map.progress().converted == size
}

test "no table grows or is rebuilt, however often entries are renamed" {
  var map = begin(size)
  map.convert(size / 2)
  if each(false, true) { expect map.abandon(0) is none }
  expect sim.bytes_allocated(() => {
    for key in 0..4 * size { map.rename(key, key + size) }
  }) == 0
}

test "completing hands over the table that the entries are already in" {
  var map = begin(size), by_new = Map<Int, Int>()
  map.convert(size)
  expect sim.bytes_allocated(() => by_new = map.finish()) == 0
  expect by_new.size == size
}

test "abandoning moves entries back into the room that they left, and hands that table over" {
  var map = begin(size), by_old: Map<Int, Int>? = none
  map.convert(each(0, size / 2, size))
  expect sim.bytes_allocated(() => {
    while by_old is none { by_old = map.abandon(100) }
  }) == 0

  expect by_old == plain_map(size)
}

test "beginning a walk asks for no memory, and each page only for its own records" {
  var map = begin(size)
  map.convert(size / 2)
  var begun: WalkId? = none
  expect sim.bytes_allocated(() => begun = map.begin_walk()) == 0

  walk = try begun
  first = sim.bytes_allocated(() => _ = map.next_page(walk, 10))
  expect first < 2000
  for _ in 1..size / 10 {
    expect sim.bytes_allocated(() => _ = map.next_page(walk, 10)) == first
  }
}

// Returns the bytes that each way of listing asks for, to show `wanted` entries of a collision.
fn bytes_to_list(map: Numbers, wanted: Size) -> (Int, Int) {
  by_search = sim.bytes_allocated(() => _ = map.collisions(1, max_entries: wanted))
  by_key = sim.bytes_allocated(() => _ = map.colliding_on(0, max_entries: wanted))
  (by_search, by_key)
}

test "a listing asks for no more memory because its collision has more entries" (
  wanted: u8,
  more: u8,
) {
  least = max(Int(wanted), 2)
  expect bytes_to_list(one_collision(least + more), wanted)
    == bytes_to_list(one_collision(least), wanted)
}

// A value this large dwarfs the tables, so the bytes that are asked for count its copies.
const file_size = 100_000

type Files = ChangingMap<Int, Int, List<u8>>

fn in_pairs(old_key: Int, _contents: List<u8>) -> Int { old_key / 2 }

fn eight_files_in_a_walk() -> (Files, WalkId) {
  by_old = Map.of(List.filled_by(8, key => key), key => (key, List.filled(file_size, u8(0))))
  var files = Files.new(by_old, in_pairs), walk: WalkId? = none
  expect copies(() => walk = files.begin_walk()) == 0
  (files, walk else never)
}

fn copies<E>(work: fn() fails E) -> Int fails E { sim.bytes_allocated(work) / file_size }

test "a call that only moves entries copies no value for a walk" {
  var (files, walk) = eight_files_in_a_walk()
  expect copies(() => {
    files.touch(0)
    files.reinstate(2, 0)
    files.convert(8)
    expect files.keep_only(4, [4]) fails :wrong_names
    files.assign_key(4, 9)
    expect files.update_by_new(0, (edit contents) => contents[0] = 1) fails :collision
    expect files.abandon(7) is none
  }) == 0

  expect copies(() => _ = files.next_page(walk, 8)) == 8
}

test "a walk copies each value once, at its first write or removal or else at its page" {
  var (files, walk) = eight_files_in_a_walk()
  files.convert(8)
  expect copies(() => {
    for _ in 0..3 { expect files.update(0, (edit contents) => contents[0] += 1) }
  }) == 1

  expect copies(() => _ = files.put(1, [])) == 1
  expect copies(() => _ = files.remove(2)) == 1
  expect copies(() => _ = files.keep_only(4, [4, 5])) == 1
  expect copies(() => _ = files.next_page(walk, 8)) == 4
}

test "a walk copies a value at its first rename, unless that's refused or keeps the name" {
  var (files, walk) = eight_files_in_a_walk()
  expect copies(() => {
    expect files.rename(0, 1) fails :name_taken
    expect files.rename(0, 8) fails :would_move
    files.rename(0, 0)
  }) == 0

  expect copies(() => {
    for (from, to) in [(0, 8), (8, 0), (0, 9)] { files.rename(from, to, may_move: true) }
  }) == 1

  expect copies(() => _ = files.next_page(walk, 8)) == 7
}

test "a write copies nothing if the walk has given its entry, or never will" {
  var (files, walk) = eight_files_in_a_walk()
  files.put(8, List.filled(file_size, u8(0)))
  given = files.next_page(walk, 1).records[0].old_key
  expect copies(() => {
    for key in [given, 8] { expect files.update(key, (edit contents) => contents[0] = 1) }
  }) == 0
}

// Returns how many bytes of the heap the change that `make` returns is holding.
fn bytes_held<E: Copy>(make: fn() -> Numbers fails E) -> Int {
  // The runtime only counts what's left where there's a limit.
  tasks.isolated(limits: tasks.Limits { memory: 64 << 20 }, () => {
    before = memory_left()
    map = make()
    held = before - memory_left()
    _ = take map
    held
  })
}

fn memory_left() -> Int {
  runtime.read(:memory_left) else panic("there's a limit on memory")
}

test "completing frees the table of old keys, even if the change itself is kept" {
  // This shows that the count sees a table.
  expect bytes_held(() => begin(size)) >= size * 16

  expect bytes_held(() => {
    var map = begin(size)
    map.convert(size)
    _ = map.finish()
    map
  }) == 0
}

fn churn(edit map: Numbers) {
  map.convert(size / 2)
  for key in 0..size by 3 { map.put(key, -key) }
  for key in 1..size by 3 { map.remove(key) }
  map.reinstate(2, 0)
}

type WalkEnding = last_page | stop_walk | stop_any_walk

test "a walk holds no memory once it's over or stopped" {
  without_walk = bytes_held(() => {
    var map = begin(size)
    churn(edit map)
    map
  })

  ending = each(WalkEnding.all)
  expect bytes_held(() => {
    var map = begin(size)
    walk = map.begin_walk()
    churn(edit map)
    match ending {
      :last_page => expect map.next_page(walk, size).is_over
      :stop_walk => map.stop_walk(walk)
      :stop_any_walk => map.stop_any_walk()
    }

    map
  }) == without_walk
}

test "a walk is dropped when the map is handed back" {
  expect bytes_held(() => {
    var map = begin(size)
    _ = map.begin_walk()
    churn(edit map)
    while map.abandon(100) is none {}
    map
  }) == 0
}

// With so few new keys, entries often collide.
type Number = Int where 0 <= it <= 7

fn from_table(old_key: Int, _value: Int, numbers: List<Number>) -> Int { numbers[old_key] }

test "a change that has ended holds no memory, whatever happened before" (
  numbers: List<Number>,
  first_batch: u8,
  rulings: u8,
  is_abandoned: Bool,
) {
  expect bytes_held(() => {
    var map = Numbers.new(plain_map(numbers.size), from_table(_, _, numbers))
    map.convert(first_batch)
    for found in map.collisions(rulings) { map.assign_key(found.old_keys[0], -1 - found.new_key) }

    if is_abandoned {
      while map.abandon(2) is none {}
    } else {
      map.convert(numbers.size)
      for found in map.collisions(numbers.size) {
        _ = map.keep_only(found.old_keys[0], found.old_keys)
      }

      _ = map.finish()
    }

    map
  }) == 0
}
