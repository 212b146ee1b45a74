// Copying a map, rebuilding it and growing one of its tables each make the caller wait for every
// entry. They all ask for memory too, and unlike time that can be counted exactly.

import runtime
import sim
import tasks
import ./numbers { Numbers, begin, plain_map, value_as_key }

const size = 5000

test "beginning a change reserves room for the new tables, and copies nothing" {
  var old_keys = Set<Int>(), by_new = Map<Int, Int>()
  room = sim.bytes_allocated(() => {
    old_keys.reserve(size)
    by_new.reserve(size)
  })

  var plain = plain_map(size), map = begin(0)
  asked = sim.bytes_allocated(() => map = Numbers.new(replace(edit plain, Map()), value_as_key))
  expect asked <= room and map.size() == size
}

test "no table grows while entries convert" {
  var map = begin(size)
  expect sim.bytes_allocated(() => {
    for key in 0..size / 2 { map.touch(key) }
    while map.progress().unconverted > 0 { map.convert(100) }
  }) == 0

  expect map.progress().converted == size
}

test "completing hands over the table that the entries are already in" {
  var map = begin(size), by_new = Map<Int, Int>()
  map.convert(size)
  expect sim.bytes_allocated(() => by_new = map.finish()) == 0
  expect by_new.size == size
}

test "abandoning moves entries back into the room that they left, and hands that table over" {
  var map = begin(size), by_old: Map<Int, Int>? = none
  map.convert(each(0, size / 2, size))
  expect sim.bytes_allocated(() => {
    while by_old is none { by_old = map.abandon(100) }
  }) == 0

  expect by_old == plain_map(size)
}

// Returns how many bytes of the heap the change that `make` returns is holding.
fn bytes_held<E: Copy>(make: fn() -> Numbers fails E) -> Int {
  // The runtime only counts what's left where there's a limit.
  tasks.isolated(limits: tasks.Limits { memory: 64 << 20 }, () => {
    before = memory_left()
    map = make()
    held = before - memory_left()
    _ = take map
    held
  })
}

fn memory_left() -> Int {
  runtime.read(:memory_left) else panic("there's a limit on memory")
}

test "completing frees the table of old keys, even if the change itself is kept" {
  // This shows that the count sees a table.
  expect bytes_held(() => begin(size)) >= size * 16

  expect bytes_held(() => {
    var map = begin(size)
    map.convert(size)
    _ = map.finish()
    map
  }) == 0
}

// With so few new keys, entries often collide.
type Number = Int where 0 <= it <= 7

fn from_table(old_key: Int, _value: Int, numbers: List<Number>) -> Int { numbers[old_key] }

test "a change that has ended holds no memory, whatever happened before" (
  numbers: List<Number>,
  first_batch: u8,
  rulings: u8,
  is_abandoned: Bool,
) {
  expect bytes_held(() => {
    var map = Numbers.new(plain_map(numbers.size), from_table(_, _, numbers))
    map.convert(first_batch)
    for found in map.collisions(rulings) { map.assign_key(found.old_keys[0], -1 - found.new_key) }

    if is_abandoned {
      while map.abandon(2) is none {}
    } else {
      map.convert(numbers.size)
      for found in map.collisions(numbers.size) { _ = map.keep_only(found.old_keys[0]) }
      _ = map.finish()
    }

    map
  }) == 0
}
