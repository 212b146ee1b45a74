// Copying a map, rebuilding it and growing one of its tables each make the caller wait for every
// entry. They all ask for memory too, and unlike time that can be counted exactly.

import sim
import ./numbers { Numbers, begin, plain_map, value_as_key }

const size = 5000

test "beginning a change reserves room for the new tables, and copies nothing" {
  var old_keys = Set<Int>(), by_new = Map<Int, Int>()
  room = sim.bytes_allocated(() => {
    old_keys.reserve(size)
    by_new.reserve(size)
  })

  var plain = plain_map(size), map = begin(0)
  asked = sim.bytes_allocated(() => map = Numbers.new(replace(edit plain, Map()), value_as_key))
  expect asked <= room and map.size() == size
}

test "no table grows while entries convert" {
  var map = begin(size)
  expect sim.bytes_allocated(() => {
    for key in 0..size / 2 { map.touch(key) }
    while map.progress().unconverted > 0 { map.convert(100) }
  }) == 0

  expect map.progress().converted == size
}

test "completing hands over the table that the entries are already in" {
  var map = begin(size), by_new = Map<Int, Int>()
  map.convert(size)
  expect sim.bytes_allocated(() => by_new = map.finish()) == 0
  expect by_new.size == size
}

test "abandoning moves entries back into the room that they left, and hands that table over" {
  var map = begin(size), by_old: Map<Int, Int>? = none
  map.convert(each(0, size / 2, size))
  expect sim.bytes_allocated(() => {
    while by_old is none { by_old = map.abandon(100) }
  }) == 0

  expect by_old == plain_map(size)
}
