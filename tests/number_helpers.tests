// Builds maps of Ints, of any size, for other tests and for test/work.sh. An Int owns no memory, so
// with these keys and values, only the tables cost anything.

import rekey { ChangingMap }

pub type Numbers = ChangingMap<Int, Int, Int>

pub fn value_as_key(_old_key: Int, value: Int) -> Int { value }

// Each key is its own value, so nothing will collide.
pub fn plain_map(size: Size) -> Map<Int, Int> {
  var map = Map<Int, Int>()
  for key in 0..size { map[key] = key }
  map
}

pub fn begin(size: Size) -> Numbers { Numbers.new(plain_map(size), value_as_key) }

// Every entry has landed on 0.
pub fn one_collision(size: Size) -> Numbers {
  var map = begin(size)
  for key in 0..size { map.put(key, 0) }
  map
}

// Of 100,000 entries, the first 20,000 are converted, the next 20,000 collide in pairs, and the
// next 20,000 are all in one collision. The rest are unconverted.
pub fn midway() -> Numbers {
  var map = begin(100_000)
  for key in 0..20_000 { map.touch(key) }
  for key in 20_000..40_000 { map.put(key, key - key % 2) }
  for key in 40_000..60_000 { map.put(key, 40_000) }
  map
}
