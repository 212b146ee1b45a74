#!/bin/sh
# Checks that no call does work in proportion to the size of the map. It uses the count of work that
# `stet eval --cost` gives, which unlike a time is the same on every run.

set -eu

# Reads lines for `stet eval`. One at the margin sets up a map, and each that's indented under it
# makes a call on its own copy. That has to be true, and to take no more work than the argument.
check() {
  lines=$(cat)
  calls=$(printf '%s\n' "$lines" | grep -c '^  ')
  printed=$(printf '%s\n' "$lines" | stet eval tests/number_helpers.tests --cost 2>&1) || true
  printf '%s\n' "$printed" | awk -v limit="$1" -v calls="$calls" '
    $1 != "cost:" { line = $0; print; next }
    line !~ /^  / { setup = $2; next }
    { work = $2 - setup; print "      " work " units of work" }
    line ~ / => true$/ && work <= limit { passed += 1; next }
    { print "FAILED: that should be true, in at most " limit " units" }
    END { if (passed != calls) { print "FAILED: " passed + 0 " of " calls " calls passed"; exit 1 } }
  '
}

# Visiting an entry takes at least one unit, and converting one takes about 300. So this limit has
# room for a batch of ten, but not for a pass over any of the tables.
check 9000 <<'END'
var plain = plain_map(100_000)
  Numbers.new(replace(edit plain, Map()), value_as_key).size() == 100_000
var map = midway()
  map.size() == 100_000 and map.progress().collisions == 10_001
  map.convert(10); map.progress().unconverted == 39_990
  map.touch(90_000); map.new_key_of(90_000) == 90_000
  map.get(90_000) == 90_000 and map.peek(50_000) == 40_000
  map.get_by_new(10_000) == 10_000 and map.old_key_of(10_000) == 10_000
  map.get_by_new(90_000) fails :not_yet_known
  map.get_by_new(40_000) fails :collision
  map.put(-1, -1) is none and map.put(90_000, 40_000) == 90_000
  map.update(50_000, (edit value) => value = 10_000)
  map.update_by_new(10_000, (edit value) => value = -1)
  [10_000, 30_000, 50_000, 90_000].all(key => map.remove(key) is not none)
  map.remove_by_new(10_000) == 10_000
  for key in [10_000, 30_000, 50_000, 90_000] { map.rename(key, -key) }; map.peek(-90_000) == 90_000
  map.collisions(3).size == 3 and map.colliding_on(30_000).size == 2
  map.keep_only(30_000, [30_000, 30_001]).size == 1
  map.keep_only(40_000, [40_000, 40_001]) fails :wrong_names
  map.assign_key(50_000, -1); map.old_key_of(-1) == 50_000
  map.assign_key(50_000, -1); _ = map.put(50_000, -2); map.old_key_of(-2) == 50_000
  map.reinstate(90_000, 40_000); map.new_key_of(90_000) == 40_000
  map.finish() fails :collisions(10_001)
  map.abandon(10) is none
  walk = map.begin_walk(); map.next_page(walk, 10).records.size == 10
var map = midway(); walk = map.begin_walk(); map.convert(20_000); _ = map.put(0, -1)
  map.next_page(walk, 10).records.size == 10
  map.convert(5); map.progress().unconverted == 19_995
  map.put(-1, -1) is none and map.update(50_000, (edit value) => value = 10_000)
  [10_000, 30_000, 50_000].all(key => map.remove(key) is not none)
  map.reinstate(10_000, 40_000); map.new_key_of(10_000) == 40_000
  for key in [10_000, 30_000, 50_000] { map.rename(key, -key) }; map.peek(-50_000) == 40_000
  map.abandon(5) is none
var map = midway(); walk = map.begin_walk(); _ = map.next_page(walk, 99_990)
  map.next_page(walk, 10).is_over
var map = midway(); _ = map.abandon(30_000)
  map.abandon(10) is none
  map.put(-1, -1) is none and map.update(20_000, (edit value) => value = -1)
  map.get(20_000) == 20_000 and map.remove(20_000) == 20_000
  for key in [20_000, 90_000] { map.rename(key, -key) }; map.peek(-20_000) == 20_000
var map = midway(); _ = map.abandon(59_990)
  map.abandon(10)?.size == 100_000
var map = one_collision(100_000)
  map.assign_key(map.collisions(1, max_entries: 1)[0].old_keys[0], 1); map.progress().converted == 1
  map.colliding_on(0, max_entries: 10).size == 10 and map.collision_size(0) == 100_000
var map = begin(100_000); map.convert(100_000)
  map.get_by_new(-1) is none
  map.finish().size == 100_000
END

# One of the first conversions sets up the new tables. That does grow with the map, but has to stay
# a small part of the 30 million units that converting it takes.
check 500000 <<'END'
var map = begin(100_000)
  map.convert(100); map.progress().converted == 100
END
