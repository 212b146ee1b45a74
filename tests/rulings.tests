// Lists collisions, and rules on them.

import ./account_helpers { Account, converted, three_who_collide, unconverted }

test "collisions are listed a few at a time" {
  var map = three_who_collide()
  map.put("bob", Account { number: 2 })
  expect map.collisions(0).is_empty() and map.collisions(1).size == 1
  expect map.collisions(9).map(found => (found.new_key, found.old_keys.sorted())).sorted()
    == [(1, ["ann", "anne", "annie"]), (2, ["bo", "bob"])]

  expect map.colliding_on(2).sorted() == ["bo", "bob"] and map.colliding_on(3).is_empty()
}

test "no more collisions are listed than were asked for" {
  var map = unconverted([])
  for at in 0..10 { map.put("user {at}", Account { number: at / 2 }) }

  limit = each(0..=6)
  listed = map.collisions(limit)
  expect listed.size == min(limit, 5)
  expect Set.of(listed.map(found => found.new_key)).size == listed.size
}

test "a listing can be limited, and a ruling can't go by part of one" {
  var map = converted([("ann", 8, 0), ("bo", 8, 0), ("cy", 8, 0)])
  (max_entries, expected) = each((0, 0), (2, 2), (10, 3))
  found = map.collisions(1, max_entries)[0]
  expect found.new_key == 8 and found.size == 3 and map.collision_size(8) == 3
  for names in [found.old_keys, map.colliding_on(8, max_entries)] {
    expect names.size == expected and ["ann", "bo", "cy"].count(name => names.has(name)) == expected
  }

  two = map.colliding_on(8, max_entries: 2)
  expect map.keep_only(two[0], two) fails :wrong_names
}

test "a ruling for one entry hands back its rivals" {
  var map = three_who_collide()
  losers = map.keep_only("anne", ["ann", "anne", "annie"])
  expect losers.map(((name, _)) => name).sorted() == ["ann", "annie"]
  expect map.old_key_of(1) == "anne" and map.size() == 2

  expect map.keep_only("anne", ["anne"]) fails :not_in_collision
  expect map.keep_only("nobody", []) fails :not_in_collision
}

test "a ruling doesn't remove an entry that joined the collision after it was listed" {
  var map = unconverted([("bo", 8, 20), ("cy", 8, 30), ("di", 8, 900)])
  for name in ["bo", "cy"] { map.touch(name) }
  expect map.colliding_on(8).sorted() == ["bo", "cy"]
  map.convert(1)

  expect map.keep_only("bo", ["bo", "cy"]) fails :wrong_names
  expect map.colliding_on(8).sorted() == ["bo", "cy", "di"]
  cy = Account { number: 8, balance: 30 }
  di = Account { number: 8, balance: 900 }
  expect map.peek("bo")?.balance == 20 and map.peek("cy") == cy and map.peek("di") == di

  losers = map.keep_only("bo", ["di", "bo", "cy", "di"])
  expect losers.sorted_by(((name, _)) => name) == [("cy", cy), ("di", di)]
  expect map.old_key_of(8) == "bo"
}

test "a ruling doesn't follow its winner into another collision" {
  var map = converted([("bo", 8, 20), ("cy", 8, 30), ("ed", 9, 900)])
  expect map.colliding_on(8).sorted() == ["bo", "cy"]
  expect map.update("bo", (edit account) => account.number = 9)

  expect map.keep_only("bo", ["bo", "cy"]) fails :wrong_names
  expect map.keep_only("bo", ["bo", "cy", "ed"]) fails :wrong_names
  expect map.keep_only("bo", ["ed"]) fails :wrong_names
  expect map.keep_only("cy", ["bo", "cy"]) fails :not_in_collision
  expect map.keep_only("bo", ["bo", "ed"]) == [("ed", Account { number: 9, balance: 900 })]
}

test "a ruling goes by names, even if another entry has taken one since the listing" {
  var map = converted([("bo", 8, 20), ("cy", 8, 30)])
  seen = map.colliding_on(8)
  expect seen.sorted() == ["bo", "cy"]
  map.remove("cy")
  map.put("cy", Account { number: 8, balance: 900 })

  expect map.keep_only("bo", seen) == [("cy", Account { number: 8, balance: 900 })]
  expect map.finish() == Map.of_pairs([(8, Account { number: 8, balance: 20 })])
}

test "a ruling can only give an entry a key that's free" {
  var map = three_who_collide()
  expect map.assign_key("ann", 1) fails :key_taken
  expect map.assign_key("ann", 2) fails :key_taken
  expect map.assign_key("bo", 3) fails :not_in_collision

  map.assign_key("ann", 3)
  expect map.get_by_new(1) fails :collision
  map.assign_key("anne", 4)
  expect map.old_key_of(3) == "ann" and map.old_key_of(4) == "anne" and map.old_key_of(1) == "annie"
}
