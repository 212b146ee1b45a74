// Completes and abandons a change.

import rekey { Progress }
import ./account_helpers { Account, Accounts, number_of, three_who_collide, unconverted }

test "completion is refused until every entry is converted and every collision is resolved" {
  var map = unconverted([("ann", 1, 0), ("anne", 1, 0), ("bo", 2, 0)])
  expect map.finish() fails :unconverted(3)
  map.convert(3)
  expect map.finish() fails :collisions(1)

  map.assign_key("anne", 3)
  by_number = map.finish()
  expect by_number.size == 3 and by_number[3] == Account { number: 1 }
  expect map.stage is :ended
}

test "a refusal to complete counts the collisions, and reports them before what's unconverted" {
  var map = unconverted([
    ("ann", 1, 0),
    ("anne", 1, 0),
    ("annie", 1, 0),
    ("bo", 2, 0),
    ("bob", 2, 0),
    ("cy", 3, 0),
  ])
  map.touch("ann")
  expect map.finish() fails :unconverted(5)

  for name in ["anne", "annie", "bo", "bob"] { map.touch(name) }
  expect map.finish() fails :collisions(2)
}

test "abandoning gives back every entry, with what was written to it" {
  var map = unconverted([("ann", 1, 0), ("anne", 1, 0), ("bo", 2, 0), ("cy", 3, 0)])
  for name in ["ann", "anne", "bo"] { map.touch(name) }
  expect map.update_by_new(2, (edit account) => account.balance = 5)

  by_name = try map.abandon(3)
  expect by_name.keys().sorted() == ["ann", "anne", "bo", "cy"] and by_name["bo"].balance == 5
  expect map.stage is :ended
}

test "while entries move back, old keys work and nothing converts" {
  var map = three_who_collide()
  expect map.abandon(1) is none
  expect map.get_by_new(1) fails :abandoned
  expect map.finish() fails :abandoned
  expect map.collisions(9).is_empty()
  expect map.keep_only("ann", ["ann", "anne", "annie"]) fails :not_in_collision

  map.convert(9)
  map.put("cy", Account { number: 3 })
  expect map.get("bo")?.number == 2
  expect map.update("ann", (edit account) => account.balance = 5)
  expect map.progress().unconverted == 2

  expect map.abandon(2) is none
  by_name = try map.abandon(1)
  expect by_name.size == 5 and by_name["ann"].balance == 5
}

test "while entries move back, progress counts the collisions that they've yet to leave" {
  var map = three_who_collide()
  expect map.abandon(0) is none
  expect map.progress() == Progress { unconverted: 0, converted: 1, set_aside: 3, collisions: 1 }

  // One entry at most is left to move back, and it takes two to collide.
  expect map.abandon(3) is none
  expect map.progress() == Progress { unconverted: 3, converted: 1, set_aside: 0, collisions: 0 }
}

test "abandoning before anything has converted returns the Map at once" {
  var map = unconverted([("ann", 1, 0)])
  expect map.abandon(0)?.size == 1 and map.stage is :ended
}

test "README.md's loop of batches ends at once if the change has been abandoned" {
  by_name = Map.of(List.filled_by(10, at => at), number => ("user {number}", Account { number }))
  var accounts = Accounts.new(by_name, number_of), batches = 0
  accounts.convert(5)
  expect accounts.abandon(1) is none

  while accounts.stage is :changing and accounts.progress().unconverted > 0 {
    accounts.convert(1000)
    batches += 1
  }

  expect batches == 0 and accounts.abandon(10) == by_name
}
