// Checks how long a key lasts once it's been assigned or reinstated.

import ./account_helpers { Account, Accounts, Overdrawn, converted, three_who_collide, unconverted }

test "an assigned key outlasts a write that leaves the number alone, but not a removal" {
  var map = three_who_collide()
  map.assign_key("ann", 3)
  map.put("ann", Account { number: 1, balance: 5 })
  expect map.get_by_new(3)?.balance == 5

  map.remove("ann")
  map.put("ann", Account { number: 7 })
  expect map.new_key_of("ann") == 7
}

fn bo_assigned_9() -> Accounts {
  var map = converted([("ann", 8, 0), ("bo", 8, 0)])
  map.assign_key("bo", 9)
  map
}

test "an assigned key gives way when a write changes the entry's number" {
  var map = bo_assigned_9()
  expect map.update("bo", (edit account) => account.balance += 5)
  expect map.old_key_of(9) == "bo"

  map.put("bo", Account { number: 10 })
  expect map.old_key_of(10) == "bo" and map.get_by_new(9) is none
  expect map.finish().keys().sorted() == [8, 10]
}

test "an assignment ends for good, even if the number changes to the assigned key and back" {
  var map = bo_assigned_9()
  expect map.update("bo", (edit account) => account.number = 9)
  expect map.old_key_of(9) == "bo"

  expect map.update_by_new(9, (edit account) => account.number = 8)
  expect map.colliding_on(8).sorted() == ["ann", "bo"] and map.get_by_new(9) is none
  expect map.finish() fails :collisions(1)
}

test "an update that fails after changing the number ends the assignment too" {
  var map = bo_assigned_9()
  map.put("cy", Account { number: 10 })
  expect map.update_by_new(9, (edit account) => {
    account.number = 10
    fail Overdrawn {}
  }) fails Overdrawn {}

  expect map.colliding_on(10).sorted() == ["bo", "cy"]
  expect map.old_key_of(8) == "ann" and map.get_by_new(9) is none
}

test "a second assignment goes by the entry's number, and not by the key that it collided on" {
  var map = unconverted([("ann", 8, 0), ("bo", 8, 0), ("di", 9, 0)])
  for name in ["ann", "bo"] { map.touch(name) }
  map.assign_key("bo", 9)
  map.touch("di")
  expect map.colliding_on(9).sorted() == ["bo", "di"]

  map.assign_key("bo", 11)
  map.put("bo", Account { number: 8, balance: 5 })
  expect map.old_key_of(11) == "bo"
  expect map.finish() == Map.of_pairs([
    (8, Account { number: 8 }),
    (9, Account { number: 9 }),
    (11, Account { number: 8, balance: 5 }),
  ])
}

test "an assignment outlasts a ruling for its entry, and an update that ends on the same number" {
  var map = bo_assigned_9()
  map.put("di", Account { number: 9 })
  expect map.keep_only("bo", ["bo", "di"]).size == 1
  expect map.update("bo", (edit account) => {
    account.number = 10
    account.number -= 2
  })

  expect map.old_key_of(9) == "bo"
}

test "reinstating needs no collision, and converts that entry alone" {
  var map = unconverted([("ann", 8, 0), ("bo", 8, 0)])
  map.reinstate("bo", 9)
  expect map.old_key_of(9) == "bo" and map.new_key_of("ann") is none
}

test "an entry that's read before it's reinstated is under the function's key meanwhile" {
  var map = unconverted([("ann", 8, 50), ("bo", 8, 20)])
  bo = Account { number: 8, balance: 20 }
  expect map.get("bo") == bo
  expect map.old_key_of(8) == "bo" and map.get_by_new(8) == bo

  map.reinstate("bo", 9)
  map.convert(10)
  expect map.finish() == Map.of_pairs([(8, Account { number: 8, balance: 50 }), (9, bo)])
}

test "a reinstated key may be taken, and replaces an earlier assignment" {
  var map = bo_assigned_9()
  map.reinstate("bo", 8)
  expect map.colliding_on(8).sorted() == ["ann", "bo"] and map.get_by_new(9) is none
}

test "a reinstated key lasts until the entry's number changes from what it was then" {
  var map = bo_assigned_9()
  map.put("bo", Account { number: 10 })
  map.reinstate("bo", 9)
  map.put("bo", Account { number: 10, balance: 5 })
  expect map.old_key_of(9) == "bo"

  map.put("bo", Account { number: 8 })
  expect map.colliding_on(8).sorted() == ["ann", "bo"]
}

test "reinstating is refused once the change is abandoned, or else if there's no such entry" {
  var map = bo_assigned_9()
  expect map.reinstate("ed", 9) fails :no_such_entry
  expect map.abandon(0) is none
  expect map.reinstate(each("bo", "ed"), 9) fails :abandoned
}
