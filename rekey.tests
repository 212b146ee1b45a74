import sim
import tasks
import ./tests/accounts { Account, Accounts, Overdrawn, converted, unconverted }

fn three_who_collide() -> Accounts {
  converted([("ann", 1, 0), ("anne", 1, 0), ("annie", 1, 0), ("bo", 2, 0)])
}

test "collisions are listed a few at a time" {
  var map = three_who_collide()
  map.put("bob", Account { number: 2 })
  expect map.collisions(0).is_empty() and map.collisions(1).size == 1
  expect map.collisions(9).map(found => (found.new_key, found.old_keys.sorted())).sorted()
    == [(1, ["ann", "anne", "annie"]), (2, ["bo", "bob"])]

  expect map.colliding_on(2).sorted() == ["bo", "bob"] and map.colliding_on(3).is_empty()
}

test "no more collisions are listed than were asked for" {
  var map = unconverted([])
  for at in 0..10 { map.put("user {at}", Account { number: at / 2 }) }

  limit = each(0..=6)
  listed = map.collisions(limit)
  expect listed.size == min(limit, 5)
  expect Set.of(listed.map(found => found.new_key)).size == listed.size
}

test "a listing can be limited, and a ruling can't go by part of one" {
  var map = converted([("ann", 8, 0), ("bo", 8, 0), ("cy", 8, 0)])
  (max_entries, expected) = each((0, 0), (2, 2), (10, 3))
  found = map.collisions(1, max_entries)[0]
  expect found.new_key == 8 and found.size == 3 and map.collision_size(8) == 3
  for names in [found.old_keys, map.colliding_on(8, max_entries)] {
    expect names.size == expected and ["ann", "bo", "cy"].count(name => names.has(name)) == expected
  }

  two = map.colliding_on(8, max_entries: 2)
  expect map.keep_only(two[0], two) fails :wrong_names
}

test "a ruling for one entry hands back its rivals" {
  var map = three_who_collide()
  losers = map.keep_only("anne", ["ann", "anne", "annie"])
  expect losers.map(((name, _)) => name).sorted() == ["ann", "annie"]
  expect map.old_key_of(1) == "anne" and map.size() == 2

  expect map.keep_only("anne", ["anne"]) fails :not_in_collision
  expect map.keep_only("nobody", []) fails :not_in_collision
}

test "a ruling doesn't remove an entry that joined the collision after it was listed" {
  var map = unconverted([("bo", 8, 20), ("cy", 8, 30), ("di", 8, 900)])
  for name in ["bo", "cy"] { map.touch(name) }
  expect map.colliding_on(8).sorted() == ["bo", "cy"]
  map.convert(1)

  expect map.keep_only("bo", ["bo", "cy"]) fails :wrong_names
  expect map.colliding_on(8).sorted() == ["bo", "cy", "di"]
  cy = Account { number: 8, balance: 30 }
  di = Account { number: 8, balance: 900 }
  expect map.peek("bo")?.balance == 20 and map.peek("cy") == cy and map.peek("di") == di

  losers = map.keep_only("bo", ["di", "bo", "cy", "di"])
  expect losers.sorted_by(((name, _)) => name) == [("cy", cy), ("di", di)]
  expect map.old_key_of(8) == "bo"
}

test "a ruling doesn't follow its winner into another collision" {
  var map = converted([("bo", 8, 20), ("cy", 8, 30), ("ed", 9, 900)])
  expect map.colliding_on(8).sorted() == ["bo", "cy"]
  expect map.update("bo", (edit account) => account.number = 9)

  expect map.keep_only("bo", ["bo", "cy"]) fails :wrong_names
  expect map.keep_only("bo", ["bo", "cy", "ed"]) fails :wrong_names
  expect map.keep_only("bo", ["ed"]) fails :wrong_names
  expect map.keep_only("cy", ["bo", "cy"]) fails :not_in_collision
  expect map.keep_only("bo", ["bo", "ed"]) == [("ed", Account { number: 9, balance: 900 })]
}

test "a ruling goes by names, even if another entry has taken one since the listing" {
  var map = converted([("bo", 8, 20), ("cy", 8, 30)])
  seen = map.colliding_on(8)
  expect seen.sorted() == ["bo", "cy"]
  map.remove("cy")
  map.put("cy", Account { number: 8, balance: 900 })

  expect map.keep_only("bo", seen) == [("cy", Account { number: 8, balance: 900 })]
  expect map.finish() == Map.of_pairs([(8, Account { number: 8, balance: 20 })])
}

test "a ruling can only give an entry a key that's free" {
  var map = three_who_collide()
  expect map.assign_key("ann", 1) fails :key_taken
  expect map.assign_key("ann", 2) fails :key_taken
  expect map.assign_key("bo", 3) fails :not_in_collision

  map.assign_key("ann", 3)
  expect map.get_by_new(1) fails :collision
  map.assign_key("anne", 4)
  expect map.old_key_of(3) == "ann" and map.old_key_of(4) == "anne" and map.old_key_of(1) == "annie"
}

test "an assigned key outlasts a write that leaves the number alone, but not a removal" {
  var map = three_who_collide()
  map.assign_key("ann", 3)
  map.put("ann", Account { number: 1, balance: 5 })
  expect map.get_by_new(3)?.balance == 5

  map.remove("ann")
  map.put("ann", Account { number: 7 })
  expect map.new_key_of("ann") == 7
}

fn bo_assigned_9() -> Accounts {
  var map = converted([("ann", 8, 0), ("bo", 8, 0)])
  map.assign_key("bo", 9)
  map
}

test "an assigned key gives way when a write changes the entry's number" {
  var map = bo_assigned_9()
  expect map.update("bo", (edit account) => account.balance += 5)
  expect map.old_key_of(9) == "bo"

  map.put("bo", Account { number: 10 })
  expect map.old_key_of(10) == "bo" and map.get_by_new(9) is none
  expect map.finish().keys().sorted() == [8, 10]
}

test "an assignment ends for good, even if the number changes to the assigned key and back" {
  var map = bo_assigned_9()
  expect map.update("bo", (edit account) => account.number = 9)
  expect map.old_key_of(9) == "bo"

  expect map.update_by_new(9, (edit account) => account.number = 8)
  expect map.colliding_on(8).sorted() == ["ann", "bo"] and map.get_by_new(9) is none
  expect map.finish() fails :collisions(1)
}

test "an update that fails after changing the number ends the assignment too" {
  var map = bo_assigned_9()
  map.put("cy", Account { number: 10 })
  expect map.update_by_new(9, (edit account) => {
    account.number = 10
    fail Overdrawn {}
  }) fails Overdrawn {}

  expect map.colliding_on(10).sorted() == ["bo", "cy"]
  expect map.old_key_of(8) == "ann" and map.get_by_new(9) is none
}

test "a second assignment goes by the entry's number, and not by the key that it collided on" {
  var map = unconverted([("ann", 8, 0), ("bo", 8, 0), ("di", 9, 0)])
  for name in ["ann", "bo"] { map.touch(name) }
  map.assign_key("bo", 9)
  map.touch("di")
  expect map.colliding_on(9).sorted() == ["bo", "di"]

  map.assign_key("bo", 11)
  map.put("bo", Account { number: 8, balance: 5 })
  expect map.old_key_of(11) == "bo"
  expect map.finish() == Map.of_pairs([
    (8, Account { number: 8 }),
    (9, Account { number: 9 }),
    (11, Account { number: 8, balance: 5 }),
  ])
}

test "an assignment outlasts a ruling for its entry, and an update that ends on the same number" {
  var map = bo_assigned_9()
  map.put("di", Account { number: 9 })
  expect map.keep_only("bo", ["bo", "di"]).size == 1
  expect map.update("bo", (edit account) => {
    account.number = 10
    account.number -= 2
  })

  expect map.old_key_of(9) == "bo"
}

test "reinstating needs no collision, and converts that entry alone" {
  var map = unconverted([("ann", 8, 0), ("bo", 8, 0)])
  map.reinstate("bo", 9)
  expect map.old_key_of(9) == "bo" and map.new_key_of("ann") is none
}

test "an entry that's read before it's reinstated is under the function's key meanwhile" {
  var map = unconverted([("ann", 8, 50), ("bo", 8, 20)])
  bo = Account { number: 8, balance: 20 }
  expect map.get("bo") == bo
  expect map.old_key_of(8) == "bo" and map.get_by_new(8) == bo

  map.reinstate("bo", 9)
  map.convert(10)
  expect map.finish() == Map.of_pairs([(8, Account { number: 8, balance: 50 }), (9, bo)])
}

test "a reinstated key may be taken, and replaces an earlier assignment" {
  var map = bo_assigned_9()
  map.reinstate("bo", 8)
  expect map.colliding_on(8).sorted() == ["ann", "bo"] and map.get_by_new(9) is none
}

test "a reinstated key lasts until the entry's number changes from what it was then" {
  var map = bo_assigned_9()
  map.put("bo", Account { number: 10 })
  map.reinstate("bo", 9)
  map.put("bo", Account { number: 10, balance: 5 })
  expect map.old_key_of(9) == "bo"

  map.put("bo", Account { number: 8 })
  expect map.colliding_on(8).sorted() == ["ann", "bo"]
}

test "reinstating is refused once the change is abandoned, or else if there's no such entry" {
  var map = bo_assigned_9()
  expect map.reinstate("ed", 9) fails :no_such_entry
  expect map.abandon(0) is none
  expect map.reinstate(each("bo", "ed"), 9) fails :abandoned
}

test "completion is refused until every entry is converted and every collision is resolved" {
  var map = unconverted([("ann", 1, 0), ("anne", 1, 0), ("bo", 2, 0)])
  expect map.finish() fails :unconverted(3)
  map.convert(3)
  expect map.finish() fails :collisions(1)

  map.assign_key("anne", 3)
  by_number = map.finish()
  expect by_number.size == 3 and by_number[3] == Account { number: 1 }
  expect map.stage is :ended
}

test "a refusal to complete counts the collisions, and reports them before what's unconverted" {
  var map = unconverted([
    ("ann", 1, 0),
    ("anne", 1, 0),
    ("annie", 1, 0),
    ("bo", 2, 0),
    ("bob", 2, 0),
    ("cy", 3, 0),
  ])
  map.touch("ann")
  expect map.finish() fails :unconverted(5)

  for name in ["anne", "annie", "bo", "bob"] { map.touch(name) }
  expect map.finish() fails :collisions(2)
}

type Method =
  | size
  | progress
  | convert
  | touch
  | get
  | peek
  | new_key_of
  | get_by_new
  | old_key_of
  | put
  | update
  | update_by_new
  | rename
  | remove
  | remove_by_new
  | collisions
  | colliding_on
  | collision_size
  | keep_only
  | assign_key
  | reinstate
  | begin_walk
  | next_page
  | stop_walk
  | stop_any_walk
  | finish
  | abandon

fn call(edit map: Accounts, method: Method) {
  match method {
    :size => _ = map.size()
    :progress => _ = map.progress()
    :convert => map.convert(1)
    :touch => map.touch("ann")
    :get => _ = map.get("ann")
    :peek => _ = map.peek("ann")
    :new_key_of => _ = map.new_key_of("ann")
    :get_by_new => _ = map.get_by_new(1)
    :old_key_of => _ = map.old_key_of(1)
    :put => _ = map.put("bo", Account { number: 2 })
    :update => _ = map.update("ann", (edit account) => account.balance = 5)
    :update_by_new => _ = map.update_by_new(1, (edit account) => account.balance = 5)
    :rename => map.rename("ann", "anna")
    :remove => _ = map.remove("ann")
    :remove_by_new => _ = map.remove_by_new(1)
    :collisions => _ = map.collisions(1)
    :colliding_on => _ = map.colliding_on(1)
    :collision_size => _ = map.collision_size(1)
    :keep_only => _ = map.keep_only("ann", ["ann"])
    :assign_key => map.assign_key("ann", 2)
    :reinstate => map.reinstate("ann", 2)
    :begin_walk => _ = map.begin_walk()
    :next_page => _ = map.next_page(WalkId { serial: 1 }, 1)
    :stop_walk => map.stop_walk(WalkId { serial: 1 })
    :stop_any_walk => map.stop_any_walk()
    :finish => _ = map.finish()
    :abandon => _ = map.abandon(1)
  }
}

test "a change that has ended panics, and doesn't report a miss or accept a write" {
  sim.allow_panics(1)
  is_abandoned = each(false, true)
  method = each(Method.all)
  expect tasks.isolated(() => {
    var map = unconverted([("ann", 1, 0)])
    map.convert(1)
    if is_abandoned { _ = map.abandon(1) } else { _ = map.finish() }
    call(edit map, method)
  }) fails tasks.StopReport { reason: :panic, .. }
}

test "abandoning gives back every entry, with what was written to it" {
  var map = unconverted([("ann", 1, 0), ("anne", 1, 0), ("bo", 2, 0), ("cy", 3, 0)])
  for name in ["ann", "anne", "bo"] { map.touch(name) }
  expect map.update_by_new(2, (edit account) => account.balance = 5)

  by_name = try map.abandon(3)
  expect by_name.keys().sorted() == ["ann", "anne", "bo", "cy"] and by_name["bo"].balance == 5
  expect map.stage is :ended
}

test "while entries move back, old keys work and nothing converts" {
  var map = three_who_collide()
  expect map.abandon(1) is none
  expect map.get_by_new(1) fails :abandoned
  expect map.finish() fails :abandoned
  expect map.collisions(9).is_empty()
  expect map.keep_only("ann", ["ann", "anne", "annie"]) fails :not_in_collision

  map.convert(9)
  map.put("cy", Account { number: 3 })
  expect map.get("bo")?.number == 2
  expect map.update("ann", (edit account) => account.balance = 5)
  expect map.progress().unconverted == 2

  expect map.abandon(2) is none
  by_name = try map.abandon(1)
  expect by_name.size == 5 and by_name["ann"].balance == 5
}

test "while entries move back, progress counts the collisions that they've yet to leave" {
  var map = three_who_collide()
  expect map.abandon(0) is none
  expect map.progress() == Progress { unconverted: 0, converted: 1, set_aside: 3, collisions: 1 }

  // One entry at most is left to move back, and it takes two to collide.
  expect map.abandon(3) is none
  expect map.progress() == Progress { unconverted: 3, converted: 1, set_aside: 0, collisions: 0 }
}

test "abandoning before anything has converted returns the Map at once" {
  var map = unconverted([("ann", 1, 0)])
  expect map.abandon(0)?.size == 1 and map.stage is :ended
}

test "each refusal explains itself" {
  expect "{Unfinished.collisions(1)}" == "1 collision still to resolve"
  expect "{Unfinished.unconverted(2)}" == "2 entries still to convert"
  expect "{Unfinished.abandoned}" == "the change has been abandoned"
  expect "{NoAnswer.not_yet_known}".contains("still unconverted")
  expect "{NoAnswer.collision}".contains("waiting for a ruling")
  expect "{NoAnswer.abandoned}".contains("only old keys work")
  expect "{ClosureFailure.nested(:no_answer(:abandoned))}"
    == "an update stopped partway: {NoAnswer.abandoned}"
  expect "{BadRuling.not_in_collision}".contains("isn't waiting")
  expect "{BadRuling.key_taken}".contains("already has that key")
  expect "{BadRuling.wrong_names}".contains("aren't the entries")
  expect "{Unfinished.walk_open}" == "a walk is still open"
  expect "{WalkRefusal.already_open}" == "another walk is still open"
  expect "{WalkRefusal.not_open}" == "that walk isn't open"
  expect "{NotReinstated.abandoned}" == "the change has been abandoned"
  expect "{NotReinstated.no_such_entry}" == "no entry has that old key"
  expect "{NotRenamed.no_such_entry}" == "no entry has that old key"
  expect "{NotRenamed.name_taken}" == "another entry already has that old key"
  expect "{NotRenamed.would_move}".contains("a different new key")
}
