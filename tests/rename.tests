// Renames entries while a change runs.

import rekey { ChangingMap }
import ./account_helpers { Account, Accounts, by_name, converted, unconverted }

test "a renamed entry answers to its second name and its number, and not to its first name" {
  var map = converted([("ann", 7, 50), ("bo", 8, 20)])
  map.rename("ann", "anna")

  anna = Account { number: 7, balance: 50 }
  expect map.get("anna") == anna and map.get_by_new(7) == anna
  expect map.old_key_of(7) == "anna" and map.get("ann") is none
  expect map.finish() == Map.of_pairs([(7, anna), (8, Account { number: 8, balance: 20 })])
}

test "a rename converts that entry and no other" {
  var map = unconverted([("ann", 7, 50), ("bo", 8, 20)])
  map.rename("ann", "anna")
  expect map.get_by_new(7) == Account { number: 7, balance: 50 }
  expect map.get_by_new(8) fails :not_yet_known
  expect "{map.progress()}" == "1 of 2 converted, 0 set aside in 0 collisions"
}

test "an assigned key goes with the entry, and doesn't stay with the name" {
  var map = converted([("ann", 8, 0), ("bo", 8, 0)])
  map.assign_key("bo", 9)
  map.rename("bo", "rob")
  expect map.update("rob", (edit account) => account.balance = 5)
  expect map.old_key_of(9) == "rob" and map.old_key_of(8) == "ann"
  expect map.get_by_new(9) == Account { number: 8, balance: 5 }

  expect map.put("bo", Account { number: 8, balance: 1 }) is none
  expect map.colliding_on(8).sorted() == ["ann", "bo"] and map.old_key_of(9) == "rob"

  expect map.update("rob", (edit account) => account.number = 10)
  expect map.old_key_of(10) == "rob" and map.get_by_new(9) is none
}

test "an entry that's set aside stays in its collision, under its second name" {
  var map = converted([("bo", 8, 20), ("cy", 8, 30)])
  map.rename("cy", "cyd")
  expect map.collisions(9).map(found => (found.new_key, found.old_keys.sorted()))
    == [(8, ["bo", "cyd"])]

  expect map.get_by_new(8) fails :collision
  expect map.keep_only("cy", ["bo", "cy"]) fails :not_in_collision
  expect map.keep_only("bo", ["bo", "cy"]) fails :wrong_names
  expect map.keep_only("cyd", ["bo", "cyd"]) == [("bo", Account { number: 8, balance: 20 })]
}

test "a refusal says why and changes nothing, and renaming to the same name only converts" {
  rows = [("ann", 7, 50), ("bo", 8, 20), ("di", 9, 40)]
  var map = unconverted(rows)
  map.touch("ann")
  expect map.rename("ann", "bo") fails :name_taken
  expect map.rename("di", "ann") fails :name_taken
  expect map.rename("ed", "ann") fails :no_such_entry
  expect map.rename("ed", "ed") fails :no_such_entry
  for name, account in by_name(rows) { expect map.peek(name) == account }
  expect "{map.progress()}" == "1 of 3 converted, 0 set aside in 0 collisions"

  map.rename("di", "di")
  expect "{map.progress()}" == "2 of 3 converted, 0 set aside in 0 collisions"
  expect map.old_key_of(9) == "di"
}

test "abandoning hands back each entry under its latest name" {
  var map = converted([("ann", 7, 50), ("bo", 8, 20), ("cy", 9, 30)])
  expect map.abandon(1) is none
  progress = map.progress()
  map.rename("ann", "anna")
  map.rename("bo", "ann")
  map.rename("cy", "cyd")
  expect map.progress() == progress
  expect map.abandon(10) == by_name([("anna", 7, 50), ("ann", 8, 20), ("cyd", 9, 30)])
}

fn name_size(name: Str, _account: Account) -> Int { name.size }

test "a rename that's allowed to move an entry does so as any write would" {
  var map = Accounts.new(by_name([("ann", 0, 0), ("bo", 0, 0), ("cy", 0, 0)]), name_size)
  map.convert(3)
  map.assign_key("bo", 9)
  map.rename("bo", "ed")
  expect map.old_key_of(9) == "ed"

  expect map.rename("ed", "rob") fails :would_move
  expect map.old_key_of(9) == "ed"

  map.rename("ed", "rob", may_move: true)
  expect map.colliding_on(3).sorted() == ["ann", "rob"] and map.get_by_new(9) is none

  // The assignment has ended for good.
  map.rename("rob", "bo", may_move: true)
  expect map.colliding_on(2).sorted() == ["bo", "cy"] and map.old_key_of(3) == "ann"
}

fn look_up(name: Str, _balance: Int, numbers: Map<Text, Int>) -> Int { numbers.get(name) else 0 }

// Ann has 50 and Bo has 20. A table gives them the numbers 7 and 8, and anyone else 0.
fn numbered_by_table() -> ChangingMap<Text, Int, Int> {
  numbers = Map<Text, Int>.of_pairs([("ann", 7), ("bo", 8)])
  ChangingMap.new(Map.of_pairs([("ann", 50), ("bo", 20)]), look_up(_, _, numbers))
}

test "renames don't give one account's number to another" {
  var map = numbered_by_table()
  expect map.rename("ann", "anna") fails :would_move
  expect map.rename("bo", "ann") fails :name_taken
  map.convert(10)
  expect map.finish() == Map.of_pairs([(7, 50), (8, 20)])
}

test "a table's user can allow the move, and then reinstate the entry's number" {
  var map = numbered_by_table()
  expect map.rename("ann", "bo") fails :name_taken
  expect map.rename("ann", "anna") fails :would_move
  expect "{map.progress()}" == "0 of 2 converted, 0 set aside in 0 collisions"

  map.rename("ann", "anna", may_move: true)
  map.reinstate("anna", 7)

  // The table gives 0 for both of these names.
  map.rename("anna", "annie")
  expect map.old_key_of(7) == "annie"

  // This is refused even though the table's key for Ann is the one that Annie has.
  expect map.rename("annie", "ann") fails :would_move
  map.convert(10)
  expect map.finish() == Map.of_pairs([(7, 50), (8, 20)])
}

test "README.md's way of renaming keeps each number, even when one name goes to another entry" {
  var map = numbered_by_table()
  map.put("cy", 30)
  for (from, to) in [("ann", "anna"), ("bo", "ann")] {
    map.touch(from)
    number: Int? = map.new_key_of(from)
    map.rename(from, to, may_move: true)
    map.reinstate(to, try number)
  }

  expect map.finish() == Map.of_pairs([(7, 50), (8, 20), (0, 30)])
}

test "while the change is being abandoned, a rename needn't be allowed to move" {
  var map = numbered_by_table()
  map.convert(2)
  expect map.abandon(1) is none
  map.rename("ann", "anna")
  expect map.abandon(10) == Map.of_pairs([("anna", 50), ("bo", 20)])
}
