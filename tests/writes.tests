// Writes to entries through either key.

import rekey { ChangingMap }
import ./account_helpers { Account, Overdrawn, converted, unconverted }

test "a write through either key is seen through both" {
  var map = unconverted([("ann", 1, 0), ("bo", 2, 0)])
  expect map.update("ann", (edit account) => account.balance += 5)
  expect map.get_by_new(1)?.balance == 5

  expect map.update_by_new(1, (edit account) => account.balance += 2)
  expect map.peek("ann")?.balance == 7

  expect map.put("cy", Account { number: 3 }) is none
  expect map.remove_by_new(3) == Account { number: 3 } and map.peek("cy") is none

  expect map.remove("ann")?.balance == 7
  expect map.get_by_new(1) fails :not_yet_known
}

test "a write that changes an entry's new key moves it, into a collision or out of one" {
  var map = converted([("ann", 1, 0), ("bo", 2, 0)])
  expect map.put("bo", Account { number: 1 }) == Account { number: 2 }
  expect map.get_by_new(2) is none
  expect map.update_by_new(1, (edit account) => account.balance = 9) fails :collision
  expect map.remove_by_new(1) fails :collision

  expect map.update("ann", (edit account) => account.number = 3)
  expect map.old_key_of(1) == "bo" and map.old_key_of(3) == "ann"
}

test "an update that fails partway still leaves the entry under the right key" {
  var map = converted([("ann", 1, 0)])
  expect map.update_by_new(1, (edit account) => {
    account.number = 2
    fail Overdrawn {}
  }) fails Overdrawn {}

  expect map.get_by_new(1) is none and map.old_key_of(2) == "ann"
}

unique type Session { number: Int }

fn session_number(_name: Str, session: Session) -> Int { session.number }

test "values needn't be copyable" {
  var map = ChangingMap<Text, Int, Session>.new(Map(), session_number)
  expect map.put("ann", Session { number: 1 }) is none
  expect map.put("anne", Session { number: 1 }) is none
  expect map.remove("ann")?.number == 1 and map.get_by_new(1)?.number == 1

  map.reinstate("anne", 2)
  map.stop_any_walk()
  expect map.update("anne", (edit session) => session.number = 1)
  map.rename("anne", "annie")
  expect map.finish().get(2)?.number == 1
}
