// Converts entries, and looks them up by either key.

import rekey { Progress }
import ./account_helpers { Account, converted, unconverted }

test "an entry converts when it's touched, and not when it's peeked at" {
  var map = unconverted([("ann", 1, 0), ("bo", 2, 0)])
  expect map.peek("ann") == Account { number: 1 }
  expect map.get_by_new(1) fails :not_yet_known

  expect map.get("ann") == Account { number: 1 }
  expect map.get_by_new(1) == Account { number: 1 }
  expect map.new_key_of("ann") == 1 and map.old_key_of(1) == "ann"
  expect map.new_key_of("bo") is none and map.get("nobody") is none
}

test "a batch converts as many entries as it's asked to" {
  var map = unconverted([("ann", 1, 0), ("bo", 2, 0), ("cy", 3, 0)])
  map.convert(0)
  expect map.progress().unconverted == 3
  map.convert(2)
  expect map.progress() == Progress { unconverted: 1, converted: 2, set_aside: 0, collisions: 0 }
  map.convert(1_000_000_000_000)
  expect map.progress().converted == 3 and map.size() == 3
}

test "a miss is only definite once every entry is converted" {
  var map = unconverted([("ann", 1, 0), ("bo", 2, 0)])
  map.convert(1)
  expect map.get_by_new(9) fails :not_yet_known
  expect map.old_key_of(9) fails :not_yet_known
  map.convert(1)
  expect map.get_by_new(9) is none and map.old_key_of(9) is none
  expect unconverted([]).get_by_new(9) is none
}

test "a removal by new key takes a hit, though an unconverted entry will land on that key" {
  var map = unconverted([("ann", 8, 50), ("bo", 8, 20)])
  map.touch("ann")
  expect map.remove_by_new(8) == Account { number: 8, balance: 50 }
  expect map.get_by_new(8) fails :not_yet_known

  map.convert(10)
  expect map.finish() == Map.of_pairs([(8, Account { number: 8, balance: 20 })])
}

test "entries that collide answer only to their old keys" {
  var map = converted([("ann", 1, 0), ("anne", 1, 0), ("bo", 2, 0)])
  expect map.get_by_new(1) fails :collision
  expect map.get("ann") == Account { number: 1 } and map.get("anne") == Account { number: 1 }
  expect "{map.progress()}" == "1 of 3 converted, 2 set aside in 1 collision"
}

test "progress groups the thousands in all four numbers" {
  var map = unconverted([])
  for at in 0..5000 {
    map.put("user {at}", Account { number: if at < 4000 { at / 2 } else { at } })
  }

  expect "{map.progress()}" == "1,000 of 5,000 converted, 4,000 set aside in 2,000 collisions"
}
