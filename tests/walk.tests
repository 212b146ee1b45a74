// Walks a change in pages, and starts it again from the records.

import rekey { Record, WalkId }
import ./account_helpers { Account, Accounts, Overdrawn, converted, number_of, unconverted }
import ./number_helpers { begin }

type Records = List<Record<Text, Int, Account>>

// Takes a walk to its end, in pages of 1.
fn rest_of_walk(edit map: Accounts, walk: WalkId) -> Records {
  var records = Records()
  loop {
    page = map.next_page(walk, 1)
    expect page.records.size <= 1
    records.extend(page.records)
    if page.is_over { return records }
  }
}

fn whole_walk(edit map: Accounts) -> Records {
  walk = map.begin_walk()
  rest_of_walk(edit map, walk)
}

fn describe(records: Records) -> Text {
  lines = records.map(record => {
    suffix = if record.assigned_key is some(key) { " assigned {key}" } else { "" }
    "{record.old_key} {record.value.number}/{record.value.balance}{suffix}"
  })

  lines.sorted().join(", ")
}

test "a walk gives each entry once, whatever its state, and converts nothing" {
  var map = unconverted([("ann", 7, 50), ("bo", 8, 20), ("cy", 8, 30), ("di", 9, 40)])
  for name in ["ann", "bo", "cy"] { map.touch(name) }

  walk = map.begin_walk()
  page = map.next_page(walk, 0)
  expect page.records.is_empty() and not page.is_over
  expect describe(rest_of_walk(edit map, walk)) == "ann 7/50, bo 8/20, cy 8/30, di 9/40"
  expect "{map.progress()}" == "1 of 4 converted, 2 set aside in 1 collision"
}

test "a walk of an empty map ends at its first page" {
  var map = converted([])
  walk = map.begin_walk()
  expect map.finish() fails :walk_open

  page = map.next_page(walk, each(0, 1, 1_000_000_000_000))
  expect page.records.is_empty() and page.is_over
  expect map.next_page(walk, 1) fails :not_open
}

test "transfers between pages don't change a walk's total" {
  by_name = Map.of(List.filled_by(100, at => at + 1), number => {
    ("user {number}", Account { number, balance: 10 })
  })

  var map = Accounts.new(by_name, number_of), records = Records(), transfers = 0
  walk = map.begin_walk()
  loop {
    page = map.next_page(walk, 7)
    records.extend(page.records)
    map.convert(5)
    expect map.update("user 100", (edit account) => account.balance -= 1)
    expect map.update("user 1", (edit account) => account.balance += 1)
    transfers += 1
    if page.is_over { break }
  }

  expect records.size == 100
  expect Map.of(records, record => (record.old_key, record.value)) == by_name
  expect map.peek("user 1")?.balance == 10 + transfers
  expect map.peek("user 100")?.balance == 10 - transfers
}

test "no later write, addition, removal or ruling shows in a walk" {
  var map = converted([("ann", 7, 50), ("bo", 8, 20), ("cy", 8, 30)])
  walk = map.begin_walk()
  map.remove("ann")
  map.put("ann", Account { number: 9, balance: 1 })
  map.put("di", Account { number: 10, balance: 5 })
  expect map.keep_only("bo", ["bo", "cy"]).size == 1
  expect map.update_by_new(8, (edit account) => {
    account.balance = 0
    fail Overdrawn {}
  }) fails Overdrawn {}

  expect describe(rest_of_walk(edit map, walk)) == "ann 7/50, bo 8/20, cy 8/30"
  expect describe(whole_walk(edit map)) == "ann 9/1, bo 8/0, di 10/5"
}

test "one walk is open at a time, and it's the last thing that holds up completion" {
  var map = unconverted([("ann", 7, 0), ("bo", 8, 0)])
  map.touch("ann")
  walk = map.begin_walk()
  expect map.begin_walk() fails :already_open
  expect map.finish() fails :unconverted(1)
  map.touch("bo")
  expect map.finish() fails :walk_open

  map.stop_walk(walk)
  expect map.next_page(walk, 1) fails :not_open
  map.stop_walk(walk)
  expect map.finish().keys().sorted() == [7, 8]
}

fn four_accounts() -> Accounts {
  converted([("ann", 7, 50), ("bo", 8, 20), ("cy", 9, 30), ("di", 10, 40)])
}

test "a job whose walk was stopped can't page or stop the next job's" {
  var map = four_accounts()
  walk_a = map.begin_walk()
  _ = map.next_page(walk_a, 1)

  expect map.begin_walk() fails :already_open
  map.stop_any_walk()
  walk_b = map.begin_walk()
  first = map.next_page(walk_b, 2)

  expect map.next_page(walk_a, 2) fails :not_open
  map.stop_walk(walk_a)
  expect map.finish() fails :walk_open

  last = map.next_page(walk_b, 2)
  expect last.is_over and not first.is_over
  expect describe(first.records + last.records) == "ann 7/50, bo 8/20, cy 9/30, di 10/40"
}

test "stopping a walk that's over leaves the next one open" {
  var map = four_accounts()
  walk_a = map.begin_walk()
  expect rest_of_walk(edit map, walk_a).size == 4

  walk_b = map.begin_walk()
  map.stop_walk(walk_a)
  page = map.next_page(walk_b, 10)
  expect page.is_over and describe(page.records) == "ann 7/50, bo 8/20, cy 9/30, di 10/40"
}

test "a walk that's open when the change is copied goes on in each, by itself" {
  var original = converted([("ann", 7, 50), ("bo", 8, 20)])
  walk = original.begin_walk()
  var copied = copy original
  expect copied.update("ann", (edit account) => account.balance = 0)

  bo = Account { number: 8, balance: 20 }
  copied_page = copied.next_page(walk, 10)
  expect copied_page.is_over and describe(copied_page.records) == "ann 7/50, bo 8/20"
  expect copied.finish() == Map.of_pairs([(7, Account { number: 7, balance: 0 }), (8, bo)])

  expect original.finish() fails :walk_open
  page = original.next_page(walk, 10)
  expect page.is_over and describe(page.records) == "ann 7/50, bo 8/20"
  expect original.finish() == Map.of_pairs([(7, Account { number: 7, balance: 50 }), (8, bo)])
}

test "a walk goes on while entries move back, and doesn't hold that up" {
  var map = converted([("ann", 8, 0), ("bo", 8, 0), ("cy", 10, 30)])
  map.assign_key("bo", 9)
  walk = map.begin_walk()
  expect map.abandon(1) is none
  expect map.update("cy", (edit account) => account.balance = 0)
  expect describe(rest_of_walk(edit map, walk)) == "ann 8/0, bo 8/0 assigned 9, cy 10/30"
  expect describe(whole_walk(edit map)) == "ann 8/0, bo 8/0, cy 10/0"
  expect map.reinstate("bo", 9) fails :abandoned

  _ = map.begin_walk()
  expect map.abandon(10)?.keys().sorted() == ["ann", "bo", "cy"]
}

test "a walk ends even if entries are added faster than it gives them" {
  size = 100_000
  var map = begin(size), given = List<Int>(), added = 0, removed = 0
  map.convert(size / 2)
  walk = map.begin_walk()
  loop {
    page = map.next_page(walk, 1000)
    expect page.records.all(record => record.value == record.old_key)
    given.extend(page.records.map(record => record.old_key))
    if page.is_over { break }

    map.convert(1000)
    for key in size + added..size + added + 2000 { map.put(key, key) }
    added += 2000

    // The stride spreads the removals over both halves, and never repeats a key.
    for at in removed..removed + 100 { expect map.remove(at * 7919 % size) is not none }
    removed += 100
  }

  expect given.sorted() == List.filled_by(size, key => key)
}

fn load(records: Records) -> Accounts {
  Accounts.new(Map.of(records, record => (record.old_key, record.value)), number_of)
}

test "starting again puts back a key that was assigned when the walk began" {
  var map = converted([("ann", 8, 0), ("bo", 8, 0)])
  map.assign_key("bo", 9)
  walk = map.begin_walk()
  expect map.update("bo", (edit account) => account.number = 10)
  records = rest_of_walk(edit map, walk)
  expect describe(records) == "ann 8/0, bo 8/0 assigned 9"

  var again = load(records)
  again.reinstate("bo", 9)
  expect again.old_key_of(9) == "bo" and again.new_key_of("ann") is none
  again.touch("ann")
  expect again.old_key_of(8) == "ann"

  is_renumbered = each(false, true)
  if is_renumbered {
    expect again.update("bo", (edit account) => account.number = 10)
  }

  expect again.finish().keys().sorted() == if is_renumbered { [8, 10] } else { [8, 9] }
}

test "starting again puts back a collision on an assigned key" {
  var map = unconverted([("ann", 8, 0), ("bo", 8, 0), ("di", 9, 0)])
  for name in ["ann", "bo"] { map.touch(name) }
  map.assign_key("bo", 9)
  map.touch("di")
  records = whole_walk(edit map)
  expect describe(records) == "ann 8/0, bo 8/0 assigned 9, di 9/0"

  var again = load(records)
  again.convert(each(0, 3))
  again.reinstate("bo", 9)
  again.convert(3)
  expect again.old_key_of(8) == "ann" and again.colliding_on(9).sorted() == ["bo", "di"]
  expect again.reinstate("ed", 9) fails :no_such_entry
}

test "a walk shows a reinstated key that's the function's own, until the number changes" {
  var map = unconverted([("ann", 7, 50)])
  map.reinstate("ann", 7)
  expect describe(whole_walk(edit map)) == "ann 7/50 assigned 7"

  for number in [8, 7] {
    expect map.update("ann", (edit account) => account.number = number)
  }

  expect describe(whole_walk(edit map)) == "ann 7/50"
}

test "a walk gives each entry under the name that it had when the walk began" {
  var map = unconverted([("ann", 8, 50), ("bo", 8, 20), ("cy", 10, 30)])
  for name in ["ann", "bo"] { map.touch(name) }
  map.assign_key("bo", 9)
  walk = map.begin_walk()
  given = map.next_page(walk, each(0..3)).records

  // Ann and Bo swap names.
  for (from, to) in [("ann", "spare"), ("bo", "ann"), ("spare", "bo"), ("cy", "cyd")] {
    map.rename(from, to)
  }

  expect map.update("ann", (edit account) => account.balance = 0)
  expect describe(given + rest_of_walk(edit map, walk)) == "ann 8/50, bo 8/20 assigned 9, cy 10/30"
  expect describe(whole_walk(edit map)) == "ann 8/0 assigned 9, bo 8/50, cyd 10/30"
}
