// Runs whole changes on a large map, checks that nothing is lost, and shows the longest that any
// one call took. The map has a million entries, or as many as the argument says.
//
// The times depend on what else the machine is doing, so they aren't checked. work.sh and
// tests/memory.tests check for long pauses by counts that don't.

import random
import rekey { ChangingMap, Page, Record }

const batch = 1000

data Account { number: Int, balance: Int = 0 }
data BadArguments {}

BadArguments is Shown {
  fn text(self) -> Text { "give the number of entries, as in 1000000" }
}

type Accounts = ChangingMap<Text, Int, Account>

fn own_number(_name: Str, account: Account) -> Int { account.number }
fn shared_by_two(_name: Str, account: Account) -> Int { account.number / 2 }
fn same_number(_name: Str, _account: Account) -> Int { 0 }

// Repeats a call until it returns false, and times them all.
fn time_repeated<E>(label: Str, call: fn() -> Bool fails E) fails E {
  var calls = 0, total = 0s, longest = 0s, goes_on = true
  while goes_on {
    start = Clock.monotonic()
    goes_on = call()
    elapsed = Clock.monotonic() - start
    calls += 1
    total += elapsed
    longest = max(longest, elapsed)
  }

  Console.print(
    "{label.pad_end(28)} {calls.with_noun("call", "calls")} in {total}, longest {longest}"
  )
}

// Times one call, and returns its result.
fn time_once<R: Owned, E>(label: Str, call: fn() -> R fails E) -> R fails E {
  start = Clock.monotonic()
  returned = call()
  Console.print("{label.pad_end(28)} {Clock.monotonic() - start}")
  returned
}

fn name_of(number: Int) -> Text { "user-{number}@example.com" }

fn begin(size: Size, take new_key_for: fn(Text, Account) -> Int) -> Accounts {
  var by_name = Map<Text, Account>()
  time_repeated("fill a plain Map", () => {
    number = by_name.size
    by_name[name_of(number)] = Account { number }
    by_name.size < size
  })

  // The closure would otherwise copy the Map.
  time_once("begin", () => Accounts.new(replace(edit by_name, Map()), new_key_for))
}

// The key that an account has in `begin_midway`'s change, once it's converted.
fn midway_key(number: Int) -> Int {
  if number % 10 == 0 { -1 - number } else { number }
}

// Half of the entries are converted, and every tenth has an assigned key.
fn begin_midway(size: Size) -> Accounts {
  var accounts = begin(size, own_number)
  accounts.convert(size / 2)
  for number in 0..size by 10 { accounts.reinstate(name_of(number), midway_key(number)) }
  accounts
}

// Completes a change that came from `begin_midway`. Each account has to be under its key, with the
// name for its number plus `name_offset`.
fn finish_with_midway_keys(take accounts: Accounts, size: Size, name_offset: Int) {
  for number in 0..size {
    key = midway_key(number)
    if accounts.old_key_of(key) != name_of(name_offset + number) { panic("a name lost its key") }
  }

  by_number = accounts.finish()
  if by_number.size != size { panic("an entry was lost or doubled") }
  for number in 0..size {
    if by_number.get(midway_key(number))?.number != number { panic("an account lost its key") }
  }
}

fn convert_all(edit accounts: Accounts) {
  time_repeated("convert {batch}", () => {
    accounts.convert(batch)
    accounts.progress().unconverted > 0
  })
}

fn use_and_finish(size: Size) {
  var accounts = begin(size, own_number), rng = random.new(1), left = size
  time_repeated("update by old key", () => {
    left -= 1
    accounts.update(name_of(rng.below(size)), (edit account) => account.balance += 1) and left > 0
  })

  convert_all(edit accounts)
  left = size
  time_repeated("update by new key", () => {
    left -= 1
    accounts.update_by_new(rng.below(size), (edit account) => account.balance += 1) and left > 0
  })

  by_number = time_once("finish", () => accounts.finish())
  if by_number.size != size or by_number.values().sum(account => account.balance) != 2 * size {
    panic("an entry or a write was lost")
  }
}

// A pair with an even key loses an entry, and one with an odd key keeps both.
fn rule_and_finish(size: Size) {
  var accounts = begin(size, shared_by_two), handed_back = 0
  convert_all(edit accounts)
  time_repeated("list a collision and rule", () => {
    [collision] = accounts.collisions(1) else return false
    if collision.new_key % 2 == 0 {
      handed_back += accounts.keep_only(collision.old_keys[0], collision.old_keys).size
    } else {
      accounts.assign_key(collision.old_keys[0], -collision.new_key)
    }

    true
  })

  pairs = size / 2
  if handed_back != pairs.ceil_div(2) or accounts.finish().size != size - handed_back {
    panic("a ruling lost an entry, or kept one that it should have handed back")
  }
}

fn assign_all_and_finish(size: Size) {
  var accounts = begin(size, same_number), rulings = 0
  convert_all(edit accounts)
  time_repeated("list one entry and assign", () => {
    [collision] = accounts.collisions(1, max_entries: 1) else return false
    rulings += 1
    accounts.assign_key(collision.old_keys[0], rulings)
    true
  })

  if rulings != size - 1 or accounts.finish().keys().sorted() != List.filled_by(size, key => key) {
    panic("the rulings didn't give each entry a key of its own")
  }
}

// The last update ends the collision, which frees the table that held every entry's name.
fn renumber_all(size: Size) {
  var accounts = begin(size, own_number)
  for number in 0..size { accounts.put(name_of(number), Account { number: 0 }) }
  for number in 2..size { accounts.put(name_of(number), Account { number }) }
  _ = time_once("the update that ends it", () => {
    accounts.update(name_of(1), (edit account) => account.number = 1)
  })

  if accounts.finish().size != size { panic("an entry was lost") }
}

// A copy doesn't get the room that the original set aside for its new tables.
fn copy_midway(size: Size) {
  var accounts = begin(size, own_number)
  accounts.convert(size / 2)
  var copied = time_once("copy", () => copy accounts)
  convert_all(edit accounts)
  Console.print("and in the copy")
  convert_all(edit copied)
  if copied.finish() != accounts.finish() { panic("a copy ended with other entries") }
}

// Between pages, a batch converts and money moves between accounts. The records start a new change.
fn walk_and_start_again(size: Size) {
  var accounts = begin_midway(size), rng = random.new(1)
  walk = time_once("begin a walk", () => accounts.begin_walk())

  var records = List<Record<Text, Int, Account>>()
  records.reserve(size)
  time_repeated("page, batch and 100 writes", () => {
    Page { records: given, is_over } = accounts.next_page(walk, batch)
    records.append(given)
    accounts.convert(batch)
    for amount in List.filled_by(100, at => if at % 2 == 0 { 1 } else { -1 }) {
      _ = accounts.update(name_of(rng.below(size)), (edit account) => account.balance += amount)
    }

    not is_over
  })

  quiet_walk = accounts.begin_walk()
  time_repeated("page of {batch} alone", () => not accounts.next_page(quiet_walk, batch).is_over)

  if records.size != size or records.any(record => record.value.balance != 0) {
    panic("a walk lost or doubled an entry, or showed a later write")
  }

  var again = Accounts.new(Map.of(records, record => (record.old_key, record.value)), own_number)
  for record in records {
    if record.assigned_key is some(key) { again.reinstate(record.old_key, key) }
  }

  again.convert(size)
  finish_with_midway_keys(again, size, name_offset: 0)
}

// This is the most that a walk can hold: every entry moves and is written before the first page.
fn write_all_and_stop(size: Size) {
  var accounts = begin(size, own_number), left = size
  walk = accounts.begin_walk()
  time_repeated("update by old key", () => {
    left -= 1
    accounts.update(name_of(left), (edit account) => account.balance += 1) and left > 0
  })

  if accounts.next_page(walk, batch).records.any(record => record.value.balance != 0) {
    panic("a walk showed a later write")
  }

  time_once("stop the walk", () => accounts.stop_walk(walk))
}

fn rename_all_and_finish(size: Size) {
  var accounts = begin_midway(size), left = size
  time_repeated("rename", () => {
    left -= 1
    accounts.rename(name_of(left), name_of(size + left))
    left > 0
  })

  finish_with_midway_keys(accounts, size, name_offset: size)
}

fn convert_and_abandon(size: Size, take new_key_for: fn(Text, Account) -> Int) {
  var accounts = begin(size, new_key_for), by_name: Map<Text, Account>? = none
  convert_all(edit accounts)
  time_repeated("abandon {batch}", () => {
    by_name = accounts.abandon(batch)
    by_name is none
  })

  if by_name?.size != size { panic("an entry was lost") }
}

fn main() {
  number = match Env.args() {
    [] => 1_000_000
    [argument] => argument.to_int() else fail BadArguments {}
    else => fail BadArguments {}
  }

  size = Size.of(number) else fail BadArguments {}
  if size == 0 { fail BadArguments {} }

  Console.print("Completing a change that's in use")
  use_and_finish(size)
  Console.print("\nRuling when the entries collide in pairs")
  rule_and_finish(size)
  Console.print("\nRuling when every entry has landed on one key")
  assign_all_and_finish(size)
  Console.print("\nWriting every entry out of one collision")
  renumber_all(size)
  Console.print("\nGoing on with a copy that was made midway")
  copy_midway(size)
  Console.print("\nWalking a change that's in use, and starting it again")
  walk_and_start_again(size)
  Console.print("\nWriting every entry while a walk waits")
  write_all_and_stop(size)
  Console.print("\nRenaming every entry")
  rename_all_and_finish(size)
  Console.print("\nAbandoning at the last moment")
  convert_and_abandon(size, own_number)
  Console.print("\nAbandoning when every entry has landed on one key")
  convert_and_abandon(size, same_number)
}
