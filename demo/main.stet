// A bank moves from user names to account numbers while it keeps taking deposits. Ann has signed up
// twice with one account, and Di was given Cy's number by mistake. A trial run comes first, and is
// abandoned. Partway through the real one, the bank takes a backup and starts again from it.

import rekey { ChangingMap, Record }

data Account { number: Int, balance: Int }

type Accounts = ChangingMap<Text, Int, Account>
type Backup = List<Record<Text, Int, Account>>

fn number_of(_name: Str, account: Account) -> Int { account.number }

fn print_balance(accounts: Accounts, number: Int) {
  found = accounts.get_by_new(number) catch why {
    Console.print("  #{number}: {why}")
    return
  }

  match found {
    some(account) => Console.print("  #{number} holds {account.balance}")
    none => Console.print("  #{number} definitely doesn't exist")
  }
}

fn deposit(edit accounts: Accounts, name: Str, amount: Int) {
  if not accounts.update(name, (edit account) => account.balance += amount) {
    Console.print("  nobody is called {name}")
  }
}

// This looks at `stage` first, since batches do nothing once other code has abandoned the change.
fn has_more_to_convert(accounts: Accounts) -> Bool {
  accounts.stage is :changing and accounts.progress().unconverted > 0
}

// Converts everything to see what would collide, and then goes back to names.
fn trial_run(take by_name: Map<Text, Account>) -> Map<Text, Account> {
  var accounts = Accounts.new(by_name, number_of)
  while has_more_to_convert(accounts) { accounts.convert(2) }
  Console.print("A trial run gets to {accounts.progress()}, and is abandoned")
  loop {
    if accounts.abandon(2) is some(restored) { return restored }
  }
}

// A real program would write each page to a file, and serve requests between pages.
fn back_up(edit accounts: Accounts) -> Backup {
  var backup = Backup()
  walk = accounts.begin_walk()
  loop {
    page = accounts.next_page(walk, 2)
    backup.extend(page.records)
    if page.is_over { return backup }
  }
}

fn start_again(backup: Backup) -> Accounts {
  var accounts = Accounts.new(Map.of(backup, record => (record.old_key, record.value)), number_of)
  for record in backup {
    if record.assigned_key is some(number) { accounts.reinstate(record.old_key, number) }
  }

  accounts
}

fn main() {
  by_name = Map<Text, Account>.of_pairs([
    ("ann", Account { number: 101, balance: 50 }),
    ("annie", Account { number: 101, balance: 5 }),
    ("bo", Account { number: 102, balance: 20 }),
    ("cy", Account { number: 103, balance: 70 }),
    ("di", Account { number: 103, balance: 30 }),
  ])

  var accounts = Accounts.new(trial_run(by_name), number_of)

  Console.print("Bo's account converts when he pays in by name")
  print_balance(accounts, 102)
  deposit(edit accounts, "bo", 10)
  print_balance(accounts, 102)

  // A real program would do one batch between requests, or on a timer.
  Console.print("The rest convert two at a time")
  while has_more_to_convert(accounts) {
    accounts.convert(2)
    Console.print("  {accounts.progress()}")
  }

  print_balance(accounts, 101)
  print_balance(accounts, 999)

  Console.print("Collisions wait for a ruling")
  _ = accounts.finish() catch why { Console.print("  can't finish: {why}") }
  for collision in accounts.collisions(10) {
    Console.print("  #{collision.new_key}: {collision.old_keys.sorted().join(" and ")}")
  }

  Console.print("Ann's accounts are merged, and Di gets a number of her own")
  for (_, duplicate) in accounts.keep_only("ann", ["ann", "annie"]) {
    deposit(edit accounts, "ann", duplicate.balance)
  }

  accounts.assign_key("di", 104)

  backup = back_up(edit accounts)
  total = backup.sum(record => record.value.balance)
  Console.print("The bank starts again from a backup of {backup.size} accounts, which hold {total}")
  accounts = start_again(backup)
  print_balance(accounts, 104)
  while has_more_to_convert(accounts) { accounts.convert(2) }

  Console.print("The change is complete")
  by_number = accounts.finish()
  for number in by_number.keys().sorted() {
    Console.print("  #{number} holds {by_number[number].balance}")
  }
}
