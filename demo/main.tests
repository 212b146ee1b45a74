import system { FakeLog, FakeStdout }

test "the bank ends up with all its money under account numbers" {
  var stdout = FakeStdout.new()
  code = with Console = edit stdout, Log = FakeLog.new() { main() }
  expect code == 0

  printed = stdout.out.utf8_lossy()
  expect printed.starts_with("A trial run gets to 1 of 5 converted, 4 set aside in 2 collisions")
  expect printed.contains("can't finish: 2 collisions still to resolve")
  expect printed.contains("a backup of 4 accounts, which hold 185\n  #104 holds 30\n")
  expect printed.ends_with("  #101 holds 55\n  #102 holds 30\n  #103 holds 70\n  #104 holds 30\n")
}

test "the bank's loops of batches end once other code has abandoned the change" {
  by_name = Map<Text, Account>.of_pairs([
    ("ann", Account { number: 101, balance: 50 }),
    ("bo", Account { number: 102, balance: 20 }),
  ])

  var accounts = Accounts.new(by_name, number_of)
  accounts.convert(1)
  expect has_more_to_convert(accounts)
  expect accounts.abandon(0) is none and not has_more_to_convert(accounts)
  expect accounts.abandon(1) == by_name and not has_more_to_convert(accounts)
}
