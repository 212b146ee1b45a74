// Builds small maps of accounts, for the tests that name each entry.

import rekey { ChangingMap }

pub data Account { number: Int, balance: Int = 0 }

pub type Accounts = ChangingMap<Text, Int, Account>

// A name, a number and a balance.
pub type Row = (Str, Int, Int)

// What a closure fails with, when it has a failure of its own.
pub data Overdrawn {}

pub fn number_of(_name: Str, account: Account) -> Int { account.number }

pub fn by_name(rows: [Row]) -> Map<Text, Account> {
  Map.of(rows, ((name, number, balance)) => (copy name, Account { number, balance }))
}

pub fn unconverted(rows: [Row]) -> Accounts { Accounts.new(by_name(rows), number_of) }

pub fn converted(rows: [Row]) -> Accounts {
  var map = unconverted(rows)
  map.convert(rows.size)
  map
}

pub fn three_who_collide() -> Accounts {
  converted([("ann", 1, 0), ("anne", 1, 0), ("annie", 1, 0), ("bo", 2, 0)])
}
