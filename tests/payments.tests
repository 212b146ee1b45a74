// Makes payments whose closures use another change, so that a refusal could come from either.

import rekey { ClosureFailure, NoAnswer }
import ./account_helpers { Accounts, unconverted }

// Takes 5 from number 7, and then looks for the payee, who is number 8 in another change.
fn pay(edit payers: Accounts, payees: Accounts) {
  _ = payers.update_by_new(7, (edit account) => {
    account.balance -= 5
    _ = payees.get_by_new(8)
  })
}

test "a payment that's tried again after a refusal is taken once" {
  var payers = unconverted([("ann", 7, 50)]), payees = unconverted([("bo", 8, 0)])
  payers.convert(each(0, 1))
  pay(edit payers, payees) catch failure {
    if failure is NoAnswer(_) {
      payers.convert(1)
      payees.convert(1)
      pay(edit payers, payees)
    }
  }

  expect payers.peek("ann")?.balance == 45
}

test "a closure's own NoAnswer isn't a refusal, and what it wrote stays" {
  var payers = unconverted([("ann", 7, 50)]), payees = unconverted([("bo", 8, 0)])
  expect pay(edit payers, payees) fails NoAnswer.not_yet_known
  expect payers.peek("ann")?.balance == 50

  payers.convert(1)
  expect pay(edit payers, payees) fails ClosureFailure.no_answer(:not_yet_known)
  expect payers.peek("ann")?.balance == 45
}

test "a collision that a closure meets elsewhere isn't taken for one here" {
  var payers = unconverted([("ann", 7, 50)]), payees = unconverted([("bo", 8, 0), ("bob", 8, 0)])
  payers.convert(1)
  payees.convert(2)
  expect pay(edit payers, payees) fails ClosureFailure.no_answer(:collision)
  expect payers.old_key_of(7) == "ann" and payers.get_by_new(7)?.balance == 45
}

fn transfer(edit payers: Accounts, edit payees: Accounts, referees: Accounts) {
  _ = payers.update_by_new(7, (edit payer) => {
    payer.balance -= 5
    _ = payees.update_by_new(8, (edit payee) => {
      payee.balance += 5
      _ = referees.get_by_new(9)
    })
  })
}

test "when one update by new key is inside another, the failure says which of them ran" {
  var payers = unconverted([("ann", 7, 50)]), payees = unconverted([("bo", 8, 0)])
  referees = unconverted([("cy", 9, 0)])
  expect transfer(edit payers, edit payees, referees) fails NoAnswer.not_yet_known
  expect payers.peek("ann")?.balance == 50 and payees.peek("bo")?.balance == 0

  payers.convert(1)
  expect transfer(edit payers, edit payees, referees) fails :no_answer(:not_yet_known)
  expect payers.peek("ann")?.balance == 45 and payees.peek("bo")?.balance == 0

  payees.convert(1)
  expect transfer(edit payers, edit payees, referees) fails :nested(:no_answer(:not_yet_known))
  expect payers.peek("ann")?.balance == 40 and payees.peek("bo")?.balance == 5
}
