# rekey
This package lets a running program change how it looks things up, say from user names to account numbers, without a long pause.

You give it a `Map` and a function that says what each entry's new key is. An entry *converts*, or gets its new key, when you use it or in a small batch, and then answers to both keys. Entries that land on the same new key *collide*, and are set aside until you *rule* on them. At the end you get a plain `Map` again: by new key if you finish the change, or by old key if you abandon it.

## Running a change
In your project, run `stet add PATH/TO/rekey local/rekey`. Save this as example.stet, and run it with `stet run example.stet`. The comment after each `Console.print` is what it prints.

```stet
import local/rekey { ChangingMap }

data Account { number: Int, balance: Int = 0 }

fn number_of(_name: Str, account: Account) -> Int { account.number }

fn main() {
  var by_name = Map<Text, Account>()
  by_name["ann"] = Account { number: 7, balance: 50 }
  by_name["bo"] = Account { number: 8 }
  by_name["bob"] = Account { number: 8 }

  // Don't use by_name after this line, or it's copied and not moved.
  var accounts = ChangingMap<Text, Int, Account>.new(by_name, number_of)

  // Touching an entry converts it, and then it answers to both keys.
  if accounts.update("ann", (edit account) => account.balance += 5) {
    Console.print("{accounts.get_by_new(7)?.balance else 0}")  // 55
  }

  // In a running program, do one batch at a time between other work.
  while accounts.stage is :changing and accounts.progress().unconverted > 0 {
    accounts.convert(1000)
  }

  Console.print("{accounts.progress()}")  // 1 of 3 converted, 2 set aside in 1 collision

  accounts.assign_key("bob", 9)
  by_number = accounts.finish()
  Console.print("{by_number.keys().sorted()}")  // [7, 8, 9]
}
```

demo/main.stet is a longer example, which merges two entries, handles each kind of miss and starts again from a backup.

## What every user needs to know
- **Old keys always work.** Entries are only added by old key, so that abandoning can't lose one.
- **A miss by new key is `none` (or `false`) only when it's definite.** Otherwise the call fails, with `:not_yet_known` while entries remain unconverted, `:collision` if several have landed on that key, or `:abandoned`.
- **A hit by new key may not be the only one.** It's given while entries remain unconverted, for writes and removals too, though one of those may yet land on the same key. If you must be sure, wait until none is unconverted.
- **A write can move an entry** to another new key, since your function is asked again. That may start a collision, or end one by leaving just one entry in it.
- **Your function has to answer for every entry.** If it panics on one, that entry stops every later batch, and nothing tells you which it is.
- **A loop of batches has to look at `stage`,** as the example's does. Once other code abandons the change, `convert` does nothing, so the unconverted entries never run out.
- **Once the change has ended, any call on it panics.** Use the `Map` that it returned. The change then holds no memory, not even your function's arguments.
- **Move a large change, and don't copy it.** A server's `shared_state` copies it on every write (see Pauses).

It's proved that no entry is lost or doubled, that a write through either key is seen through both, that a miss is called definite only when it is, and that a change can't finish with a collision unresolved. The proofs use Text old keys, Int new keys and Int values. Other types, pauses and memory are only tested. "What's proved" below has the details.

## Calls
| Call | What it does |
|-|-|
| `new(map, new_key_for)` | Begins the change. If the map is in a field, pass `replace(edit @field, Map())`, or it's all copied. `new_key_for(old_key, value)` is a named function, and may hold arguments, as in `look_up(_, _, table)`. |
| `convert(limit)`, `touch(old)` | Convert a batch, or one entry. |
| `progress()`, `size()`, `stage` | Count the entries, and say whether the change is `:changing`, `:abandoning` or `:ended`. |
| `get(old)`, `put(old, value)`, `update(old, change)`, `remove(old)` | Use an entry by its old key. The first three convert it. |
| `peek(old)`, `new_key_of(old)` | Borrow an entry's value or its new key, without converting it. |
| `get_by_new(new)`, `update_by_new(new, change)`, `remove_by_new(new)`, `old_key_of(new)` | Use an entry by its new key. |
| `rename(from, to, may_move = false)` | Gives an entry another old key, and converts it. |
| `collisions(limit, max_entries)`, `colliding_on(new, max_entries)` | List what's waiting for a ruling. Leave out `max_entries` to list all of each collision's entries. |
| `collision_size(new)` | Counts all the entries that collide on a key, as a listed `Collision`'s `size` does. It's 0 if none do. |
| `keep_only(old, seen)`, `assign_key(old, new)` | Rule on a collision. |
| `begin_walk()`, `next_page(walk, limit)`, `stop_walk(walk)`, `stop_any_walk()` | List the entries in pages, as for a backup. |
| `reinstate(old, new)` | Puts back an assigned key after a restart. |
| `finish()` | Drops the old keys, and returns a `Map` by new key. It fails while any collision or unconverted entry remains, or else with `:walk_open` while a walk is open. |
| `abandon(limit)` | Gives up for good, and moves a batch back. Call it until it returns a `Map` by old key. Nothing converts meanwhile. |

A `limit` is a `Size`, from 0 to 2^56, so a negative one or `Int.max_value()` panics.

## Ruling on a collision
**`keep_only(winner, seen)` keeps one entry,** and removes and returns its rivals. `seen` names the entries that you saw in the collision, the winner included, in any order and with any repeats. The call fails with `:not_in_collision` if the winner isn't in one, or else with `:wrong_names` unless those are exactly the names in its collision now. A refusal changes nothing, so list the collision and decide again. Pass the list that you decided on, since a fresh one would defeat the check.

**`assign_key(old, new)` gives one entry a different key.** That lasts while your function gives the entry the same key as it did at the ruling. A write that changes what the function gives ends the assignment for good, and the entry moves to the function's key, where it may collide. Otherwise only a later `assign_key` or `reinstate`, a removal or abandoning ends it.

## When an update's closure fails
What the closure wrote stays. `update` passes its failure on as it is. `update_by_new` can also refuse, so it keeps the two apart:

| `update_by_new` fails with | What happened |
|-|-|
| A `NoAnswer` | It refused. The closure didn't run and nothing changed, so it's safe to try again. |
| `ClosureFailure.no_answer(why)` | The closure failed with the `NoAnswer` `why`, say from another `ChangingMap`. |
| `ClosureFailure.nested(inner)` | The closure failed with the `ClosureFailure` `inner`, say from another `update_by_new`. |
| Anything else | The closure failed with that. |

If a helper of yours hands its own closure parameter on to `update_by_new`, declare that parameter with `fails NoAnswer | ClosureFailure | E`. With just `fails E`, the helper can tell a refusal from an `E` but its callers can't, so they may write twice if they try again.

## Renaming
A rename is a write. The entry keeps its value, which needn't be copyable, and any assigned key. Its first name is then free for anyone. An entry that's set aside stays there under its second name, and renaming an entry to the name that it has only converts it.

It fails with the first of these that applies, and then changes and converts nothing:

| `rename` fails with | When |
|-|-|
| `:no_such_entry` | No entry has `from`. |
| `:name_taken` | Another entry has `to`. |
| `:would_move` | Your function gives a different key under `to` than under `from`, even if the entry is unconverted or has an assigned key. This doesn't apply if you pass `may_move: true`, or while the change is being abandoned. |

With `may_move: true`, such an entry moves to the function's key, where it may collide, and its assignment ends. So if your function is a table of names, allow the move and then reinstate the entry's number. Let no other call come between the two, since the entry is under the wrong key meanwhile.

```stet
import local/rekey { ChangingMap }

type Balances = ChangingMap<Text, Int, Int>

fn look_up(name: Str, _balance: Int, numbers: Map<Text, Int>) -> Int { numbers.get(name) else 0 }

fn rename_keeping_number(edit balances: Balances, from: Str, to: Str) {
  // An entry has no new key until it's converted, or once the change is abandoned.
  balances.touch(from)
  number: Int? = balances.new_key_of(from)
  balances.rename(from, to, may_move: true)
  if number is some(kept) { balances.reinstate(to, kept) }
}

fn main() {
  numbers = Map<Text, Int>.of_pairs([("ann", 7), ("bo", 8)])
  var balances = Balances.new(Map.of_pairs([("ann", 50), ("bo", 20)]), look_up(_, _, numbers))

  rename_keeping_number(edit balances, "ann", "anna")
  rename_keeping_number(edit balances, "bo", "ann")

  by_number = balances.finish()
  Console.print("{by_number[7]} {by_number[8]}")  // 50 20
}
```

## Backing up and starting again
A *walk* gives one `Record` for each entry, with its `old_key`, its `value` and its `assigned_key` if it had one. It shows the map as it stood at `begin_walk`, names included, whatever you do between pages. To start again, load the records into a plain `Map`, begin a change with the same function, and reinstate each assigned key.

```stet
import local/rekey { ChangingMap, Record }

data Account { number: Int, balance: Int = 0 }

type Accounts = ChangingMap<Text, Int, Account>

fn number_of(_name: Str, account: Account) -> Int { account.number }

fn main() {
  var accounts = Accounts.new(Map(), number_of)
  accounts.put("ann", Account { number: 8, balance: 50 })
  accounts.put("bo", Account { number: 8, balance: 20 })
  accounts.assign_key("bo", 9)

  // A real program would write each page to a file, and keep that only once the walk is over.
  var backup = List<Record<Text, Int, Account>>()
  walk = accounts.begin_walk()
  loop {
    page = accounts.next_page(walk, 1)
    backup.extend(page.records)
    if page.is_over { break }

    // Use the map as usual between pages. The walk won't show this.
    accounts.put("ann", Account { number: 8, balance: 0 })
  }

  Console.print("{backup.sum(record => record.value.balance)}")  // 70

  // After a restart:
  var again = Accounts.new(Map.of(backup, record => (record.old_key, record.value)), number_of)
  for record in backup {
    if record.assigned_key is some(number) { again.reinstate(record.old_key, number) }
  }

  while again.stage is :changing and again.progress().unconverted > 0 { again.convert(1000) }
  Console.print("{again.finish().keys().sorted()}")  // [8, 9]
}
```

- **Reinstate every key before any use of the map.** Even a read by old key can convert an entry, which is then under the wrong key until it's reinstated. A reinstated key lasts as an assigned one does, going by the entry's value at that moment.
- **`reinstate` needs no collision,** and makes one if the key is taken. It converts that entry alone. It fails with `:abandoned`, or else `:no_such_entry`, and then changes nothing.
- **Go by `is_over`, and not by a page's size.** A page has at most `limit` records, in no promised order, and the one that says it's over may have some too.
- **One walk is open at a time,** until it's over or stopped. `begin_walk` fails with `:already_open` meanwhile. `stop_any_walk` is for when the job that began one has died.
- **Stop a walk that you give up on.** An open walk holds up `finish`. It also keeps a copy of each value that's written, renamed or removed before its page, and the keys of the entries that have moved.
- **A walk belongs to whoever has its `WalkId`.** Once it's over or stopped, `next_page` fails with `:not_open` and `stop_walk` does nothing, even while another walk is open. So if someone stops yours, drop your records and begin again. Share an id only with code that saves to the same backup, since each record is given once.
- **Use an id only with the change that gave it,** since in another it may mean someone else's walk. A copy of a change counts as another, though a walk that was open goes on in both under its id.
- **Look at `stage` before you page or stop, if other code may abandon.** A walk goes on while entries move back, but once `abandon` returns the `Map`, paging and stopping panic, even for a walk that was already over. A walk that begins after abandoning shows no assigned keys.
- **Only values that can be copied can be walked.** For others, `begin_walk` and `next_page` don't compile.

## Pauses
No call converts more entries than you ask it to. A listing or a page takes time in proportion to what you ask for, and `keep_only` to the names that you give it. In a native or Wasm build, only these calls take time in proportion to the map's size, as a plain `Map` does when it grows or is freed:
- The call that sets up the new tables, when a few entries have reached them.
- A call that makes a table grow because entries were added, set aside, assigned keys or had them reinstated.
- A call that ends a collision that was ever large, which frees its table of names. That can be any write, removal, ruling or `reinstate`, or a batch of abandoning.
- A call that makes a walk's own tables grow, by moving, writing or removing entries that the walk has yet to give. That can be a batch too.
- The call that frees a walk's tables, which is its last page, the call that stops it or the `abandon` that drops it.
- The call that ends the change, which frees the keys and tables that are no longer needed, and whatever your function holds.

How you keep and build a change can add more:
- **Copying it** copies every entry, and dropping one frees them all. A copy also lacks the room that the original set aside, so any call that converts an entry there or moves one back may make a table grow.
- **In a server's `shared_state`, every write copies the whole change,** which takes about 35 ms at 1 million entries. So does each batch, page or `get`, since they edit it too. Keep a large change behind a `shared` or `locked` port of your own, or in one task behind server/mailbox, where it's edited in place. A panic in your function or closure then costs more than one request (`stet doc SHARING.changing`).
- **Built as JavaScript, any call can pause,** again and again, since the engine rebuilds its tables and collects garbage when it chooses. At 1 million entries, the longest batches took 50 to 320 ms, and the longest write during a walk took 800 ms.

These are one machine's times from a native build of test/large.stet, with Text keys that change to Ints.

| | 1 million entries | 10 million |
|-|-|-|
| `new` | under 1 ms | under 1 ms |
| A batch of 1,000, on average | 0.3 ms | 0.4 ms |
| Setting up the new tables, once | 10 ms | 170 ms |
| `finish` | 7 ms | 100 ms |
| The longest batch, if every entry collides | 20 ms | 340 ms |
| The update that ends such a collision | under 1 ms | 3 ms |
| Copying a change that's half converted | 40 ms | 620 ms |
| The longest batch in that copy | 7 to 45 ms | 5 ms |
| `begin_walk` | under 1 ms | under 1 ms |
| A page of 1,000, on average | 0.2 ms | 0.2 ms |
| The longest write, if every entry is written while a walk waits | 40 ms | 510 ms |
| `stop_walk` after that | 20 ms | 130 ms |
| For comparison, a plain `Map`'s longest insert | 4 ms | 160 ms |

The time to grow or free a table depends on your program as well as the machine, so measure your own. On one machine, at 1 million entries, the update that ends a large collision took under 1 ms in test/large.stet and 9 ms in another program. It has taken up to 60 ms at 10 million.

## What's proved
These are proved for Text old keys, Int new keys and Int values, with any table as the key function. What they say about new keys, assigned keys and collisions holds until you abandon the change. After that, every lookup, write or removal by new key is refused.

- **No entry is doubled or lost.** Converting, a refused call and each batch of abandoning leave every value as it was. A write or a removal leaves every other entry's value and new key alone. `finish`'s `Map` has just the entries under their new keys, and `abandon`'s has just the entries under their old ones.
- **What you write through either key, you read through both,** unless the new one is in a collision. An update is applied once, to the entry's current value. Both hold even if its closure fails after it has written.
- **A converted entry is under the key that your function gives** for its current value, or under one that you assigned or reinstated. That one lasts until you replace it, remove the entry or write something that changes what the function gives.
- **A miss by new key is called definite** exactly when no entry is unconverted and none has that key.
- **The map never picks a winner.** A key that two entries have landed on finds neither, and converting never ends a collision. `keep_only` succeeds exactly when you name just the entries in the winner's collision, removes no other, and hands back each that it removes. A listing shows as many collisions and entries as you ask for, or all of them, each once.
- **A rename succeeds exactly when none of its three refusals applies.** It adds, loses and overwrites no entry, and changes no value. Unless you allow a move, the entry keeps any assigned key, and is under the new key that it had or would have converted to.
- **`convert` and `abandon` move as many entries as you ask for,** or all that remain, and no other call converts more than one. Once you abandon, `convert` does nothing, and no call adds to what has to move back.
- **`progress`'s counts are right.** Once you abandon, only its total and its count of unconverted entries are proved, and the rest is tested.
- **`finish` succeeds exactly when** nothing is unconverted or in a collision, no walk is open and the change isn't abandoned.
- **A walk that says it's over has given you exactly the entries that were there when it began,** each once and as it then was, whatever other callers did, so long as only you page with its id. Each page gives as many as you ask for, or all that remain, and no call adds to those. Walking changes and converts no entry. Once a walk is over or stopped, its id does nothing until it comes round again, after 2^64 more walks.
- **Starting again from a walk restores every value and assigned key,** and each entry converts to the key that it had or would have had. The walk has to begin before any abandoning, and you have to use the same function and reinstate every key before any use. Saving and loading the records is up to you.
- **Each refusal gives the right reason, and changes nothing.** If `update_by_new`'s closure fails with a `NoAnswer`, that comes back in a `ClosureFailure`. That its own `:not_yet_known` doesn't come back in one is only tested.
- **No call on a change panics,** unless your own function or closure does, the change has ended or a `limit` is out of range.

### Where the proofs stop
The proofs about `update` and `update_by_new` cover the few closures in proved.stet, and not every one that you could write. Those assign a value or add to it, and may then fail with a type of their own. For `update_by_new`, one also assigns and then fails with any `NoAnswer`.

Your own program doesn't inherit the proofs. If it says `must not panic`, its release is rejected at calls such as `put` and `convert`. Use `must only panic explicitly`, and put `claim never panics` on the functions that make those calls.

## What's only tested
- **Pauses are tested by counting work and memory,** with Int keys and values. On 100,000 entries, test/work.sh checks that each kind of small call takes no more work than converting about 30 entries, and that setting up the new tables takes under 2% of the work of converting them all. tests/memory.tests checks that `new` only asks for the new tables' room, and that converting or renaming without collisions, `finish` and `abandon` ask for no memory. Nor does a listing ask for more because its collision is larger.
- **What a walk copies and what's freed are tested** in tests/memory.tests. `begin_walk` asks for no memory, and each value is copied once, at its page or by the first call that writes, renames or removes it before then. A walk holds no memory once it's over or stopped, nor a change once it has ended.
- **Other types of key and value are tested,** including values that can't be copied. tests/model.tests compares generated calls with a plain list.
- **A few smaller things are tested:** the messages that progress and refusals print, that a closure's own `ClosureFailure` comes back whole, keeping a number by a rename and then `reinstate`, and this page's examples. test/importer.sh checks that one importing program can prove that its calls never panic.

The times above are only measured, and so is that calls are no slower for walks when none is open. test/large.stet checks that a million entries come through, but not how fast. That a change isn't used after it has ended is checked on every call.

## Working on the package
Start at the top of rekey.stet, which says where everything is, and at NOTES.md, which has the rules. A change has to pass `stet prove --thorough` and `stet test --thorough --scripts`.

`stet prove` also proves the package as the demo and test/large.stet use it, and reports the proof steps of a method that one doesn't call as "not proved, since this program doesn't build their code". That's harmless, since proved.stet calls every method. But each program in this folder has to call `begin_walk`, or the prover can't read the function that a walk copies with. An importer needn't.
