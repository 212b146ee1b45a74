# rekey
A map that moves from one key scheme to another while it's in use. You give it a `Map` and a function that says what each entry's new key is. It answers to both kinds of key while entries convert, sets aside those that collide until you rule on them, and ends by giving you a plain `Map` again.

Add it with `stet add PATH/TO/rekey local/rekey`.

```stet
import local/rekey { ChangingMap }

data Account { number: Int, balance: Int = 0 }

fn number_of(_name: Str, account: Account) -> Int { account.number }

fn main() {
  var by_name = Map<Text, Account>()
  by_name["ann"] = Account { number: 7, balance: 50 }
  by_name["bo"] = Account { number: 8 }
  by_name["bob"] = Account { number: 8 }

  // Don't use by_name after this line, or it's copied and not moved.
  var accounts = ChangingMap<Text, Int, Account>.new(by_name, number_of)

  // Touching an entry converts it, and then it answers to both keys.
  if accounts.update("ann", (edit account) => account.balance += 5) {
    Console.print("{accounts.get_by_new(7)?.balance else 0}")  // 55
  }

  // In a running program, do one batch at a time between other work.
  while accounts.stage is :changing and accounts.progress().unconverted > 0 {
    accounts.convert(1000)
  }

  Console.print("{accounts.progress()}")  // 1 of 3 converted, 2 set aside in 1 collision

  accounts.assign_key("bob", 9)
  by_number = accounts.finish()
  Console.print("{by_number.keys().sorted()}")  // [7, 8, 9]
}
```

demo/main.stet is a longer example, which merges two entries, handles each kind of miss and starts again from a backup.

## Calls
| Call | What it does |
|-|-|
| `new(map, new_key_for)` | Begins the change. If the map is in a field, pass `replace(edit @field, Map())`, or it's all copied. `new_key_for(old_key, value)` is a named function, and may hold arguments, as in `look_up(_, _, table)`. |
| `convert(limit)`, `touch(old)` | Convert a batch, or one entry. |
| `progress()`, `size()`, `stage` | Count the entries that are unconverted, converted and set aside, and say whether the change is `:changing`, `:abandoning` or `:ended`. |
| `get(old)`, `put(old, value)`, `update(old, change)`, `remove(old)` | Use an entry by its old key, which always works. The first three convert it. |
| `rename(from, to, may_move = false)` | Gives an entry another old key, and converts it. See Renaming. |
| `peek(old)`, `new_key_of(old)` | Borrow an entry's value or its new key, without converting it. |
| `get_by_new(new)`, `update_by_new(new, change)`, `remove_by_new(new)`, `old_key_of(new)` | Use an entry by its new key. See below for a miss. |
| `collisions(limit, max_entries)`, `colliding_on(new, max_entries)` | List what's waiting for a ruling, with at most `max_entries` entries for each collision. Leave that out to list them all. |
| `collision_size(new)` | Counts all the entries that collide on a key, and is 0 if none do. Each `Collision` that's listed has this as its `size`. |
| `keep_only(old, seen)` | Rules for one entry, and removes and returns its rivals. `seen` names the entries that you saw in the collision, the winner included. |
| `assign_key(old, new)` | Rules that an entry gets a different new key. See below for how long that lasts. |
| `begin_walk()`, `next_page(walk, limit)`, `stop_walk(walk)` | List the entries in pages, as they stood when the walk began. `walk` is the `WalkId` that `begin_walk` returned. |
| `stop_any_walk()` | Stops whichever walk is open, in case the job that began it has died. |
| `reinstate(old, new)` | Puts back an assigned key after a restart. |
| `finish()` | Drops the old keys, and returns a `Map` by new key. It fails while any collision or unconverted entry remains, or else with `:walk_open` while a walk is open. |
| `abandon(limit)` | Gives up for good, and moves a batch back. Call it until it returns a `Map` by old key. Old keys work meanwhile. |

**A miss by new key** is `none` (or `false`) only when it's definite. Otherwise the call fails, with `:not_yet_known` while entries remain unconverted, `:collision` if several have landed on that key, or `:abandoned`.

**A hit by new key** is given while entries remain unconverted, for writes and removals too, though one of those may yet land on the same key. If you must be sure of having the only such entry, wait until none is unconverted.

**A write** asks your function again, so it can move an entry to another new key. A collision also ends when writes or removals leave just one entry in it. Entries are only added by old key, so that abandoning can't lose one.

**`keep_only` removes only entries that you name.** It fails with `:not_in_collision` if the winner isn't in one, or else with `:wrong_names` unless `seen` has exactly the names that are in the winner's collision now. Order and repeats don't matter. A refusal changes nothing, so list the collision and decide again. Pass the list that you decided on, since a fresh one would defeat the check.

**An assigned key** lasts while your function gives that entry the same key as it did at the ruling. Any write that changes what the function gives ends the assignment for good, and the entry moves to the function's key, where it may collide. Other writes leave it alone. A later `assign_key` or `reinstate` replaces it, and a removal or abandoning forgets it.

**If an update's closure fails,** what it wrote stays. `update` passes the failure on as it is. `update_by_new` can also refuse, so it keeps the two apart:

| `update_by_new` fails with | What happened |
|-|-|
| A `NoAnswer` | It refused. The closure didn't run and nothing changed, so it's safe to try again. |
| `ClosureFailure.no_answer(why)` | The closure failed with the `NoAnswer` `why`, say from another `ChangingMap`. |
| `ClosureFailure.nested(inner)` | The closure failed with the `ClosureFailure` `inner`, say from another `update_by_new`. |
| Anything else | The closure failed with that. |

If a function of yours hands its own closure parameter on to `update_by_new`, declare that parameter with `fails NoAnswer | ClosureFailure | E` too. With just `fails E`, your function can still tell a refusal from an `E`, but its callers can't.

**Once the change has ended,** use the `Map` that it returned. The `ChangingMap` then holds no memory, not even your function's arguments, and any call on it panics.

## Renaming
A rename is a write. The entry keeps its value and any assigned key, and its first name is free for anyone. It's no ruling, so an entry that's set aside stays there under its second name. Renaming an entry to the name that it has only converts it. While the change is being abandoned, a rename converts nothing, and the `Map` comes back with the latest names. Values needn't be copyable.

It fails with the first of these that applies, and then changes and converts nothing:

| `rename` fails with | When |
|-|-|
| `:no_such_entry` | No entry has `from`. |
| `:name_taken` | Another entry has `to`. |
| `:would_move` | Your function gives a different key under `to`, even if the entry is unconverted or has an assigned key. This doesn't apply if you pass `may_move: true`, or while the change is being abandoned. |

With `may_move: true`, such an entry moves to the function's key, where it may collide, and its assignment ends. So if your function is a table of names, allow the move and then reinstate the entry's number. Let no other call come between the two, since the entry is under the wrong key meanwhile.

```stet
import local/rekey { ChangingMap }

type Balances = ChangingMap<Text, Int, Int>

fn look_up(name: Str, _balance: Int, numbers: Map<Text, Int>) -> Int { numbers.get(name) else 0 }

fn rename_keeping_number(edit balances: Balances, from: Str, to: Str) {
  // An entry has no new key until it's converted, or once the change is abandoned.
  balances.touch(from)
  number: Int? = balances.new_key_of(from)
  balances.rename(from, to, may_move: true)
  if number is some(kept) { balances.reinstate(to, kept) }
}

fn main() {
  numbers = Map<Text, Int>.of_pairs([("ann", 7), ("bo", 8)])
  var balances = Balances.new(Map.of_pairs([("ann", 50), ("bo", 20)]), look_up(_, _, numbers))

  rename_keeping_number(edit balances, "ann", "anna")
  rename_keeping_number(edit balances, "bo", "ann")

  by_number = balances.finish()
  Console.print("{by_number[7]} {by_number[8]}")  // 50 20
}
```

## Backing up and starting again
A walk gives one `Record` for each entry, with its `old_key`, its `value` and its `assigned_key` if it had one. It shows the map as it stood at `begin_walk`, names included, whatever you do between pages. To start again, load the records into a plain `Map`, begin a change with the same function, and reinstate each assigned key.

```stet
import local/rekey { ChangingMap, Record }

data Account { number: Int, balance: Int = 0 }

type Accounts = ChangingMap<Text, Int, Account>

fn number_of(_name: Str, account: Account) -> Int { account.number }

fn main() {
  var accounts = Accounts.new(Map(), number_of)
  accounts.put("ann", Account { number: 8, balance: 50 })
  accounts.put("bo", Account { number: 8, balance: 20 })
  accounts.assign_key("bo", 9)

  // A real program would write each page to a file, and keep that only once the walk is over.
  var backup = List<Record<Text, Int, Account>>()
  walk = accounts.begin_walk()
  loop {
    page = accounts.next_page(walk, 1)
    backup.extend(page.records)
    if page.is_over { break }

    // Use the map as usual between pages. The walk won't show this.
    accounts.put("ann", Account { number: 8, balance: 0 })
  }

  Console.print("{backup.sum(record => record.value.balance)}")  // 70

  // After a restart:
  var again = Accounts.new(Map.of(backup, record => (record.old_key, record.value)), number_of)
  for record in backup {
    if record.assigned_key is some(number) { again.reinstate(record.old_key, number) }
  }

  while again.stage is :changing and again.progress().unconverted > 0 { again.convert(1000) }
  Console.print("{again.finish().keys().sorted()}")  // [8, 9]
}
```

- **Pages** have at most `limit` records, in no promised order. Go by `is_over`, and not by a page's size. The page that says so may have records too.
- **One walk is open at a time,** until a page says that it's over or it's stopped. `begin_walk` fails with `:already_open` meanwhile.
- **A walk belongs to whoever began it.** Once it's over or stopped, `next_page` fails with `:not_open` and `stop_walk` does nothing, even while another walk is open. So if someone's `stop_any_walk` stops yours, your next page is refused, and you have to drop your records and begin again. Share an id only with code that saves to the same backup, since each record is given once.
- **Walks of different changes aren't told apart.** Use an id only with the change that gave it, since in another it may mean someone else's walk. A copy of a change counts as another, though a walk that was open goes on in both under its id.
- **Stop a walk that you give up on,** say because a page couldn't be saved. An open walk holds up `finish`. It also keeps a copy of each value that's written, renamed or removed before its page, and the keys of the entries that have moved. It copies no other value ahead of its page, and holds no memory once it's over or stopped.
- **Abandoning** isn't held up. A walk goes on while entries move back, and is dropped when `abandon` returns the `Map`. The change has then ended, so paging and stopping panic as every call does. A walk that begins after abandoning shows no assigned keys.
- **Only values that can be copied** can be walked. For others, `begin_walk` and `next_page` don't compile.
- **`reinstate`** gives an entry a key, and converts that entry alone. It needs no collision, and if the key is taken, the entries collide. The key lasts as an assigned one does, going by the entry's value at that moment, so reinstate before you write. It fails with `:abandoned`, or else `:no_such_entry`, and then changes nothing.

## Pauses
No call converts more entries than you ask it to. A listing takes time in proportion to what it lists, and `keep_only` to the names that you give it. In a native build, only these calls take time in proportion to the map's size, as a plain `Map` does when it grows or is freed:
- The one that sets up the new tables, when a few entries have reached them.
- One that makes a table grow because entries were added, set aside, assigned keys or had them reinstated.
- One that ends a collision that was ever large, which frees its table of names. That can be any write, removal, ruling or `reinstate`, or a batch of abandoning.
- The one that ends the change, which frees the keys and tables that are no longer needed, and whatever your function holds.

A walk adds two pauses. Its own tables start empty, and grow in the calls that move, write or remove entries which it has yet to give, batches included. They're freed by its last page, by the call that stops it or by the `abandon` that drops it. Otherwise a page takes time in proportion to the number that you ask for.

How you keep and build a change can add more:
- **Copying it** copies every entry, and dropping one frees them all. A copy also lacks the room that the original set aside, so any call that converts an entry there or moves one back may make a table grow. To avoid that, move the change and don't copy it.
- **In a server's `shared_state`, every write copies the whole change,** which takes about 35 ms at 1 million entries. So does each batch, page or `get`, since they edit it too. Keep a large change behind a `shared` or `locked` port of your own, or in one task behind server/mailbox, where it's edited in place. A panic in your function or closure then costs more than one request (`stet doc SHARING.changing`).
- **Built as JavaScript, any call can pause,** again and again. No room is set aside there, and the engine rebuilds its tables and collects garbage when it chooses. At 1 million entries, the longest batches took 50 to 320 ms, and the longest write during a walk took 800 ms. A Wasm build pauses where a native one does.

These are one machine's times from a native build of test/large.stet, with Text keys that change to Ints.

| | 1 million entries | 10 million |
|-|-|-|
| `new` | under 1 ms | under 1 ms |
| A batch of 1,000, on average | 0.3 ms | 0.4 ms |
| Setting up the new tables, once | 10 ms | 170 ms |
| `finish` | 7 ms | 100 ms |
| The longest batch, if every entry collides | 20 ms | 340 ms |
| The update that ends such a collision | under 1 ms | 3 ms |
| Copying a change that's half converted | 40 ms | 620 ms |
| The longest batch in that copy | 7 to 45 ms | 5 ms |
| `begin_walk` | under 1 ms | under 1 ms |
| A page of 1,000, on average | 0.2 ms | 0.2 ms |
| The longest write, if every entry is written while a walk waits | 40 ms | 510 ms |
| `stop_walk` after that | 20 ms | 130 ms |
| For comparison, a plain `Map`'s longest insert | 4 ms | 160 ms |

Growing and freeing depend on how the machine gives out memory. On another, the update that ends the collision took 6 ms and 60 ms.

## What's proved
These are proved for Text old keys, Int new keys and Int values, with any table as the key function. What they say about new keys, assigned keys and collisions holds until you abandon the change. After that, every lookup, write or removal by new key is refused.

**Entries and keys**
- No entry is ever doubled. Converting, a refused call and each batch of abandoning leave every value as it was.
- A write or a removal leaves every other entry's value and new key alone.
- What you write through either key, you then read through the old key, and through the new one unless it's in a collision. An update is applied once, to the entry's current value. Both hold even if its closure fails after it has written.
- A converted entry is under the key that your function gives for its current value, or the one that you assigned or reinstated.
- An assigned key lasts until you replace it, remove the entry or write something that changes what your function gives for it. After such a write the entry has the function's key, and the assignment doesn't come back.
- A miss by new key is called definite exactly when no entry is unconverted and none has that key.

**Renaming**
- A rename succeeds exactly when the entry exists, no other has the second name, and either your function gives the same key under both names, you allow the move or the change is abandoned. A refusal changes nothing.
- Unless you allow the move, the entry is then under the new key that it had, or would have converted to.
- It adds, loses and overwrites no entry, changes no value and leaves every other entry's keys alone. It converts its entry, unless the change is abandoned.
- If your function gives the same key under both names, the entry keeps its assigned key. If it had already converted, no collision starts or ends.

**Collisions**
- A key that two entries have landed on finds neither, and converting never ends a collision.
- `keep_only` succeeds exactly when the winner is in a collision and you name just the entries that are in it. It removes no entry that you didn't name, and hands back every one that it removes. `assign_key` removes none.
- `collisions` lists as many as you ask for, or all that there are, each once and with its full size.
- Both ways of listing show as many of a collision's entries as you ask for, or all of them, each once, and no other entry.

**Batches and endings**
- `convert` and `abandon` move exactly as many entries as you ask for, or all that remain. No other call converts more than one.
- No entry moves back until you abandon. After that, `convert` does nothing, and no call adds to what has to move back.
- All of `progress`'s counts are right until you abandon. After that, its total and its count of unconverted entries are proved, and the rest is only tested.
- `finish` succeeds exactly when nothing is unconverted or in a collision, no walk is open and the change isn't abandoned.
- `finish`'s `Map` has every entry under its new key, and `abandon`'s has every entry under its old key. Neither has anything else.

**Walks and restarts**
- A walk that tells you it's over has given you exactly the entries that were there when it began, each once, with the value and assigned key that it had then. That holds whatever is done between pages, even if other callers stop it and begin their own, so long as only you page with its id. A walk that begins after abandoning gives no assigned keys.
- Once a walk is over or stopped, paging it is refused and stopping it changes nothing, even while another is open. That lasts until its id comes round again, after 2^64 more walks.
- Each page gives as many records as you ask for, or all that remain, and no call adds to those. The walk is over exactly when none remain.
- Beginning a walk, paging and stopping change no entry and convert none.
- `reinstate` puts its entry under that key, and leaves every value and every other entry's key alone.
- Starting again from a walk restores every entry's value and assigned key. Once converted, each entry has the new key that it had, or would have converted to. For that, the walk has to begin before any abandoning, and you have to use the same function and reinstate every key before you use the map. Saving and loading the records is up to you.

**Refusals and panics**
- Each refusal gives the right reason, and `finish`'s gives the right number. One case is only tested: that `update_by_new` refuses with `:not_yet_known`, and doesn't report that as your closure's failure.
- When `update_by_new` fails with a `NoAnswer`, nothing has changed. If your closure fails with a `NoAnswer`, that same one comes back in a `ClosureFailure`. This doesn't carry over to a helper of yours that takes a closure with just `fails E` (see Calls). If its callers try again after a `NoAnswer`, they may write twice.
- No lookup, write, rename, ruling, reinstating, batch or step of a walk panics, unless your own function or closure does, the change has ended or a `limit` is out of range. A `limit` is a `Size`, from 0 to 2^56, so a negative one or `Int.max_value()` panics.

### Where the proofs stop
The proofs about `update` and `update_by_new` cover a few closures, and not every one that you could write. Those assign a value or add to it, and may then fail with a type of their own. For `update_by_new`, one also assigns and then fails with any `NoAnswer`. They're in proved.stet.

The proofs count the entries that a call moves, and say nothing of the time or memory that it takes.

Your own program doesn't inherit the proofs. If it says `must not panic`, its release is rejected at calls such as `put` and `convert`. Use `must only panic explicitly`, and put `claim never panics` on the functions that make those calls.

`stet prove` also proves the package as the demo and test/large.stet use it. If one of those doesn't call a method, it lists that method's proof steps as "not proved, since this program doesn't build their code". That's only about that program, since proved.stet calls every method. But each program in this folder has to call `begin_walk`, or the prover can't read the function that a walk copies with. An importer needn't.

## What's only tested
- **Pauses,** with Int keys and values. On 100,000 entries, test/work.sh checks that each kind of call, given a small batch, listing or ruling, takes no more work than converting about 30 entries, and that setting up the new tables takes under 2% of the work of converting them all. tests/memory.tests checks that `new` asks for no memory beyond the new tables' room, and that converting or renaming without collisions, `finish` and `abandon` ask for none. So no table is copied, rebuilt or grown there. It also checks that a listing asks for no more memory because its collision is larger.
- **What a walk copies.** tests/memory.tests checks that `begin_walk` asks for no memory, and that each value is copied once, at its page or by the first call that writes, renames or removes it before then.
- **That a change holds no memory once it has ended,** nor a walk once it's over or stopped (tests/memory.tests).
- **Other types of key and value,** including values that can't be copied. tests/model.tests compares generated calls with a plain list.
- **That a closure's own `ClosureFailure` comes back whole,** as when one `update_by_new` is inside another.
- **Keeping an entry's number by a rename and then `reinstate`,** though each of those calls is proved by itself.
- **The messages** that progress and refusals print.

The times above are only measured, and so is that calls are no slower for walks when none is open. test/large.stet checks that a million entries come through, and doesn't check its times. That a change isn't used after it has ended is checked on every call.
