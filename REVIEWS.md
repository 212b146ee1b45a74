# Reviews

## 2027-01-09, at 971fbbd ("Describe renaming an entry")
**No bug found.** No call lost, doubled or misfiled an entry, or gave a wrong answer.

### What I tried
All of it was from programs that import the package. None is committed.
- **Other types than the proofs use.** I compared random calls with a model of my own, on 40 names and 30 new keys, with walks, renames, rulings and both endings. That was 1,500 runs of up to 400 calls, for each of seven choices of type. They had optional keys and values (`none` included), empty text, lists, tuples, variants, `Frozen` and `()`.
- **Times, at 100,000 and 2 million entries.** I tried a function that holds a large table, every entry in one collision, every entry in a pair, renaming in each of those and during a walk, steady adding and removing, and many short walks. No total grew much faster than the map, and 50 MB values weren't copied when they moved.
- **Importing.** README.md's two examples print what they say. A program that follows its advice on `must only panic explicitly` is released, with one change that walks and one whose values can't be copied.
- **Misuse.** The compiler refuses a closure that uses the map that it's updating, an `abandon` whose result is unused, and a `catch :abandoned` that could mean either a refusal or the closure's failure.

### For the owner to decide
These could hurt a user, worst first. README.md or NOTES.md already allows the first four. 7/50 is number 7 with balance 50.

1. **A payment can still be taken twice, through a helper.** `fn pay<E>(edit m, n, change: fn(edit Account) fails E)` just calls `m.update_by_new(n, change)`. Ann is 7/50. A second function calls `pay` with a closure that takes 5 and then looks up a payee in another change, which is still converting. That function's caller gets `NoAnswer.not_yet_known`, as for a refusal, and tries again. Ann ends with 40, and not 45. Declaring the helper as README.md says gives 45. The compiler refuses a `catch` directly on `pay`, but not one a function further up. Is the warning enough?
2. **With a table from names to numbers, a rename changes whose account a number finds.** The function is README.md's `look_up(_, _, table)`, with Ann at 7, Bo at 8 and 0 for anyone else. Ann has 50 and Bo has 20. I rename Ann to Anna, and 7 is a definite miss. I rename Bo to Ann, and `finish` gives Bo's 20 under 7 and Ann's 50 under 0, with no collision or refusal. If the function is `table[name]`, the first rename panics. The caller can't add a name to the table once the change has begun. Should a rename be refused if it changes what the function gives, or keep the entry's new key?
3. **After a restart, an entry that's used before it's reinstated can end up under the wrong key.** Ann and Bo have 8, and Bo's record has the assigned key 9. If I `get` Bo first, 8 finds Bo and not Ann. If I change his number to 10 and then reinstate 9, 10 is a definite miss and `finish` files him under 9. README.md says to reinstate before writing, but nothing enforces that, and it doesn't mention reading.
4. **A hit by new key may be the wrong one of two.** Ann is 8/50 and converted, and Bo is 8/20 and unconverted. `remove_by_new(8)` removes Ann. Bo then converts and has 8, and no collision is ever reported. The owner has already settled this (rule 11).
5. **`convert(Int.max_value())` compiles, and panics,** as does a negative limit. Every `limit` is a `Size`, from 0 to 2^56. README.md didn't say so, and now does.
6. **One small pause is missing from README.md's list** (rule 8). Every account starts with number 0, and each is then given its own by `update`. The update that ends the collision takes 0.7 ms at 1 million entries, 3.6 ms at 10 million and 7.6 ms at 30 million, where the average is 1 µs or less. That's far below the listed pauses, so I haven't counted it as a bug. Should it join the list?

### What's called proved
- **"Each refusal gives the right reason" said too much.** In a scratch copy, I made `update_by_new` report its own `:not_yet_known` as the closure's failure. All 251 claims were still proved, and a test caught it.
- **"No call panics"** left out a `limit` that isn't a `Size`.
- **`progress`'s counts of converted and set-aside entries, and of collisions,** are proved only until the change is abandoned.

README.md now says each of these. I found no slip for its other sentences.

## 2027-01-09, at 508cda4 (a second review of the same code)
**No bug found.** I looked where the review above didn't: other targets, several callers, and copies of a change.

### What I tried
All of it was from programs that import the package. None is committed.
- **Other targets, and larger maps.** I compared random calls with a model of my own, in 4,108 runs on 3 to 70,000 entries, as a native build, a release, JavaScript and Wasm. New keys lay near both ends of Int and near 2^53, and names had emoji and `__proto__`. Each page went through JSON, and each whole walk started a new change. I also copied the change midway, with walks open, and went on with the copy or the original. Neither disturbed the other.
- **Four cores on one locked change,** making 800,000 transfers, renames, batches and walks. All 57 backups had every account once and the right total, and `finish` had that total too.
- **Values with a cleanup.** No move, rename or ruling dropped one, and each was dropped once in the end.
- **Times,** for renaming and renumbering one entry again and again, new keys up to 2^40 apart, maps that had been emptied, and sizes at and just under 2^20. None was slow.

### For the owner to decide
These could hurt a user, worst first. The six above still stand. 8/20 is number 8 with balance 20.

1. **Two backup jobs can spoil each other's backup without warning.** The map has Ann, Bo, Cy and Di. Job A begins a walk, and a page of 1 gives Di. Job B is refused with `:already_open`, calls `stop_walk` as it gives up, and tries again. Its page of 2 gives Di and Cy. A's next page of 2 gives Bo and Ann, and says that it's over. So A keeps a backup with no Cy. Each walk did keep rule 15, but A can't tell that its own was replaced. README.md says "Stop a walk that you give up on", and doesn't warn of this. Should a walk belong to the caller who began it?
2. **`keep_only` can remove an entry that the person ruling never saw.** `collisions` lists Bo 8/20 and Cy 8/30. Before I rule, a batch converts Di, who is 8/900. `keep_only("bo")` then removes Di too. Or Bo's number changes to Ed's 9 meanwhile, and it removes Ed and leaves Cy. They're handed back, but code like the demo's adds all that's handed back to the winner's balance. Should a ruling name its rivals, and be refused if they've changed?
3. **README.md's loop of batches never ends once the change is abandoned.** I convert 5 of 10 and call `abandon(1)`. `while accounts.progress().unconverted > 0 { accounts.convert(1000) }` was still going after a million turns, since `convert` then does nothing. Once the map has been handed back, the same loop would panic. A job that converts in the background has to look at `stage`, but only paging code is told so, in NOTES.md. Should the example do that?
4. **One entry that the function panics on stops every later batch.** The function can't fail, so `else panic` is the short way to write one for an account with no number. With 1 such entry of 10, in `shared_state` so that the program survives, six calls of `convert(1)` converted 2. The other four all panicked on that entry, and nothing says which it is.
5. **Ruling on a large collision one entry at a time takes quadratic time.** 100,000 accounts all have number 0. Calling `collisions(1)` and then `assign_key` until none is left, as test/large.stet does for pairs, takes 95 s. Listing it once takes 0.05 s. README.md gives the cost of a listing, but there's no way to ask for part of one.
6. **README.md's list of pauses (rule 8) holds only for a native build, and a change that isn't copied.** A plain `Map` pays for the same things, so I haven't counted these as bugs. Should README.md mention them?
   - In `shared_state`, where Stet's guide puts a server's accounts, every write copies the whole change. That's 4 ms a write at 100,000 entries, and 56 ms at 1 million.
   - In JavaScript, at 1 million entries, the longest `convert(100)` took 150 to 210 ms, `rename` 50 to 90 ms and `abandon(100)` 90 ms. The median for each is under 0.2 ms, and such pauses come back several times in a change.
   - A copy, such as one that `tasks.isolated` returns, can pause again partway through its batches: 25 to 53 ms at 10 million entries, where the original's longest after setting up is 5 ms.
