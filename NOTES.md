# Notes

## Open questions about the spec
- **Can an entry be added by its new key alone?** Here it can't. It would have no old key, so abandoning the change would lose it. An entry is added by its old key, and answers to its new one at once.
- **What if a write changes what the function gives?** Here the entry moves to its new key, and may collide there. Otherwise an entry's key would depend on when it happened to convert.
- **Is a hit by new key final?** Not while entries remain unconverted, since one of them may yet land on that key. The hit is given anyway, because the spec only holds back misses. So a write or a removal by new key goes to whichever entry converted first, and after a removal the other takes the key with no ruling. Refusing until every entry is converted would rule that out, but new keys couldn't be written through until then.
- **What is a ruling?** The spec doesn't say. Here it either keeps one entry and hands the others back, or gives one entry a different new key.
- **Should an assigned key give way to a later write?** Here it doesn't. If Bo is assigned 9 and his number is then changed to 10, he stays under 9, and 10 is a definite miss. Only removing him and putting him back undoes it. The key isn't written to his value either, so abandoning forgets it.
- **Should the entries be listable during the change?** Here they aren't, so a program can't save or export them all until it ends, unless it keeps its own list of old keys.
- **Should `update_by_new` keep its closure's failure apart from its own?** Here both pass through as they are, so a closure that fails with `NoAnswer` looks like a refusal, though it may have written (README.md, Calls). Wrapping the closure's failure would end that, and change every caller's `catch`.
- **How long is a long pause?** The spec gives no number. Here a call may take about as long as a plain Map's growth does, which is in proportion to the map's size (README.md, Pauses). A fixed limit would need tables that grow in steps.

## Rules that must always hold
1. Every entry exists exactly once. Nothing that the map does by itself loses, doubles or alters one.
2. What I write through either key, I read through both.
3. I'm never told that a new key has no entry while any entry remains unconverted.
4. Entries that land on the same new key wait for my ruling. The map never picks a winner.
5. The change can't be completed while a collision is unresolved, or an entry is unconverted.
6. Abandoning gives me back every entry under its old key, with all that I wrote.
7. No call makes me wait for the whole map to convert, or to convert back.

## Other rules
- The order of entries isn't kept. Nor is it promised which entries a batch takes, or in what order collisions are listed.
- If both collisions and unconverted entries remain, `finish` reports the collisions.
- `assign_key` refuses a key that an entry has already landed on. An unconverted entry may still land there later, which is a new collision.
- An assigned key is forgotten when its entry is removed.
- If an update's closure fails partway, the entry moves to the key that its value then calls for.
- While a change is being abandoned, nothing converts, no collisions are listed, rulings fail with `:not_in_collision` and `new_key_of` is none. `progress` counts the entries that have yet to move back as converted or set aside, and counts the collisions among them.
- `abandon(0)` gives up the change without moving anything. If there's nothing to move back, it returns the Map at once, so its result mustn't be discarded.
