# Notes

## Open questions about the spec
None.

## Rules that must always hold
1. Every entry exists exactly once. Nothing that the map does by itself loses, doubles or alters one, and a rename never adds, loses or overwrites one, or changes a value.
2. What I write through either key, I read through both.
3. While any entry remains unconverted, I'm never told that a new key has no entry. I'm still given a hit by new key, for writes and removals too.
4. An entry is under the key that my function gives for its current old key and value, unless I assigned or reinstated another and no write since has changed what the function gives. A rename is a write and no ruling, and an assigned key goes with the entry. No rename changes an entry's new key, or the one that it would convert to, unless I allowed it.
5. Entries that land on the same new key wait for my ruling, and the map never picks a winner. A ruling keeps one entry or gives one a different key, and never removes an entry that I didn't name.
6. A ruling, a rename or an update by new key that's refused changes nothing and converts nothing. I can tell an update's refusal from my closure's own failure, whatever its type, and I get that failure whole.
7. The change can't be completed while a collision is unresolved, an entry is unconverted or a walk is open.
8. An entry is added only by its old key, and abandoning gives me back every entry under its latest old key, with all that I wrote.
9. No call makes me wait for the whole map to convert, or to convert back. A pause is in proportion to the map's size only in the places that README.md lists, however the change is kept or built.
10. A walk that tells me it's over has given me every entry of the moment when it began exactly once, as it then was, and nothing else, whatever other callers did. No amount of writing between pages can keep it from ending.
11. A walk converts nothing, changes no entry and never holds up abandoning. Beginning one copies no entry, and a value is copied ahead of its page only by a call that writes or removes it. A walk holds no memory once it's over or stopped.
12. Started again from a walk that began before any abandoning, with the same function, a change puts every entry under the key that it had, or would have converted to, when the walk began.

## Other rules
- The order of entries isn't kept. Nor is it promised which entries a batch takes, in what order collisions are listed, or which entries a limited listing shows.
- An update is one write, which ends when its closure returns or fails. The entry then moves to the key that its value calls for, so an assigned key stays if the closure changed what the function gives and changed it back.
- `keep_only` compares names and nothing else. It goes ahead if a value has been written since I listed it, or if another entry in the collision now has a name that I saw.
- `assign_key` refuses a key that an entry has already landed on. An unconverted entry may still land there later, which is a new collision.
- A reinstated key counts as assigned, even if it's the key that the function gives, so a walk that begins later shows it.
- The page that gives a walk's last record says that it's over. A walk of an empty map stays open until its first page, which ends it even if it's a page of 0.
- If both collisions and unconverted entries remain, `finish` reports the collisions.
- `abandon(0)` gives up the change without moving anything. If there's nothing to move back, it returns the Map at once, so its result mustn't be discarded.
- While a change is being abandoned, no collisions are listed, `collision_size` is 0, rulings fail with `:not_in_collision` and `new_key_of` is none. `progress` counts the entries that have yet to move back as converted or set aside, and counts the collisions among them. A rename doesn't move its entry back, so it leaves those counts alone.
