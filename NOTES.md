# Notes

## Open questions about the spec
None.

## Rules that must always hold
1. Every entry exists exactly once. Nothing that the map does by itself loses, doubles or alters one.
2. What I write through either key, I read through both.
3. I'm never told that a new key has no entry while any entry remains unconverted.
4. Entries that land on the same new key wait for my ruling. The map never picks a winner.
5. The change can't be completed while a collision is unresolved, an entry is unconverted or a walk is open.
6. Abandoning gives me back every entry under its latest old key, with all that I wrote.
7. No call makes me wait for the whole map to convert, or to convert back.
8. A pause is in proportion to the map's size only in the places that README.md lists, however the change is kept or built.
9. An entry is added only by its old key.
10. A write moves the entry to the key that its value calls for. A rename is a write.
11. A hit by new key is given while entries remain unconverted, for writes and removals too.
12. A ruling keeps one entry, or gives one a different key. It never removes an entry that I didn't name, and a refused one changes nothing.
13. When an update by new key tells me that it was refused, nothing was written. I can tell a refusal from my closure's own failure, whatever its type, and I get that failure whole.
14. An entry is under the key that my function gives for its current value, unless I assigned or reinstated another and no write since has changed what the function gives.
15. A walk that tells me it's over has given me every entry of the moment when it began exactly once, as it then was, and nothing else, whatever other callers did.
16. No amount of writing between pages can keep a walk from ending.
17. A walk converts nothing, changes no entry and never holds up abandoning.
18. Beginning a walk copies no entry, and a value is copied ahead of its page only by a call that writes or removes it. A walk holds no memory once it's over or stopped.
19. Started again from a walk that began before any abandoning, with the same function, a change puts every entry under the key that it had, or would have converted to, when the walk began.
20. A rename never adds, loses or overwrites an entry, and changes no value. A refused one changes nothing, and converts nothing.
21. A rename is no ruling, and an assigned key goes with the entry.
22. No rename changes an entry's new key, or the one that it would convert to, unless I allowed it.

## Other rules
- The order of entries isn't kept. Nor is it promised which entries a batch takes, in what order collisions are listed, or which entries a limited listing shows.
- If both collisions and unconverted entries remain, `finish` reports the collisions. It reports an open walk only if nothing else is in the way.
- `assign_key` refuses a key that an entry has already landed on. An unconverted entry may still land there later, which is a new collision.
- An update is one write. If its closure changes what the function gives and then changes it back, an assigned key stays.
- `keep_only` compares names and nothing else. It goes ahead if a value has been written since I listed it, or if another entry in the collision now has a name that I saw.
- If `keep_only` rules for an entry that collided on its assigned key, the assignment goes on as it was.
- If an update's closure fails partway, the entry moves to the key that its value then calls for.
- While a change is being abandoned, nothing converts, no collisions are listed, `collision_size` is 0, rulings fail with `:not_in_collision` and `new_key_of` is none. `progress` counts the entries that have yet to move back as converted or set aside, and counts the collisions among them.
- `abandon(0)` gives up the change without moving anything. If there's nothing to move back, it returns the Map at once, so its result mustn't be discarded.
- The page that gives a walk's last record says that it's over. A walk of an empty map stays open until its first page, which ends it even if it's a page of 0.
- A reinstated key counts as assigned, even if it's the key that the function gives, so a walk that begins later shows it.
- Once the map has been handed back, `next_page`, `stop_walk` and `stop_any_walk` panic, as every call on an ended change does, even for a walk that was already over. Code that pages while other code abandons has to look at `stage` first.
- `:would_move` goes by what my function gives under the two names. So I get it even if the entry's assigned key is the one that the function gives under the second name.
- A walk gives an entry under the old key that it had when the walk began, however it's been renamed since.
- While a change is being abandoned, a rename doesn't move its entry back, so `progress` stays as it was.
