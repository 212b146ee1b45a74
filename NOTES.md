# Notes

## Open questions about the spec
- **May `assign_key` pause when the table of assigned keys grows?** It always has: 0.2 s at worst, with 2.5 million keys assigned. README.md's list of pauses didn't name that table when rule 8 was settled on today's behavior, and now does. Ruling it out would need a table that grows in steps.
- **Should the entries be listable during the change?** Here they aren't, so a program can't save or export them all until it ends, unless it keeps its own list of old keys.

## Rules that must always hold
1. Every entry exists exactly once. Nothing that the map does by itself loses, doubles or alters one.
2. What I write through either key, I read through both.
3. I'm never told that a new key has no entry while any entry remains unconverted.
4. Entries that land on the same new key wait for my ruling. The map never picks a winner.
5. The change can't be completed while a collision is unresolved, or an entry is unconverted.
6. Abandoning gives me back every entry under its old key, with all that I wrote.
7. No call makes me wait for the whole map to convert, or to convert back.
8. A pause is in proportion to the map's size only in the places that README.md lists.
9. An entry is added only by its old key.
10. A write moves the entry to the key that its value calls for.
11. A hit by new key is given while entries remain unconverted, for writes and removals too.
12. A ruling keeps one entry, or gives one a different key.
13. When an update by new key tells me that it was refused, nothing was written. I can tell a refusal from my closure's own failure, whatever its type, and I get that failure whole.
14. An entry is under the key that my function gives for its current value, unless I assigned it another and no write since has changed what the function gives.

## Other rules
- The order of entries isn't kept. Nor is it promised which entries a batch takes, or in what order collisions are listed.
- If both collisions and unconverted entries remain, `finish` reports the collisions.
- `assign_key` refuses a key that an entry has already landed on. An unconverted entry may still land there later, which is a new collision.
- An update is one write. If its closure changes what the function gives and then changes it back, an assigned key stays.
- If `keep_only` rules for an entry that collided on its assigned key, the assignment goes on as it was.
- If an update's closure fails partway, the entry moves to the key that its value then calls for.
- While a change is being abandoned, nothing converts, no collisions are listed, rulings fail with `:not_in_collision` and `new_key_of` is none. `progress` counts the entries that have yet to move back as converted or set aside, and counts the collisions among them.
- `abandon(0)` gives up the change without moving anything. If there's nothing to move back, it returns the Map at once, so its result mustn't be discarded.
