fn three_entries() -> Entries<Text, Int, Int> {
  Entries.new(Map.of_pairs([("ann", 10), ("bo", 20), ("cy", 30)]))
}

test "entries that land on one key are all set aside" {
  var entries = three_entries()
  entries.move_to("ann", 1)
  expect entries.converted.get_by_right(1) == 10

  entries.move_to("bo", 1)
  entries.move_to("cy", 1)
  expect entries.converted.size() == 0 and entries.set_aside.size() == 3 and entries.size() == 3
  expect entries.get("ann") == 10 and entries.new_key_of("ann") == 1
}

test "the last entry that's left in a collision gets the key" {
  var entries = three_entries()
  for name in ["ann", "bo", "cy"] { entries.move_to(name, 1) }

  expect entries.remove("ann") == 10
  expect entries.converted.get_by_right(1) is none

  entries.move_to("bo", 2)
  expect entries.converted.get_by_right(1) == 30 and entries.converted.get_by_right(2) == 20
  expect entries.set_aside.size() == 0 and entries.size() == 2
}

// With so few keys, moves often name the same entry, and entries often collide.
type Small = Int where 0 <= it <= 7
type Move = put(Small, Small) | remove(Small) | unconvert | take_from_roll

fn make_move(edit entries: Entries<Int, Int, Int>, edit owed: Set<Int>, move: Move) {
  match move {
    :put(old_key, new_key) => if entries.get(old_key) is none {
      entries.add(old_key, new_key, 0)
    } else {
      entries.move_to(old_key, new_key)
    }
    :remove(old_key) => _ = entries.remove(old_key)
    :unconvert => if entries.unconverted.size < entries.size() { entries.unconvert_one() }
    :take_from_roll => if entries.roll.size() > 0 {
      expect owed.swap_remove(entries.take_from_roll())
    }
  }
}

test "a roll gives each key that it began with once, however the entries move" (
  before: List<Move>,
  during: List<Move>,
) {
  var entries = Entries<Int, Int, Int>.new(Map.of([0, 1, 2, 3, 4, 5], key => (key, 0)))
  var owed = Set<Int>()
  for move in before { make_move(edit entries, edit owed, move) }

  entries.begin_roll()
  for key in 0..=7 {
    if entries.get(key) is not none { owed.add(key) }
  }

  for move in during + List.filled(8, Move.take_from_roll) {
    make_move(edit entries, edit owed, move)
    expect entries.roll.size() == owed.size
    for key in 0..=7 { expect entries.is_on_roll(key) == owed.has(key) }
  }

  expect owed.is_empty()
}
