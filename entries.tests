fn three_entries() -> Entries<Text, Int, Int> {
  Entries.new(Map.of_pairs([("ann", 10), ("bo", 20), ("cy", 30)]))
}

test "entries that land on one key are all set aside" {
  var entries = three_entries()
  entries.move_to("ann", 1)
  expect entries.converted.get_by_new(1) == 10

  entries.move_to("bo", 1)
  entries.move_to("cy", 1)
  expect entries.converted.size() == 0 and entries.set_aside.size() == 3 and entries.size() == 3
  expect entries.get("ann") == 10 and entries.new_key_of("ann") == 1
}

test "the last entry that's left in a collision gets the key" {
  var entries = three_entries()
  for name in ["ann", "bo", "cy"] { entries.move_to(name, 1) }

  expect entries.remove("ann") == 10
  expect entries.converted.get_by_new(1) is none

  entries.move_to("bo", 2)
  expect entries.converted.get_by_new(1) == 30 and entries.converted.get_by_new(2) == 20
  expect entries.set_aside.size() == 0 and entries.size() == 2
}
