test "a group lasts as long as it has an entry" {
  var aside = SetAside<Text, Int, Int>.new()
  aside.add("ann", 1, 10)
  aside.add("bo", 2, 20)
  aside.add("anne", 1, 30)
  expect aside.size() == 3 and aside.groups.size == 2
  expect aside.group(1)?.keys() == ["ann", "anne"]
  expect aside.get("anne") == 30 and aside.new_key_of("anne") == 1

  expect aside.remove("ann") == 10 and aside.remove("ann") is none
  expect aside.group(1)?.keys() == ["anne"]

  expect aside.remove("anne") == 30
  expect aside.group(1) is none and aside.size() == 1 and aside.groups.size == 1
}
