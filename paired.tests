test "the keys stay paired when a removal moves the last entry into the gap" {
  var paired = Paired<Text, Int, Int>.new(0)
  paired.add("ann", 1, 10)
  paired.add("bo", 2, 20)
  paired.add("cy", 3, 30)

  expect paired.remove("ann") == 10 and paired.remove("ann") is none
  expect paired.size() == 2 and paired.get_by_right(1) is none
  expect paired.right_of("cy") == 3 and paired.left_of(3) == "cy"
  expect paired.get("cy") == 30 and paired.get_by_right(3) == 30
  expect paired.right_of("bo") == 2 and paired.left_of(2) == "bo"
}
