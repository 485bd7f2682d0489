// The list of keys.

test "the list of keys takes the keys while it's open" {
  expect screen_after(in_three_groups(8), "?").contains("Undo and redo")
  expect layout_after(in_three_groups(8), "?s\r") == "1 8 4 5 2 7 3 6"
  expect layout_after(in_three_groups(8), "??s\r") == "1 8 4 5 2 6 3 7"
}

test "a is listed among the keys" {
  expect screen_after(in_three_groups(8), "").contains(" a repair ")
  expect screen_after(in_three_groups(8), "?")
    .contains("Repair the whole bracket, within finishing places")
}

test "d is listed among the keys" {
  expect screen_after(in_three_groups(8), "").contains(" d draw  l lock  u undo")
  expect screen_after(in_three_groups(8), "?")
    .contains("Draw lots for the selected team's finishing place")
}
