// The list of flags, its settings, and the swaps that are suggested for it.

test "the organizer chooses how early is early, and which flag to work on" {
  expect screen_after(in_three_groups(8), "--").contains("No early meetings")
  expect screen_after(in_three_groups(8), "+++f").contains("Early meeting 2 of 3")
  expect screen_after(in_three_groups(8), "+F").contains("T5 v T8 in the semifinals (rematch)")
}

test "the list of flags and the cursor follow the chosen flag" {
  screen = screen_after(in_three_groups(16), "F")
  expect screen.contains("QF T11 v T14, rematch") and screen.contains(">14 T14 ")
  expect screen_after(in_three_groups(8), "f").contains(">6 T6 ")
}

test "t goes through each number of top seeds" {
  expect ["t", "tt", "ttt"].map(
    keys => app_after(in_three_groups(16), keys).editor.draft.policy.top_seeds
  ) == [8, 2, 4]
}

test "a suggestion is only proposed, until Enter makes it" {
  expect screen_after(in_three_groups(8), "").contains("QF T3 v T6, rematch")
  expect screen_after(in_three_groups(8), "s").contains("T6 (6) ↔ T7 (7)")
  expect screen_after(in_three_groups(8), "ss").contains("T6 (6) ↔ T5 (5)")
  expect layout_after(in_three_groups(8), "s") == "1 8 4 5 2 7 3 6"
  expect layout_after(in_three_groups(8), "s\r") == "1 8 4 5 2 6 3 7"
  expect screen_after(in_three_groups(8), "s\r").contains("No early meetings")
}

test "s goes through the suggestions, and then shows the first again" {
  (presses, shown, partner) =
    each((1, 1, "Lunar Foxes"), (5, 5, "Red Kraken"), (6, 1, "Lunar Foxes"))
  (state, screen) = press(major(2), "s".repeat(presses))
  expect screen.contains("Suggestion {shown} of 5")
  expect state.preview is some(change) and change.title.starts_with("Neon Tigers (7) ↔ {partner} (")
}

test "a lock or a new policy withdraws the suggestion that's showing" {
  expect layout_after(in_three_groups(8), "s{each("l", "+", "t")}\r") == "1 8 4 5 2 7 3 6"
  expect layout_after(in_three_groups(8), "sls\r") == "1 8 4 6 2 7 3 5"
}

test "it says so if no swap will do" {
  expect screen_after(in_three_groups(8), end_key + "l" + up + "ls")
    .contains("No one swap removes T3 v T6")
}
