import ./samples { teams_in_groups }

// The bracket is 1 8 4 5 2 7 3 6, and 3 has played 6.
fn eight_teams() -> Editor { Editor(teams_in_groups(8, 3), Draft.standard(8)) }

test "a swap does what its preview said" {
  var editing = eight_teams()
  swap = Swap { first: 4, second: 2 }
  preview = editing.preview(swap, false)
  expect preview.title == "T2 (2) ↔ T4 (4)" and preview.removed_flags.is_empty()
  expect preview.added_flags.size == 3  // 2 v 5 and 4 v 7 are rematches, and 1 v 2 is crowded.

  editing.swap(swap)
  expect editing.last_change == preview and editing.chances == preview.effect.after
}

test "undo takes a lock off before it moves that team" {
  var editing = eight_teams()
  editing.swap(Swap { first: 7, second: 5 })
  swapped = editing.draft
  editing.toggle_lock(5)

  expect editing.undo() and editing.draft == swapped and editing.flags.is_empty()
  expect editing.undo() and editing.draft == Draft.standard(8) and editing.flags.size == 1
  expect not editing.undo()
  expect editing.redo() and editing.draft == swapped
}

test "a new edit leaves nothing to redo" {
  var editing = eight_teams()
  editing.swap(Swap { first: 7, second: 5 })
  _ = editing.undo()
  editing.toggle_lock(5)
  expect not editing.redo()
}

test "a reset keeps the locks, is refused if it would move a locked team, and can be undone" {
  var editing = eight_teams()
  editing.swap(Swap { first: 7, second: 5 })
  editing.toggle_lock(0)
  editing.reset()
  expect editing.draft.bracket.slots == Bracket.standard(8).slots
  expect editing.draft.bracket.locked == [0]

  expect editing.undo()
  editing.toggle_lock(5)
  expect editing.reset() fails :moves_locked_team(5)
}

test "a preview warns of a flagged meeting that moves earlier, and doesn't call a later one removed" {
  // Only 1 and 4 have played. They meet in the semifinals, until 4 takes the place of 8.
  var teams = teams_in_groups(8, 8)
  teams[0].played = [3]
  var editing = Editor(teams, Draft.standard(8))
  editing.set_policy(Policy { early_rounds: 2, top_seeds: 2 })
  swap = Swap { first: 1, second: 2 }

  earlier = editing.preview(swap, false)
  expect earlier.added_flags.map(flag => (flag.first, flag.second, flag.round)) == [(0, 3, 1)]
  expect earlier.removed_flags.is_empty()

  editing.swap(swap)
  later = editing.preview(swap, false)
  expect later.added_flags.is_empty() and later.removed_flags.is_empty()
}
