import ./samples { every_swap, some_policy, teams_in_groups }

// The bracket is 1 8 4 5 2 7 3 6, and 3 has played 6.
fn eight_teams() -> Editor { Editor(teams_in_groups(8, 3), Draft.standard(8)) }

test "a swap does what its preview said" {
  var editing = eight_teams()
  swap = Swap { first: 4, second: 2 }
  preview = editing.preview(swap, false)
  expect preview.title == "T2 (2) ↔ T4 (4)" and preview.removed_flags.is_empty()
  expect preview.added_flags.size == 3  // 2 v 5 and 4 v 7 are rematches, and 1 v 2 is crowded.

  editing.swap(swap)
  expect editing.last_change == preview and editing.chances == preview.effect.after
}

test "undo takes a lock off before it moves that team" {
  var editing = eight_teams()
  editing.swap(Swap { first: 7, second: 5 })
  swapped = editing.draft
  editing.toggle_lock(5)

  expect editing.undo() and editing.draft == swapped and editing.flags.is_empty()
  expect editing.undo() and editing.draft == Draft.standard(8) and editing.flags.size == 1
  expect not editing.undo()
  expect editing.redo() and editing.draft == swapped
}

test "a new edit leaves nothing to redo" {
  var editing = eight_teams()
  editing.swap(Swap { first: 7, second: 5 })
  _ = editing.undo()
  editing.toggle_lock(5)
  expect not editing.redo()
}

test "a reset keeps the locks, is refused if it would move a locked team, and can be undone" {
  var editing = eight_teams()
  editing.swap(Swap { first: 7, second: 5 })
  editing.toggle_lock(0)
  editing.reset()
  expect editing.draft.bracket.slots == Bracket.standard(8).slots
  expect editing.draft.bracket.locked == [0]

  expect editing.undo()
  editing.toggle_lock(5)
  expect editing.reset() fails :moves_locked_team(5)
}

test "a preview warns of a flagged meeting that moves earlier, and doesn't call a later one removed" {
  // Only 1 and 4 have played. They meet in the semifinals, until 4 takes the line of 8.
  var teams = teams_in_groups(8, 8)
  teams[0].played = [3]
  var editing = Editor(teams, Draft.standard(8))
  editing.set_policy(Policy { early_rounds: 2, top_seeds: 2 })
  swap = Swap { first: 1, second: 2 }

  earlier = editing.preview(swap, false)
  expect earlier.added_flags.map(flag => (flag.first, flag.second, flag.round)) == [(0, 3, 1)]
  expect earlier.removed_flags.is_empty()

  editing.swap(swap)
  later = editing.preview(swap, false)
  expect later.added_flags.is_empty() and later.removed_flags.is_empty()
}

type Action = swap(u8, Bool) | lock(u8) | policy(u8, u8) | draw(u8) | reset | undo | redo

fn perform(edit editing: Editor, action: Action) {
  swaps = every_swap(editing.draft.bracket)
  match action {
    :swap(choice, overrides_byes) => editing.swap(swaps[Int(choice) % swaps.size], overrides_byes)
    :lock(choice) => editing.toggle_lock(Int(choice) % editing.teams.size)
    :policy(rounds, seeds) =>
      editing.set_policy(some_policy(editing.draft.bracket, (rounds, seeds)))
    :draw(choice) =>
      _ = editing.draw_lots(editing.teams[Int(choice) % editing.teams.size].finishing_place)
    :reset => editing.reset()
    :undo => _ = editing.undo()
    :redo => _ = editing.redo()
  }
}

test "undo and redo move along a plain list of drafts" (actions: List<Action>) {
  var editing = Editor(teams_in_groups(6, 3), Draft.standard(6))
  var drafts: List<Draft> = [editing.draft], at = 0
  for action in actions {
    perform(edit editing, action) catch _ { expect editing.draft == drafts[at] }
    match action {
      :undo => at = max(at - 1, 0)
      :redo => at = min(at + 1, drafts.size - 1)
      else => if editing.draft != drafts[at] {
        at += 1
        drafts.truncate(at)
        drafts.push(editing.draft)
      }
    }

    expect editing.draft == drafts[at]
  }
}

test "the last change says what was done, undone and redone" {
  var editing = eight_teams()
  editing.toggle_lock(0)
  expect editing.undo() and editing.last_change?.title == "Undone: Locked T1 (1)"
  expect editing.redo() and editing.last_change?.title == "Locked T1 (1)"
  editing.toggle_lock(0)
  expect editing.last_change?.title == "Unlocked T1 (1)"
}

test "a repair moves a circle of teams as one edit, and does what its preview said" {
  var editing = eight_teams()
  holders: Holders = [0, 1, 2, 3, 4, 6, 7, 5]
  preview = editing.preview_repair(holders)
  expect preview.title == "A repair that moves 3 teams" and editing.draft == Draft.standard(8)

  editing.repair(holders)
  repaired = editing.draft
  expect repaired.bracket.slots.filter_map(slot => slot) == [0, 6, 3, 4, 1, 5, 2, 7]
  expect editing.last_change == preview
  expect editing.undo() and editing.draft == Draft.standard(8) and not editing.undo()
  expect editing.redo() and editing.draft == repaired
}
