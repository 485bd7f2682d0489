// The news of changed seeds, and the question about byes.
import ./draft { Draft }
import ./editor { Editor }
import ./reseeding { Reseeding }
import ./samples { teams_in_groups }

// Opens a draft with one lock, after a correction that has reversed the seeds.
fn reversed_screen(team_count: Size, keys: Str, columns: Size = 80) -> Text {
  teams = teams_in_groups(team_count, 3)
  names = teams.map(team => Text(team.name))
  seeds = Reseeding.between(names.reversed(), names) else panic("they're the same teams")
  var draft = Draft.standard(team_count)
  draft.bracket.toggle_lock(0)

  press(App(Editor(teams, seeds.applied_to(draft)), seeds.changes()), keys, size: (columns, 24)).1
}

test "changes of seed are all counted, and named for as long as there's room" {
  (columns, named) = each((40, 4), (80, 11), (120, 16))
  screen = reversed_screen(16, "", columns)
  expect screen.contains("16 teams changed seed:") and screen.count(" from ") == named
  for seed in 1..=named { expect screen.contains("T{seed} from {17 - seed} to {seed}") }
  expect screen.contains("to {named}{if named < 16 { "…" } else { "." }}")
}

test "the changes of seed outlast the question, and undo stops at the opening" {
  expect reversed_screen(6, each("", down, "y")).contains("6 teams changed seed")
  expect not reversed_screen(6, "y" + down).contains("changed seed")
  expect reversed_screen(6, "lt-Rs\ryu").contains("There's nothing to undo.")
}

test "a question about many byes scrolls to its last team" {
  expect reversed_screen(48, "").contains("T1 (1) now earns a bye")
  expect reversed_screen(48, end_key).contains("T48 (48) keeps a bye")
}
