// The pages of chances and of meetings.
import ./draft { Draft }
import ./editor { Editor }
import ./samples { TeamCount, shuffled_bracket, teams_in_groups }

// Returns the words in each row of a page's table, starting with the headings. A flag's mark ends a
// word, since it can fill the gap before the next cell, as in QF!R16.
fn table_after(drawn: bracket.Bracket, keys: Str) -> (App, List<List<Text>>) {
  draft = Draft { bracket: drawn, policy: flags.Policy.usual(drawn) }
  start = App { editor: Editor(teams_in_groups(drawn.team_count(), 3), draft) }
  (state, screen) = press(start, keys, size: (50, 14))  // It's small, so the table has to scroll.
  rows = screen.lines()
    .filter(row => row.starts_with("│"))
    .map(row => row.replace("│", "").replace("!", "! ").words().map(word => Text(word)))
  (state, rows.filter(row => not row.is_empty()))
}

fn seed_of(number: Str) -> Seed { (number.to_int() else panic("{number} isn't a seed")) - 1 }

test "the page of chances compares with a proposed swap, standard seeding or the last edit" {
  holding = down + " " + end_key
  expect screen_after(in_three_groups(8), "2").contains("1 T1   88.2% · ")
  expect screen_after(in_three_groups(8), holding + "2").contains("1 T1   80.8% -7.4 ")
  expect screen_after(in_three_groups(8), holding + " l\t").contains("1 T1   80.8% -7.4 ")
  expect screen_after(in_three_groups(8), holding + " u2c").contains("1 T1   88.2% +7.4 ")
}

test "each chance that's shown is that of its row and column, wherever the page has scrolled" (
  team_count: TeamCount,
  swaps: List<(u8, u8)>,
  steps: u8,
) {
  drawn = shuffled_bracket(team_count, swaps)
  chosen = Int(steps) % team_count
  (state, rows) = table_after(drawn, "2" + (down + right).repeat(chosen))
  expect rows[1..].any(row => seed_of(row[0]) == chosen)

  standard = chances.Chances(state.teams(), Draft.standard(team_count).bracket.slots)
  actual = chances.Chances(state.teams(), drawn.slots)
  for row in rows[1..] {
    team = seed_of(row[0])
    for column, heading in rows[0] {
      rounds_left = ["Title", "F", "SF", "QF"].find(heading) else panic("{heading} isn't a round")
      round = drawn.round_count() + 1 - rounds_left
      chance = actual.of_reaching(team, round)
      expect row[2 + 2 * column] == percent(chance)
      expect row[3 + 2 * column] == points(chance - standard.of_reaching(team, round))
    }
  }
}

test "the page of meetings has every pair" {
  screen = screen_after(in_three_groups(8), "3" + down + down + right.repeat(4))
  expect screen.contains("3 T3   F  SF   ·   F   F  QF! SF   F")
  expect screen.contains("T3 (3) and T6 (6) can first meet in the quarterfinals.")
}

test "each meeting that's shown is that of its row and column, wherever the page has scrolled" (
  team_count: TeamCount,
  swaps: List<(u8, u8)>,
  steps: u8,
) {
  drawn = shuffled_bracket(team_count, swaps)
  chosen = Int(steps) % team_count
  (state, rows) = table_after(drawn, "3" + (down + right).repeat(chosen))
  expect rows[0].has("{chosen + 1}") and rows[1..].any(row => seed_of(row[0]) == chosen)

  for row in rows[1..] {
    team = seed_of(row[0])
    expect row[1] == "T{team + 1}"
    expect row[2..] == rows[0].map(seed_of).map(other => {
      if other == team { return Text("·") }
      is_flagged = state.editor.flags.any(
        flag => flag.first == min(team, other) and flag.second == max(team, other)
      )
      round_heading(drawn.meeting_round(team, other), drawn.round_count())
        + if is_flagged { "!" } else { "" }
    })
  }
}
