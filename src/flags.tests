import ./bracket { Swap }
import ./samples { TeamCount, shuffled_bracket, teams_in_groups }

// Seeds are counted from 1 here.
fn summary(flags: [Flag]) -> Text {
  flags.map(flag => "{flag.first + 1}v{flag.second + 1} in {flag.round}").join(", ")
}

fn crowding(drawn: Bracket, top_seeds: Size) -> List<Flag> {
  all_flags(teams_in_groups(drawn.team_count(), 1), Policy { early_rounds: 0, top_seeds }, drawn)
}

fn rematches(early_rounds: Round) -> Text {
  summary(
    all_flags(teams_in_groups(8, 3), Policy { early_rounds, top_seeds: 4 }, Bracket.standard(8))
  )
}

expect rematches(0) == ""
expect rematches(1) == "3v6 in 1"
expect rematches(2) == "3v6 in 1, 1v4 in 2, 5v8 in 2"

test "standard seeding never crowds the top seeds" {
  expect crowding(Bracket.standard(each(2..40)), 64).is_empty()
}

test "the top two are flagged in one half, and the top four in one quarter" {
  standard = Bracket.standard(8)
  expect summary(crowding(standard.after(Swap { first: 2, second: 4 }), 4)) == "1v2 in 2"
  expect summary(crowding(standard.after(Swap { first: 3, second: 6 }), 4)) == "3v4 in 1"
  expect crowding(standard.after(Swap { first: 3, second: 6 }), 2).is_empty()
  expect crowding(standard.after(Swap { first: 2, second: 6 }), 4).is_empty()
}

test "a half with more than its share of the top seeds is always flagged" (
  team_count: TeamCount,
  swaps: List<(u8, u8)>,
) {
  drawn = shuffled_bracket(team_count, swaps)
  for top_seeds in [2, 4, 8] {
    if top_seeds > team_count { return }
    in_upper_half = drawn.lines()[..top_seeds].count(line => line < drawn.size() / 2)
    if in_upper_half != top_seeds / 2 { expect not crowding(drawn, top_seeds).is_empty() }
  }
}

test "a flag says whether it's a rematch, crowding or both" {
  // The bracket is 1 2 4 3, and only 1 and 2 are top seeds.
  drawn = shuffled_bracket(4, [(1, 2)])
  policy = Policy { early_rounds: 1, top_seeds: 2 }
  top_two = Flag { first: 0, second: 1, round: 1, is_rematch: false, is_crowded: true }
  expect all_flags(teams_in_groups(4, 4), policy, drawn) == [top_two]
  expect all_flags(teams_in_groups(4, 1), policy, drawn) == [
    Flag { ..top_two, is_rematch: true },
    Flag { first: 2, second: 3, round: 1, is_rematch: true, is_crowded: false },
  ]
}

test "at first, half the rounds are early, rounded down, and there are four top seeds" {
  (team_count, early_rounds) = each((3, 1), (8, 1), (9, 2), (32, 2), (33, 3))
  expect Policy.usual(Bracket.standard(team_count)) == Policy { early_rounds, top_seeds: 4 }
}
