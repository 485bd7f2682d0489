import ./flags { all_flags }
import ./samples { TeamCount, every_swap, shuffled_bracket, some_policy, teams_in_groups }

// Returns the suggestions for the first flag.
fn suggested(teams: [Team], drawn: Bracket) -> List<Swap> {
  policy = Policy.usual(drawn)
  suggestions(teams, policy, drawn, all_flags(teams, policy, drawn)[0])
}

test "the closest seeds are swapped first, and locked teams not at all" {
  // The bracket is 1 8 4 5 2 7 3 6, and 3 has played 6.
  teams = teams_in_groups(8, 3)
  var drawn = Bracket.standard(8)
  expect suggested(teams, drawn)[0] == Swap { first: 7, second: 5 }
  drawn.toggle_lock(6)
  expect suggested(teams, drawn)[0] == Swap { first: 7, second: 3 }
  drawn.toggle_lock(5)
  expect suggested(teams, drawn)[0] == Swap { first: 6, second: 2 }
  drawn.toggle_lock(2)
  expect suggested(teams, drawn).is_empty()
}

test "nothing is suggested if every swap would make another rematch" {
  expect suggested(teams_in_groups(8, 1), Bracket.standard(8)).is_empty()
}

// A slow model, which compares the whole lists of flags, and looks at locks and byes itself.
fn is_acceptable(teams: [Team], policy: Policy, before: Bracket, flag: Flag, swap: Swap) -> Bool {
  var unlocked = copy before
  for team in before.locked { unlocked.toggle_lock(team) }
  after = unlocked.after(swap, overrides_byes: true) catch _ { return false }
  others = all_flags(teams, policy, before).filter(other => other != flag)

  before.locked.all(team => after.line_of(team) == before.line_of(team))
    and teams.size.all_below(team => after.has_bye(team) == before.has_bye(team))
    and all_flags(teams, policy, after).all(left => others.any(other => {
      other.first == left.first and other.second == left.second and other.round <= left.round
    }))
}

// Smaller swaps come first, then those between the closest seeds, then those between lower seeds.
fn rank(drawn: Bracket, swap: Swap) -> (Int, Int, Int) {
  [better, worse] = [swap.first, swap.second]
      .map(
        start => drawn.lines().find_where(line => start <= line < start + swap.width)
          else drawn.team_count()
      )
      .sorted()
    else panic("a swap has two sides")
  (swap.width, worse - better, -better)
}

test "the suggestions are exactly the acceptable swaps, the least disturbing first" (
  team_count: TeamCount,
  groups: u8,
  swaps: List<(u8, u8)>,
  locks: [u8; 2],
  settings: (u8, u8),
) {
  teams = teams_in_groups(team_count, 2 + Int(groups) % 6)
  var drawn = shuffled_bracket(team_count, swaps)
  for lock in locks { drawn.toggle_lock(Int(lock) % team_count) }

  policy = each(Policy.usual(drawn), some_policy(drawn, settings))
  for flag in all_flags(teams, policy, drawn) {
    found = suggestions(teams, policy, drawn, flag).map(swap => Swap {
      ..swap,
      first: min(swap.first, swap.second),
      second: max(swap.first, swap.second),
    })

    expect found.map(swap => rank(drawn, swap)).is_sorted()
    expect found.sorted_by(swap => (swap.width, swap.first, swap.second))
      == every_swap(drawn).filter(swap => is_acceptable(teams, policy, drawn, flag, swap))
  }
}
