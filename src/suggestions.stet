// Finds the swaps that remove a flag and do no harm.
import ./bracket { Bracket, Line, Seed, Swap, no_bye_is_added }
import ./flags { Flag, Policy, flag_for }
import ./standings { Team }

// Returns every swap of two teams or branches that can be suggested for a flag. Those that move the
// fewest lines come first, and among them those that exchange the closest seeds.
pub fn suggestions(teams: [Team], policy: Policy, bracket: Bracket, flag: Flag) -> List<Swap> {
  require teams.size == bracket.team_count()
  claim every swap in result { can_suggest(teams, policy, bracket, flag, swap) }

  candidates(bracket, flag)
    .filter(swap => can_suggest(teams, policy, bracket, flag, swap))
    .sorted_by(swap => disturbance(bracket, swap))
}

// What the organizer is promised of any suggestion, in terms of where the teams end up.
pub proof fn suggestion_keeps_promises(
  teams: [Team],
  policy: Policy,
  before: Bracket,
  flag: Flag,
  swap: Swap,
) {
  require teams.size == before.team_count() and flag.first < flag.second < teams.size
  require flag_for(teams, policy, before, flag.first, flag.second) == flag
  require suggestions(teams, policy, before, flag).has(swap)
  claim before.after(swap).meeting_round(flag.first, flag.second) > flag.round
  claim every team, line in before.lines() {
    if before.locked.has(team) { before.after(swap).line_of(team) == line }
  }

  claim every team in 0..teams.size { before.after(swap).has_bye(team) == before.has_bye(team) }

  no_bye_is_added(before, swap, before.after(swap))
}

fn can_suggest(teams: [Team], policy: Policy, before: Bracket, flag: Flag, swap: Swap) -> Bool {
  require teams.size == before.team_count()

  // The bracket takes the swap with no override, so it moves no locked team and gives no bye away.
  claim if result { before.after(swap) succeeds }
  claim if result {
    flag_for(teams, policy, before.after(swap), flag.first, flag.second) is none
  }

  claim if result { is_harmless(teams, policy, before, before.after(swap)) }

  // Nor does it take back a bye that the organizer gave.
  claim if result {
    every team in before.granted_byes { before.after(swap).has_bye(team) }
  }

  after = before.after(swap) catch _ { return false }
  flag_for(teams, policy, after, flag.first, flag.second) is none
    and before.granted_byes.all(team => after.has_bye(team))
    and is_harmless(teams, policy, before, after)
}

fn is_harmless(teams: [Team], policy: Policy, before: Bracket, after: Bracket) -> Bool {
  require teams.size == before.team_count() and teams.size == after.team_count()
  require before.size() == after.size()

  // Any pair that's flagged afterward was already flagged, and hasn't moved to an earlier round.
  claim if result {
    every team in 0..teams.size {
      every other in 0..teams.size {
        if flag_for(teams, policy, after, team, other) is not none {
          flag_for(teams, policy, before, team, other) is not none
            and before.meeting_round(team, other) <= after.meeting_round(team, other)
        }
      }
    }
  }

  // Two teams that both stay where they are still meet in the same round.
  teams.size.all_below(
    team => after.line_of(team) == before.line_of(team) or teams.size.all_below(other => {
      before.meeting_round(team, other) <= after.meeting_round(team, other)
        or flag_for(teams, policy, after, team, other) is none
    })
  )
}

// To part two teams, a branch with just one of them has to leave the branch that has both.
fn candidates(bracket: Bracket, flag: Flag) -> List<Swap> {
  shared_width = 1 << flag.round
  var swaps = List<Swap>()
  for team in [flag.first, flag.second] {
    line = bracket.line_of(team)
    for level in 0..flag.round {
      width = 1 << level
      for branch in 0..bracket.size() / width {
        second = branch * width
        if second / shared_width == line / shared_width { continue }
        swaps.push(Swap { first: line.round_down(width), second, width })
      }
    }
  }

  swaps
}

// Of two swaps that are otherwise alike, the one between lower seeds matters less.
fn disturbance(bracket: Bracket, swap: Swap) -> (Int, Int, Int) {
  first = best_seed(bracket, swap.first, swap.width)
  second = best_seed(bracket, swap.second, swap.width)
  (swap.width, (first - second).abs(), -min(first, second))
}

// A bye ranks below every team.
fn best_seed(bracket: Bracket, start: Line, width: Size) -> Seed {
  bracket.slots[start..start + width].filter_map(slot => slot).min() else bracket.team_count()
}
