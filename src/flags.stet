// Finds the meetings that can come too early: rematches, and top seeds who are crowded together.
import ./bracket { Bracket, Round, Seed }
import ./standings { Team, have_played }

// What the organizer counts as too early.
pub data Policy {
  // A rematch is flagged up to this round, or never if it's 0.
  early_rounds: Round,
  // This many of the best seeds should be spread evenly over the bracket.
  top_seeds: Size,
}

// `first` is the better seed.
pub data Flag { first: Seed, second: Seed, round: Round, is_rematch: Bool, is_crowded: Bool }

pub fn Policy.usual(bracket: Bracket) -> Policy {
  Policy { early_rounds: bracket.round_count() / 2, top_seeds: min(4, bracket.size()) }
}

// Returns the first round with no room for a seed worse than this one. That's the final for the
// second seed, the semifinals for the third and fourth, and so on.
fn earned_round(seed: Seed, round_count: Round) -> Int { round_count + 1 - seed.bit_width() }

pub spec fn is_too_early(
  teams: [Team],
  policy: Policy,
  round_count: Round,
  team: Seed,
  other: Seed,
  round: Int,
) -> Bool {
  (first, second) = (min(team, other), max(team, other))
  first != second
    and ((round <= policy.early_rounds and have_played(teams, first, second))
      or (second < policy.top_seeds and round < earned_round(second, round_count)))
}

pub fn flag_for(teams: [Team], policy: Policy, bracket: Bracket, team: Seed, other: Seed) -> Flag? {
  require team < teams.size and other < teams.size and teams.size == bracket.team_count()
  claim (result is not none) == is_too_early(
    teams,
    policy,
    bracket.round_count(),
    team,
    other,
    bracket.meeting_round(team, other),
  )

  (first, second) = (min(team, other), max(team, other))
  round = bracket.meeting_round(first, second)
  is_rematch = round <= policy.early_rounds and have_played(teams, first, second)
  is_crowded = second < policy.top_seeds and round < earned_round(second, bracket.round_count())
  if first == second or not (is_rematch or is_crowded) { return none }

  Flag { first, second, round, is_rematch, is_crowded }
}

// Returns every flag, with the earliest meetings first.
pub fn all_flags(teams: [Team], policy: Policy, bracket: Bracket) -> List<Flag> {
  require teams.size == bracket.team_count()
  claim every first in 0..teams.size {
    every second in first + 1..teams.size {
      if flag_for(teams, policy, bracket, first, second) is some(flag) { result.has(flag) }
    }
  }

  var found = List<Flag>()
  for first in 0..teams.size {
    for second in first + 1..teams.size {
      if flag_for(teams, policy, bracket, first, second) is some(flag) { found.push(flag) }
    }
  }

  found.sorted_by(flag => flag.round)
}
