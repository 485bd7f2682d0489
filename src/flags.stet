// Finds the meetings that can come too early: rematches, and top seeds who are crowded together.
import ./bracket { Bracket, Round, Seed, share_branch }
import ./standings { Team, have_played }

// What the organizer counts as too early.
pub data Policy {
  // A rematch is flagged up to this round, or never if it's 0.
  early_rounds: Round,
  // This many of the best seeds should be spread evenly over the bracket.
  top_seeds: Size,
}

// `first` is the better seed.
pub data Flag { first: Seed, second: Seed, round: Round, is_rematch: Bool, is_crowded: Bool }

pub fn Policy.usual(bracket: Bracket) -> Policy {
  claim result.fits(bracket)

  Policy { early_rounds: bracket.round_count() / 2, top_seeds: min(4, bracket.size()) }
}

// Returns false for a policy that the organizer couldn't have chosen for a bracket of this size.
pub fn Policy.fits(self, bracket: Bracket) -> Bool {
  @early_rounds < bracket.round_count()
    and 2 <= @top_seeds <= bracket.size()
    and @top_seeds.is_power_of_two()
}

// Returns the first round with no room for a seed worse than this one. That's the final for the
// second seed, the semifinals for the third and fourth, and so on.
fn earned_round(seed: Seed, round_count: Round) -> Int { round_count + 1 - seed.bit_width() }

proof fn earlier_rounds_have_room(seed: Seed, round: Round, round_count: Round) {
  require round <= round_count <= 56
  claim (round < earned_round(seed, round_count)) == (seed < (1 << round_count) >> round)

  prove (1 << round_count) >> round == 1 << (round_count - round)
}

spec fn is_early_rematch(
  teams: [Team],
  policy: Policy,
  bracket: Bracket,
  team: Seed,
  other: Seed,
) -> Bool {
  have_played(teams, team, other) and bracket.meeting_round(team, other) <= policy.early_rounds
}

// Two top seeds are crowded if they can meet in a round that has enough matches for both, and for
// every seed above them, to have one each.
spec fn are_crowded(policy: Policy, bracket: Bracket, team: Seed, other: Seed) -> Bool {
  match_count = bracket.size() >> bracket.meeting_round(team, other)
  max(team, other) < min(policy.top_seeds, match_count)
}

pub spec fn is_flagged(
  teams: [Team],
  policy: Policy,
  bracket: Bracket,
  team: Seed,
  other: Seed,
) -> Bool {
  team != other
    and (is_early_rematch(teams, policy, bracket, team, other)
      or are_crowded(policy, bracket, team, other))
}

pub fn flag_for(teams: [Team], policy: Policy, bracket: Bracket, team: Seed, other: Seed) -> Flag? {
  require team < teams.size and other < teams.size and teams.size == bracket.team_count()
  claim (result is not none) == is_flagged(teams, policy, bracket, team, other)
  claim if result is some(flag) {
    flag.first == min(team, other)
      and flag.second == max(team, other)
      and flag.round == bracket.meeting_round(team, other)
      and flag.is_rematch == is_early_rematch(teams, policy, bracket, team, other)
      and flag.is_crowded == are_crowded(policy, bracket, team, other)
  }

  round = bracket.meeting_round(team, other)
  proof earlier_rounds_have_room(max(team, other), round, bracket.round_count())
  flag_in_round(teams, policy, bracket.round_count(), team, other, round)
}

// Returns the flag that two teams would have if their paths joined in this round.
pub fn flag_in_round(
  teams: [Team],
  policy: Policy,
  round_count: Round,
  team: Seed,
  other: Seed,
  round: Round,
) -> Flag? {
  (first, second) = (min(team, other), max(team, other))
  is_rematch = round <= policy.early_rounds and have_played(teams, first, second)
  is_crowded = second < policy.top_seeds and round < earned_round(second, round_count)
  if first == second or not (is_rematch or is_crowded) { return none }

  Flag { first, second, round, is_rematch, is_crowded }
}

// Returns a round such that these two teams are flagged just if their paths join before it.
pub fn first_clear_round(
  teams: [Team],
  policy: Policy,
  round_count: Round,
  team: Seed,
  other: Seed,
) -> Int {
  if team == other { return 0 }

  worse = max(team, other)
  after_rematches = if have_played(teams, team, other) { policy.early_rounds + 1 } else { 0 }
  max(after_rematches, if worse < policy.top_seeds { earned_round(worse, round_count) } else { 0 })
}

pub proof fn flagged_until_clear_round(
  teams: [Team],
  policy: Policy,
  bracket: Bracket,
  team: Seed,
  other: Seed,
) {
  require team < teams.size and other < teams.size and teams.size == bracket.team_count()
  claim is_flagged(teams, policy, bracket, team, other)
    == (bracket.meeting_round(team, other)
      < first_clear_round(teams, policy, bracket.round_count(), team, other))

  earlier_rounds_have_room(
    max(team, other),
    bracket.meeting_round(team, other),
    bracket.round_count(),
  )
}

// This and `is_new_to` say which flags went and which came between two brackets, for the screen and
// the export alike. A flag that has only moved to another round hasn't gone.
pub fn Flag.is_gone_from(self, teams: [Team], policy: Policy, bracket: Bracket) -> Bool {
  flag_for(teams, policy, bracket, @first, @second) is none
}

// Returns true unless this other bracket flags the same two teams, in that round or an earlier one.
pub fn Flag.is_new_to(self, teams: [Team], policy: Policy, bracket: Bracket) -> Bool {
  not (flag_for(teams, policy, bracket, @first, @second) is some(existing)
    and existing.round <= @round)
}

// Returns every flag, with the earliest meetings first.
pub fn all_flags(teams: [Team], policy: Policy, bracket: Bracket) -> List<Flag> {
  require teams.size == bracket.team_count()
  claim every first in 0..teams.size {
    every second in first + 1..teams.size {
      if flag_for(teams, policy, bracket, first, second) is some(flag) { result.has(flag) }
    }
  }

  claim every flag in result {
    flag.first < flag.second < teams.size
      and flag_for(teams, policy, bracket, flag.first, flag.second) == flag
  }

  claim every flag in result { result.count_of(flag) == 1 }
  claim every later in 0..result.size {
    every earlier in 0..later { result[earlier].round <= result[later].round }
  }

  var found = List<Flag>()
  for first in 0..teams.size {
    invariant every flag in found { flag.first < first }

    // This keeps the proof quick.
    invariant every flag in found {
      flag.first < flag.second < teams.size
        and flag_for(teams, policy, bracket, flag.first, flag.second) == flag
    }

    // So does this.
    invariant every team in 0..first {
      every other in team + 1..teams.size {
        if flag_for(teams, policy, bracket, team, other) is some(flag) { found.has(flag) }
      }
    }

    for second in first + 1..teams.size {
      invariant every flag in found {
        flag.first < first or (flag.first == first and flag.second < second)
      }

      if flag_for(teams, policy, bracket, first, second) is some(flag) { found.push(flag) }
    }
  }

  // This step keeps the proof quick.
  prove every first in 0..teams.size {
    every second in first + 1..teams.size {
      if flag_for(teams, policy, bracket, first, second) is some(flag) { found.has(flag) }
    }
  }

  found.sorted_by(flag => flag.round)
}

// However the rule is worded, a bracket that shows no flags mustn't have the top two seeds in one
// half, two of the top four in one quarter, and so on, nor an early rematch.
pub proof fn unflagged_bracket_is_fair(
  teams: [Team],
  policy: Policy,
  bracket: Bracket,
  first: Seed,
  second: Seed,
  round: Round,
) {
  require first < second < teams.size and teams.size == bracket.team_count()
  require all_flags(teams, policy, bracket).is_empty()
  require round <= bracket.round_count()
    and share_branch(bracket.line_of(first), bracket.line_of(second), round)
  claim if second < policy.top_seeds { second >= bracket.size() >> round }
  claim if have_played(teams, first, second) { round > policy.early_rounds }
}
