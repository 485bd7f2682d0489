// The organizer's rules for a repair, in terms of whole brackets. Only claims use them.
import ./bracket { Bracket, Seed }
import ./flags { Policy, is_flagged }
import ./standings { Team, keeps_finishing_places }

// The holders are allowed, and leave fewer flags in the first round in which the numbers differ.
pub spec fn is_repair(teams: [Team], policy: Policy, before: Bracket, holders: [Seed]) -> Bool {
  before.is_rearrangement(holders)
    and keeps_finishing_places(teams, holders)
    and every after: Bracket {
      if is_rearranged(before, holders, after) {
        does_no_harm_to(teams, policy, before, after)
          and flag_counts(teams, policy, after) < flag_counts(teams, policy, before)
      }
    }
}

pub spec fn is_best(teams: [Team], policy: Policy, before: Bracket, holders: [Seed]) -> Bool {
  every after: Bracket {
    every other_holders: List<Seed> {
      every other: Bracket {
        if is_rearranged(before, holders, after)
            and is_allowed(teams, policy, before, other_holders, other) {
          rank(teams, policy, holders, after).is_at_most(rank(teams, policy, other_holders, other))
        }
      }
    }
  }
}

pub spec fn has_no_repair(teams: [Team], policy: Policy, before: Bracket) -> Bool {
  every holders: List<Seed> {
    every after: Bracket {
      if is_allowed(teams, policy, before, holders, after) {
        flag_counts(teams, policy, before) <= flag_counts(teams, policy, after)
      }
    }
  }
}

// Each team has taken the line of one that finished in the same place, and no harm is done.
pub spec fn is_allowed(
  teams: [Team],
  policy: Policy,
  before: Bracket,
  holders: [Seed],
  after: Bracket,
) -> Bool {
  is_rearranged(before, holders, after)
    and keeps_finishing_places(teams, holders)
    and does_no_harm_to(teams, policy, before, after)
}

pub spec fn is_rearranged(before: Bracket, holders: [Seed], after: Bracket) -> Bool {
  before.is_rearrangement(holders)
    and after.size() == before.size()
    and after.team_count() == holders.size
    and every team, holder in holders { after.line_of(team) == before.line_of(holder) }
}

// No new pair is flagged, and no flagged meeting comes earlier.
pub spec fn does_no_harm_to(
  teams: [Team],
  policy: Policy,
  before: Bracket,
  after: Bracket,
) -> Bool {
  every team in 0..teams.size {
    every other in 0..team {
      if is_flagged(teams, policy, after, team, other) {
        is_flagged(teams, policy, before, team, other)
          and before.meeting_round(team, other) <= after.meeting_round(team, other)
      }
    }
  }
}

pub spec fn has_flag_in(
  teams: [Team],
  policy: Policy,
  bracket: Bracket,
  round: Int,
  team: Int,
  other: Int,
) -> Bool {
  0 <= other < team < teams.size
    and teams.size == bracket.team_count()
    and bracket.meeting_round(team, other) == round
    and is_flagged(teams, policy, bracket, team, other)
}

// A flag is counted under the worse seed of its two.
pub spec fn team_flag_count(
  teams: [Team],
  policy: Policy,
  bracket: Bracket,
  round: Int,
  team: Int,
) -> Int {
  range_list(0, teams.size).count(other => has_flag_in(teams, policy, bracket, round, team, other))
}

pub spec fn flag_count(teams: [Team], policy: Policy, bracket: Bracket, round: Int) -> Int {
  range_list(0, teams.size).sum(team => team_flag_count(teams, policy, bracket, round, team))
}

pub spec fn flag_counts(teams: [Team], policy: Policy, bracket: Bracket) -> [Int] {
  range_list(0, bracket.round_count() + 1).map(round => flag_count(teams, policy, bracket, round))
}

pub spec fn seed_gap(holders: [Seed], team: Int) -> Int {
  ((holders.get(team) else team) - team).abs()
}

pub spec fn moved_count(holders: [Seed]) -> Int {
  range_list(0, holders.size).count(team => seed_gap(holders, team) > 0)
}

pub spec fn total_seed_gap(holders: [Seed]) -> Int {
  range_list(0, holders.size).sum(team => seed_gap(holders, team))
}

pub spec fn rank(teams: [Team], policy: Policy, holders: [Seed], after: Bracket) -> Rank {
  Rank {
    flags: flag_counts(teams, policy, after),
    moved: moved_count(holders),
    seed_gap: total_seed_gap(holders),
    takers: takers_in(holders),
  }
}

// The team on each line afterward, in the order of the seeds that are on them now.
pub spec fn takers_in(holders: [Seed]) -> [Int] {
  range_list(0, holders.size)
    .map(holder => holders.find_where(taken => taken == holder) else holder)
}

// The four rules for the best repair, in order. Lower is better.
pub spec data Rank { flags: List<Int>, moved: Int, seed_gap: Int, takers: List<Int> }

pub spec fn Rank.is_at_most(self, other: Rank) -> Bool {
  (@flags, @moved, @seed_gap, @takers) <= (other.flags, other.moved, other.seed_gap, other.takers)
}
