// The organizer's rules for a repair, in terms of whole brackets. Only claims use them. `lines` is
// as for Bracket.is_rearrangement.
import ./bracket { Bracket, Seed }
import ./flags { Policy, is_flagged }
import ./standings { Team }

// The lines are allowed, and leave fewer flags in the first round in which the numbers differ.
pub spec fn is_repair(teams: [Team], policy: Policy, before: Bracket, lines: [Seed]) -> Bool {
  before.is_rearrangement(lines) and keeps_places(teams, lines) and every after: Bracket {
    if is_rearranged(before, lines, after) {
      does_no_harm_to(teams, policy, before, after)
        and flag_counts(teams, policy, after) < flag_counts(teams, policy, before)
    }
  }
}

pub spec fn is_best(teams: [Team], policy: Policy, before: Bracket, lines: [Seed]) -> Bool {
  every after: Bracket {
    every other_lines: List<Seed> {
      every other: Bracket {
        if is_rearranged(before, lines, after)
            and is_allowed(teams, policy, before, other_lines, other) {
          rank(teams, policy, lines, after).is_at_most(rank(teams, policy, other_lines, other))
        }
      }
    }
  }
}

pub spec fn has_no_repair(teams: [Team], policy: Policy, before: Bracket) -> Bool {
  every lines: List<Seed> {
    every after: Bracket {
      if is_allowed(teams, policy, before, lines, after) {
        flag_counts(teams, policy, before) <= flag_counts(teams, policy, after)
      }
    }
  }
}

// Each team has taken the line of one that finished in the same place, and no harm is done.
pub spec fn is_allowed(
  teams: [Team],
  policy: Policy,
  before: Bracket,
  lines: [Seed],
  after: Bracket,
) -> Bool {
  is_rearranged(before, lines, after)
    and keeps_places(teams, lines)
    and does_no_harm_to(teams, policy, before, after)
}

pub spec fn is_rearranged(before: Bracket, lines: [Seed], after: Bracket) -> Bool {
  before.is_rearrangement(lines)
    and after.size() == before.size()
    and after.team_count() == lines.size
    and every team, holder in lines { after.places[team] == before.places[holder] }
}

pub spec fn keeps_places(teams: [Team], lines: [Seed]) -> Bool {
  every team, holder in lines { teams[team].finishing_place == teams[holder].finishing_place }
}

// No new pair is flagged, and no flagged meeting comes earlier.
pub spec fn does_no_harm_to(
  teams: [Team],
  policy: Policy,
  before: Bracket,
  after: Bracket,
) -> Bool {
  every team in 0..teams.size {
    every other in 0..team {
      if is_flagged(teams, policy, after, team, other) {
        is_flagged(teams, policy, before, team, other)
          and before.meeting_round(team, other) <= after.meeting_round(team, other)
      }
    }
  }
}

pub spec fn has_flag_in(
  teams: [Team],
  policy: Policy,
  bracket: Bracket,
  round: Int,
  team: Int,
  other: Int,
) -> Bool {
  0 <= other < team < teams.size
    and teams.size == bracket.team_count()
    and bracket.meeting_round(team, other) == round
    and is_flagged(teams, policy, bracket, team, other)
}

// A flag is counted under the worse seed of its two.
pub spec fn team_flag_count(
  teams: [Team],
  policy: Policy,
  bracket: Bracket,
  round: Int,
  team: Int,
) -> Int {
  range_list(0, teams.size).count(other => has_flag_in(teams, policy, bracket, round, team, other))
}

pub spec fn flag_count(teams: [Team], policy: Policy, bracket: Bracket, round: Int) -> Int {
  range_list(0, teams.size).sum(team => team_flag_count(teams, policy, bracket, round, team))
}

pub spec fn flag_counts(teams: [Team], policy: Policy, bracket: Bracket) -> [Int] {
  range_list(0, bracket.round_count() + 1).map(round => flag_count(teams, policy, bracket, round))
}

pub spec fn seed_gap(lines: [Seed], team: Int) -> Int { ((lines.get(team) else team) - team).abs() }

pub spec fn moved_count(lines: [Seed]) -> Int {
  range_list(0, lines.size).count(team => seed_gap(lines, team) > 0)
}

pub spec fn total_seed_gap(lines: [Seed]) -> Int {
  range_list(0, lines.size).sum(team => seed_gap(lines, team))
}

pub spec fn rank(teams: [Team], policy: Policy, lines: [Seed], after: Bracket) -> Rank {
  Rank {
    flags: flag_counts(teams, policy, after),
    moved: moved_count(lines),
    seed_gap: total_seed_gap(lines),
    holders: new_holders(lines),
  }
}

// The team on each line afterward, in the order of the seeds that are on them now.
pub spec fn new_holders(lines: [Seed]) -> [Int] {
  range_list(0, lines.size).map(holder => lines.find_where(taken => taken == holder) else holder)
}

// The four rules for the best repair, in order. Lower is better.
pub spec data Rank { flags: List<Int>, moved: Int, seed_gap: Int, holders: List<Int> }

pub spec fn Rank.is_at_most(self, other: Rank) -> Bool {
  (@flags, @moved, @seed_gap, @holders) <= (other.flags, other.moved, other.seed_gap, other.holders)
}
