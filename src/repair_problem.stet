// Which lines a repair may give the teams, and which arrangement is better, in a form that's quick
// to search. A search builds up the holders from the first seed.
part proofs/repair_problem, repair_problem_terms

import ./bracket { Bracket, Holders, Seed, taker_of }
import ./flags { Policy, first_clear_round }
import ./repair_rules { Rank, takers_in }
import ./standings { Team }

// Another team, whose meeting with this one is flagged if it comes before `clear_round`.
pub data Rival {
  team: Seed,
  clear_round: Int,
  // In any round before this, the flag would be new, or earlier than it is now.
  earliest_round: Int,
}

// The fields are compared in order, and lower is better.
pub data Cost {
  // The number of flags in each round, apart from those between two teams that can't move.
  flags: List<Int>,
  moved: Int = 0,
  seed_gap: Int = 0,
}

Cost is Ordered

// These are compared in order too.
pub data Arrangement { cost: Cost, takers: List<Seed>, holders: Holders }

Arrangement is Ordered

pub type Problem {
  pub readonly bracket: Bracket,
  pub readonly rivals: List<List<Rival>>,
  // A pool has teams that can take each other's lines. It's kept under its best seed, or leader.
  leaders: List<Seed>,
  pools: List<List<Seed>>,
}
  claim @rivals.size == @bracket.team_count() and @leaders.size == @bracket.team_count()
  claim every leader in @leaders { leader < @pools.size }

pub fn Problem.new(teams: [Team], policy: Policy, bracket: Bracket) -> Problem {
  require teams.size == bracket.team_count()
  claim result.bracket == bracket and result.describes(teams, policy)

  seeds = List.filled_by(teams.size, team => Seed(team))
  leaders = List.filled_by(teams.size, team => leader_of(teams, bracket, team))
  prove every team, leader in leaders {
    every other in 0..teams.size {
      (leaders[other] == leader) == can_trade(teams, bracket, team, other)
    }
  }

  pools = seeds.map(leader => seeds.filter(team => leaders[team] == leader))
  can_move = leaders.map(leader => pools[leader].size > 1)
  rivals = seeds.map(team => rivals_of(teams, policy, bracket, can_move, team))
  Problem { bracket, rivals, leaders, pools }
}

pub fn can_trade(teams: [Team], bracket: Bracket, team: Seed, other: Seed) -> Bool {
  teams[team].finishing_place == teams[other].finishing_place and bracket.can_take_line(team, other)
}

fn leader_of(teams: [Team], bracket: Bracket, team: Seed) -> Seed {
  require team < teams.size and teams.size == bracket.team_count()
  claim result <= team and can_trade(teams, bracket, team, result)
  claim every other in 0..result { not can_trade(teams, bracket, team, other) }

  for other in 0..team {
    if can_trade(teams, bracket, team, other) { return other }
  }

  team
}

// Two teams that can't move meet in the same round in every arrangement, so they're left out.
fn rivals_of(
  teams: [Team],
  policy: Policy,
  bracket: Bracket,
  can_move: [Bool],
  team: Seed,
) -> List<Rival> {
  require team < teams.size and teams.size == bracket.team_count() and can_move.size == teams.size
  claim are_rivals(teams, policy, bracket, can_move, team, result, teams.size)

  var rivals = List<Rival>()
  for other in 0..teams.size {
    clear_round = first_clear_round(teams, policy, bracket.round_count(), team, other)
    if clear_round > 1 and (can_move[team] or can_move[other]) {
      earliest_round = min(clear_round, bracket.meeting_round(team, other))
      rivals.push(Rival { team: other, clear_round, earliest_round })
    }
  }

  rivals
}

pub fn Problem.team_count(self) -> Size { @bracket.team_count() }

// Returns the teams whose lines this one can take, including itself.
pub fn Problem.pool(self, team: Seed) -> [Seed] { @pools[@leaders[team]] }

// Returns the work that it takes to check a team's line, counted in meetings. Getting to them is
// worth a few more.
pub fn Problem.effort_to_check(self, team: Seed) -> Int { @rivals[team].size + 4 }

// Returns the cost before any team has a line.
pub fn Problem.no_cost(self) -> Cost { Cost { flags: List.filled(@bracket.round_count() + 1, 0) } }

// Returns the cost once the next team has taken the holder's line, or none if that would create a
// flag or bring one earlier. No part of a cost ever falls as more teams get their lines.
pub fn Problem.cost_after(self, holders: [Seed], cost: Cost, holder: Seed) -> Cost? {
  proved require holders.size < @team_count() and @has_cost(holders, cost)
  claim (result is not none) == @is_harmless(holders, holder)
  claim if result is some(total) { @has_cost(holders + [holder], total) }

  team = holders.size
  var next = copy cost
  for index, rival in @rivals[team] {
    invariant next.flags.size == cost.flags.size
      and next.moved == cost.moved
      and next.seed_gap == cost.seed_gap
    invariant every round, count in next.flags {
      count
        == cost.flags[round]
          + @rivals[team][..index].count(other => @is_flag_in(round, holders, holder, other))
    }

    if rival.team >= team { continue }
    round = @bracket.meeting_round(holder, holders[rival.team])
    if round < rival.earliest_round { return none }
    if round < rival.clear_round { next.flags[round] += 1 }
  }

  // A team counts as moved as soon as its line is taken, which lets a search give up sooner.
  if holder != team and not holders.has(team) { next.moved += 1 }
  if holder > team { next.moved += 1 }
  next.seed_gap += (holder - team).abs()
  next
}

// Returns none unless the holders keep all the rules of a repair.
pub fn Problem.arrangement(self, holders: [Seed]) -> Arrangement? {
  require holders.size == @team_count()
  claim (result is not none) == @allows(holders)
  claim if result is some(found) { found.holders == holders and @accepts(found) }

  var cost = @no_cost()
  for team, holder in holders {
    if holders[..team].has(holder) or not @pool(team).has(holder) { return none }
    cost = try @cost_after(holders[..team], cost, holder)
  }

  Arrangement(holders, cost)
}

pub fn Arrangement.new(holders: [Seed], cost: Cost) -> Arrangement {
  claim result.holders == holders and result.cost == cost and is_inverse(result.takers, holders)

  Arrangement {
    cost,
    takers: List.filled_by(holders.size, holder => taker_of(holders, holder)),
    holders,
  }
}

pub fn Problem.as_it_stands(self) -> Arrangement {
  claim @accepts(result) and every team, holder in result.holders { holder == team }

  @arrangement(List.filled_by(@team_count(), team => Seed(team))) else panic("every team can stay")
}
