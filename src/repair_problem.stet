// Which lines a repair may give the teams, and which arrangement is better, in a form that's quick
// to search. An arrangement's `lines` have, for each team, the team whose line it takes. A search
// builds them up from the first seed.
import ./bracket { Bracket, Round, Seed, taker_of }
import ./flags { Policy, first_clear_round }
import ./standings { Team }

// Another team, whose meeting with this one is flagged if it comes before `clear_round`.
pub data Rival {
  team: Seed,
  clear_round: Round,
  // In any round before this, the flag would be new, or earlier than it is now.
  earliest_round: Round,
}

// The fields are compared in order, and lower is better.
pub data Cost {
  // The number of flags in each round, apart from those between two teams that can't move.
  flags: List<Int>,
  moved: Int = 0,
  seed_gap: Int = 0,
}

Cost is Ordered

pub data Arrangement { lines: List<Seed>, cost: Cost }

pub type Problem {
  pub readonly bracket: Bracket,
  pub readonly rivals: List<List<Rival>>,
  // A pool has teams that can take each other's lines. It's kept under its best seed, or leader.
  leaders: List<Seed>,
  pools: List<List<Seed>>,
}

pub fn Problem.new(teams: [Team], policy: Policy, bracket: Bracket) -> Problem {
  require teams.size == bracket.team_count()

  seeds = List.filled_by(teams.size, team => Seed(team))
  leaders: List<Seed> = seeds.map(team => {
    seeds.find_where(other => can_trade(teams, bracket, team, other)) else panic("a team can stay")
  })

  pools = seeds.map(leader => seeds.filter(team => leaders[team] == leader))
  can_move = leaders.map(leader => pools[leader].size > 1)
  rivals = seeds.map(team => seeds.filter_map(other => {
    if can_move[team] or can_move[other] {
      rivalry(teams, policy, bracket, team, other)
    } else {
      none
    }
  }))

  Problem { bracket, rivals, leaders, pools }
}

fn can_trade(teams: [Team], bracket: Bracket, team: Seed, other: Seed) -> Bool {
  teams[team].finishing_place == teams[other].finishing_place and bracket.can_take_line(team, other)
}

fn rivalry(teams: [Team], policy: Policy, bracket: Bracket, team: Seed, other: Seed) -> Rival? {
  clear_round = first_clear_round(teams, policy, bracket.round_count(), team, other)
  if clear_round <= 1 { return none }
  Rival {
    team: other,
    clear_round,
    earliest_round: min(clear_round, bracket.meeting_round(team, other)),
  }
}

pub fn Problem.team_count(self) -> Size { @bracket.team_count() }

// Returns the teams whose lines this one can take, including itself.
pub fn Problem.pool(self, team: Seed) -> [Seed] { @pools[@leaders[team]] }

// Returns the work that it takes to check a team's line, counted in meetings. Getting to them is
// worth a few more.
pub fn Problem.effort_to_check(self, team: Seed) -> Int { @rivals[team].size + 4 }

// Returns the cost before any team has a line.
pub fn Problem.no_cost(self) -> Cost { Cost { flags: List.filled(@bracket.round_count() + 1, 0) } }

// Returns the cost once the next team has taken the holder's line, or none if that would create a
// flag or bring one earlier. No part of a cost ever falls as more teams get their lines.
pub fn Problem.cost_after(self, lines: [Seed], cost: Cost, holder: Seed) -> Cost? {
  team = lines.size
  var next = copy cost
  for rival in @rivals[team] {
    if rival.team >= team { continue }
    round = @bracket.meeting_round(holder, lines[rival.team])
    if round < rival.earliest_round { return none }
    if round < rival.clear_round { next.flags[round] += 1 }
  }

  // A team counts as moved as soon as its line is taken, which lets a search give up sooner.
  if holder != team and not lines.has(team) { next.moved += 1 }
  if holder > team { next.moved += 1 }
  next.seed_gap += (holder - team).abs()
  next
}

// Returns none unless the lines keep all the rules of a repair.
pub fn Problem.arrangement(self, lines: [Seed]) -> Arrangement? {
  require lines.size == @team_count()

  var cost = @no_cost()
  for team, holder in lines {
    if lines[..team].has(holder) or not @pool(team).has(holder) { return none }
    cost = try @cost_after(lines[..team], cost, holder)
  }

  Arrangement { lines, cost }
}

pub fn Problem.as_it_stands(self) -> Arrangement {
  @arrangement(List.filled_by(@team_count(), team => Seed(team))) else panic("every team can stay")
}

pub fn Arrangement.beats(self, other: Arrangement) -> Bool {
  if @cost != other.cost { @cost < other.cost } else { takers(@lines) < takers(other.lines) }
}

// Returns, for each team, the team that takes its line.
pub fn takers(lines: [Seed]) -> List<Seed> {
  List.filled_by(lines.size, holder => taker_of(lines, holder))
}
