// Each team's chance of reaching every round, worked out exactly from Elo ratings.
import ./bracket { Round, Seed }
import ./standings { Team }

// A team that's rated this much higher is ten times as likely to win as to lose.
const elo_scale = 400.0

// A change that's any smaller would be shown as 0.0 points.
pub const smallest_shown_change = 0.0005

// Has a list for each round, by seed, and a last one for the title.
pub type Chances { by_round: List<List<F64>> }

pub data Comparison { before: Chances, after: Chances }

fn win_chance(rating: F64, opponent_rating: F64) -> F64 {
  1.0 / (1.0 + 10.0.pow((opponent_rating - rating) / elo_scale))
}

pub fn Chances.new(teams: [Team], slots: [Seed?]) -> Chances {
  var by_round: List<List<F64>> = [List.filled(teams.size, 1.0)], width = 1
  while width < slots.size {
    reached = by_round[by_round.size - 1]
    var advanced = List.filled(teams.size, 0.0)
    for line, slot in slots {
      team = slot else continue
      start = ((line / width) ^ 1) * width
      advanced[team] =
        reached[team] * chance_against(teams, team, slots[start..start + width], reached)
    }

    by_round.push(advanced)
    width *= 2
  }

  Chances { by_round }
}

// Returns the chance that a team gets past whoever comes out of a branch.
fn chance_against(teams: [Team], team: Seed, branch: [Seed?], reached: [F64]) -> F64 {
  if branch is [none] { return 1.0 }

  var total = 0.0
  for slot in branch {
    opponent = slot else continue
    total += reached[opponent] * win_chance(teams[team].rating, teams[opponent].rating)
  }

  total
}

// Works out the chances in a series of brackets, each much like the last, without going back to the
// ratings for every pair. Its answers are those of `Chances.new` to the last bit, since even that
// can change the order in which the export lists the teams that gained.
pub type Matchups {
  teams: [Team],
  slots: List<Seed?>,
  // For each line, the chance that each other line beats it.
  losses: List<List<F64>>,
}

pub fn Matchups.new(teams: [Team], slots: [Seed?]) -> Matchups {
  losses = slots.map(loser => slots.map(winner => slot_win_chance(teams, winner, loser)))
  Matchups { teams, slots: copy slots, losses }
}

// A bye loses every match.
fn slot_win_chance(teams: [Team], slot: Seed?, opposing_slot: Seed?) -> F64 {
  team = slot else return 0.0
  opponent = opposing_slot else return 1.0
  win_chance(teams[team].rating, teams[opponent].rating)
}

pub fn Matchups.chances_in(edit self, slots: [Seed?]) -> Chances {
  @rearrange(slots)

  // These chances are by line, so that each branch's are side by side.
  var reached = List.filled(slots.size, 1.0), width = 1
  var by_round: List<List<F64>> = [List.filled(@teams.size, 1.0)]
  while width < slots.size {
    var wins = List.filled(slots.size, 0.0)
    for line, losses in @losses {
      start = ((line / width) ^ 1) * width
      add_scaled(edit wins[start..start + width], reached[line], losses[start..start + width])
    }

    var advanced = List.filled(@teams.size, 0.0)
    for line, slot in slots {
      reached[line] *= wins[line]
      if slot is some(team) { advanced[team] = reached[line] }
    }

    by_round.push(advanced)
    width *= 2
  }

  Chances { by_round }
}

fn Matchups.rearrange(edit self, slots: [Seed?]) {
  require slots.size == @slots.size

  for line, slot in slots {
    if slot == @slots[line] { continue }
    @slots[line] = slot
    for other_line, other in slots {
      @losses[line][other_line] = slot_win_chance(@teams, other, slot)
      @losses[other_line][line] = slot_win_chance(@teams, slot, other)
    }
  }
}

simd fn add_scaled(edit totals: [F64], factor: F64, values: [F64]) {
  require totals.size == values.size

  for index in 0..totals.size { totals[index] += factor * values[index] }
}

// Winning the title counts as reaching the round after the final.
pub fn Chances.title_round(self) -> Round { @by_round.size }
pub fn Chances.of_reaching(self, team: Seed, round: Round) -> F64 { @by_round[round - 1][team] }
pub fn Chances.of_title(self, team: Seed) -> F64 { @of_reaching(team, @title_round()) }

// `round` is where the teams' paths join. Until then, neither has any effect on the other.
pub fn Chances.of_meeting(self, first: Seed, second: Seed, round: Round) -> F64 {
  @of_reaching(first, round) * @of_reaching(second, round)
}

pub fn Comparison.change(self, team: Seed, round: Round) -> F64 {
  @after.of_reaching(team, round) - @before.of_reaching(team, round)
}

// Returns how many rounds further a team can expect to go. Its chance of the title alone would
// overlook what a swap means to a weak team.
pub fn Comparison.gain(self, team: Seed) -> F64 {
  var total = 0.0
  for round in 2..=@after.title_round() { total += @change(team, round) }
  total
}

// Returns the round that adds most to a team's gain, or to its loss.
pub fn Comparison.most_changed_round(self, team: Seed) -> Round {
  direction = if @gain(team) > 0.0 { 1.0 } else { -1.0 }
  var best: Round = 2
  for round in 3..=@after.title_round() {
    if direction * @change(team, round) > direction * @change(team, best) { best = round }
  }

  best
}

// Returns the teams that visibly gained, with the largest gain first.
pub fn Comparison.gainers(self) -> List<Seed> { @affected().filter(team => @gain(team) > 0.0) }

// Returns the teams that visibly lost, with the largest loss first.
pub fn Comparison.losers(self) -> List<Seed> { @affected().filter(team => @gain(team) <= 0.0) }

// Returns the teams whose chance of some round visibly changed, with the most affected first.
pub fn Comparison.affected(self) -> List<Seed> {
  List
    .filled_by(@after.by_round[0].size, team => Seed(team))
    .filter(team => @after.title_round()
      .any_below(index => { @change(team, index + 1).abs() >= smallest_shown_change }))
    .sorted_by(team => -@gain(team).abs())
}
