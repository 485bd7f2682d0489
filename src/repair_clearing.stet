// Looks for an arrangement with no flags at all, however many teams that moves. Byes and top seeds
// can leave so few of those that annealing gets stuck on a last flag. Here a flag weighs more the
// longer it lasts, until it's worth trading for others, which may be easier to remove.
import random
import ./bracket { Holders, Seed }
import ./repair_problem { Arrangement, Problem, Rival }

// The weights start again this often, so that old ones don't drown out the new.
const sweeps_per_attempt = 100

type Clearing {
  holders: Holders,
  // This has one for each of each team's rivals.
  weights: List<List<Int>> = [],
  effort_left: Int,
}

// Returns none if it gives up. `effort` is roughly how many meetings it may look at.
pub fn cleared(problem: Problem, start: Arrangement, effort: Size) -> Arrangement? {
  claim if result is some(found) { problem.accepts(found) }

  var state = Clearing { holders: start.holders, effort_left: effort }
  var rng = random.new(0)  // The seed is fixed, so that the answer is too.
  for sweep in 0..effort {
    if sweep % sweeps_per_attempt == 0 {
      state.weights = problem.rivals.map(rivals => List.filled(rivals.size, 1))
    }

    var flagged = state.add_weight(problem)
    if flagged.is_empty() { return problem.arrangement(state.holders) }

    // In a fixed order, the first of two flagged teams could keep the second from ever moving.
    rng.shuffle(edit flagged)
    for team in flagged {
      if state.effort_left < 0 { return none }
      state.make_best_swap(problem, team, edit rng)
    }
  }

  none
}

// Makes each flag heavier, and returns the teams that have any.
fn Clearing.add_weight(edit self, problem: Problem) -> List<Seed> {
  var flagged = List<Seed>()
  for team, rivals in problem.rivals {
    if @weigh(problem, team) == 0 { continue }
    flagged.push(team)
    for index, rival in rivals {
      if @is_flagged(problem, team, rival) { @weights[team][index] += 1 }
    }
  }

  flagged
}

// A swap that does no worse is better than none, and chance decides between those that do as well.
fn Clearing.make_best_swap(edit self, problem: Problem, team: Seed, edit rng: random.Rng) {
  own_weight = @weigh(problem, team)
  if own_weight == 0 { return }

  var partner = team, best = (0, u64.max_value())
  for other in problem.pool(team) {
    if other == team { continue }
    before = own_weight + @weigh(problem, other)
    @holders.swap(team, other)
    rank = (@weigh(problem, team) + @weigh(problem, other) - before, rng.next())
    @holders.swap(team, other)
    if rank < best { (partner, best) = (other, rank) }
  }

  @holders.swap(team, partner)
}

// Returns the weight of a team's flags.
fn Clearing.weigh(edit self, problem: Problem, team: Seed) -> Int {
  @effort_left -= problem.effort_to_check(team)
  var total = 0
  for index, rival in problem.rivals[team] {
    if @is_flagged(problem, team, rival) { total += @weights[team][index] }
  }

  total
}

fn Clearing.is_flagged(self, problem: Problem, team: Seed, rival: Rival) -> Bool {
  problem.bracket.meeting_round(@holders[team], @holders[rival.team]) < rival.clear_round
}
