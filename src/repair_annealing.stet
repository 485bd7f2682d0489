// Looks for a good repair by simulated annealing, which copes with brackets that have too many
// arrangements to try. It makes random swaps, and keeps ever fewer of those that make things worse.
// Its penalties only steer it, since the problem's own rules judge where each pass ends up.
import random
import ./bracket { Holders, Seed }
import ./repair_problem { Arrangement, Problem }

// The other penalties and the temperatures are relative to this one.
const move_penalty = 1_000

// This is added for a move from one end of a pool to the other.
const widest_gap_penalty = 300

// Each stage is a fifth cooler than the last.
const stage_count = 24

// Every pass starts from the best so far. One with no `harm` penalty never creates a flag or brings
// one earlier, so it has something to show even when some flags have to stay. The others may do so
// on the way, to reach an arrangement that takes many moves at once.
//
// `flag` is the penalty in the semifinals, and each round before costs `growth` percent of the
// next.
table Pass     | temperature: Int | flag: Int | growth: Int | harm: Int? {
  nearby       | 300              | 10_000    | 300         | none
  fewest_moves | 1_000            | 3_000     | 120         | 1_000
  fewest_flags | 3_000            | 6_000     | 120         | 1_000
  later_flags  | 10_000           | 10_000    | 300         | none
}

// Returns `start` or something better. `effort` is roughly how many meetings it may look at.
pub fn annealed(problem: Problem, take start: Arrangement, effort: Size) -> Arrangement {
  claim if problem.accepts(old start) { problem.accepts(result) }

  sweeps = sweeps_per_stage(problem, effort)
  var best = start, rng = random.new(0)  // The seed is fixed, so that the answer is too.
  for pass in Pass.all {
    var walk = Walk(problem, best, pass)
    for _ in 0..stage_count {
      for _ in 0..sweeps {
        for team in 0..problem.team_count() { walk.try_swap(problem, team, edit rng) }
      }

      walk.temperature = walk.temperature * 4 / 5
    }

    if problem.arrangement(walk.holders) is some(found) and found < best { best = found }
  }

  best
}

// A sweep tries a swap for each team, which works out four penalties. A small bracket has few swaps
// to choose from, so it doesn't need all of the effort.
fn sweeps_per_stage(problem: Problem, effort: Size) -> Int {
  sweep_effort =
    4 * List.filled_by(problem.team_count(), team => problem.effort_to_check(team)).sum()
  min(effort.ceil_div(sweep_effort * stage_count * Pass.all.size), problem.team_count().pow(2) / 3)
}

type Walk {
  holders: Holders,
  takers: List<Seed>,
  temperature: Int,
  // This has one for each round.
  flag_penalties: List<Int>,
  harm_penalty: Int?,
}

fn Walk.new(problem: Problem, start: Arrangement, pass: Pass) -> Walk {
  var flag_penalties = List.filled(problem.bracket.round_count() + 1, pass.flag)
  for round in reverse 1..problem.bracket.round_count() - 1 {
    flag_penalties[round] = flag_penalties[round + 1] * pass.growth / 100
  }

  Walk {
    holders: start.holders,
    takers: start.takers,
    temperature: pass.temperature,
    flag_penalties,
    harm_penalty: pass.harm,
  }
}

fn Walk.try_swap(edit self, problem: Problem, team: Seed, edit rng: random.Rng) {
  // Most of the time goes to teams that are flagged or have moved, and some to sending them home.
  own_penalty = @standing_penalty(problem, team)
  if own_penalty == 0 and rng.below(8) != 0 { return }
  pool = problem.pool(team)
  other = if rng.below(8) == 0 { @takers[team] } else { pool[rng.below(pool.size)] }
  if other == team { return }

  // A swap is half as likely to be kept for each temperature's worth of penalty that it adds.
  allowance = @temperature * rng.next().trailing_zeros()
  limit = own_penalty + @standing_penalty(problem, other) + allowance
  @exchange(team, other)
  is_kept = @penalty(problem, team) is some(first)
    and @penalty(problem, other) is some(second)
    and first + second <= limit
  if not is_kept { @exchange(team, other) }
}

fn Walk.exchange(edit self, team: Seed, other: Seed) {
  @holders.swap(team, other)
  @takers.swap(@holders[team], @holders[other])
}

fn Walk.standing_penalty(self, problem: Problem, team: Seed) -> Int {
  @penalty(problem, team) else panic("a forbidden swap is never kept")
}

// Returns none if this pass forbids the team's line.
fn Walk.penalty(self, problem: Problem, team: Seed) -> Int? {
  holder = @holders[team]
  var total = 0
  if holder != team {
    total = move_penalty + widest_gap_penalty * (holder - team).abs() / problem.pool(team).size
  }

  for rival in problem.rivals[team] {
    round = problem.bracket.meeting_round(holder, @holders[rival.team])
    if round < rival.clear_round { total += @flag_penalties[round] }
    if round < rival.earliest_round { total += try @harm_penalty }
  }

  total
}
