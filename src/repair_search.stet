// Tries every arrangement, apart from those that already cost more than the best so far.
part proofs/repair_search

import ./bracket { Seed }
import ./repair_problem { Arrangement, Cost, Problem, cost_only_grows, rank_is_cost }
import ./repair_rules { Rank }

pub type Search {
  pub readonly best: Arrangement,
  // It ran out of steps, so there may be a better one.
  pub readonly gave_up: Bool = false,
  steps_left: Size,
}

// A step tries one team on one line. The better `start` is, the fewer it takes.
pub fn search(problem: Problem, take start: Arrangement, max_steps: Size) -> Search {
  proved require problem.accepts(start)
  claim problem.accepts(result.best)
  claim result.gave_up or is_unbeaten(problem, result.best, [])

  var state = Search { best: start, steps_left: max_steps }, lines = List<Seed>()
  state.complete(problem, edit lines, problem.no_cost())
  state
}

// No arrangement that starts with these lines is better than `best`.
pub spec fn is_unbeaten(problem: Problem, best: Arrangement, lines: [Seed]) -> Bool {
  opaque

  every other: List<Seed> {
    if completes(problem, lines, other) { is_as_good(problem, best, other) }
  }
}

pub spec fn completes(problem: Problem, lines: [Seed], whole: [Seed]) -> Bool {
  whole.size == problem.team_count() and problem.allows(whole) and lines.is_prefix_of(whole)
}

pub spec fn is_as_good(problem: Problem, best: Arrangement, other: [Seed]) -> Bool {
  problem.rank(best.lines).is_at_most(problem.rank(other))
}

// Tries each way to give the other teams their lines, and leaves `lines` as they were.
fn Search.complete(edit self, problem: Problem, edit lines: List<Seed>, cost: Cost) {
  proved require lines.size <= problem.team_count() and problem.allows(lines)
  proved require problem.has_cost(lines, cost) and problem.accepts(@best)
  claim lines == old lines and problem.accepts(@best) and @best <= old @best
  claim if old @gave_up { @gave_up }
  claim @gave_up or is_unbeaten(problem, @best, lines)

  if @best.cost < cost {
    proof costly_start_loses(problem, @best, lines, cost)
    return
  }

  if lines.size == problem.team_count() {
    found = Arrangement(lines, cost)
    proof full_lines_have_one_arrangement(problem, @best, found)
    if found < @best { @best = found }
    return
  }

  pool = problem.pool(lines.size)
  for index, holder in pool {
    invariant lines == old lines and problem.accepts(@best) and @best <= old @best
    invariant @gave_up or has_tried(problem, @best, lines, pool[..index])

    if lines.has(holder) { continue }
    if @steps_left == 0 {
      @gave_up = true
      return
    }

    @steps_left -= 1
    next = problem.cost_after(lines, cost, holder) else continue
    spec earlier = @best
    lines.push(holder)
    @complete(problem, edit lines, next)
    _ = lines.pop()

    // The lines that were tried before can't beat a new best either.
    proof better_stays_unbeaten(problem, earlier, @best, lines, pool[..index])
  }

  proof pool_has_every_choice(problem, @best, lines)
}
