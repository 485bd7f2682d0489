// Tries every arrangement, apart from those that already cost more than the best so far.
part proofs/repair_search

import ./bracket { Seed }
import ./repair_problem { Arrangement, Cost, Problem, cost_only_grows, rank_is_cost }
import ./repair_rules { Rank }

pub type Search {
  pub readonly best: Arrangement,
  // It ran out of steps, so there may be a better one.
  pub readonly gave_up: Bool = false,
  steps_left: Size,
}

// A step tries one team on one line. The better `start` is, the fewer it takes.
pub fn search(problem: Problem, take start: Arrangement, max_steps: Size) -> Search {
  proved require problem.accepts(start)
  claim problem.accepts(result.best)
  claim result.gave_up or is_unbeaten(problem, result.best, [])

  var state = Search { best: start, steps_left: max_steps }, holders = List<Seed>()
  state.complete(problem, edit holders, problem.no_cost())
  state
}

// No arrangement that starts with these holders is better than `best`.
pub spec fn is_unbeaten(problem: Problem, best: Arrangement, holders: [Seed]) -> Bool {
  opaque

  every other: List<Seed> {
    if completes(problem, holders, other) { is_as_good(problem, best, other) }
  }
}

pub spec fn completes(problem: Problem, holders: [Seed], whole: [Seed]) -> Bool {
  whole.size == problem.team_count() and problem.allows(whole) and holders.is_prefix_of(whole)
}

pub spec fn is_as_good(problem: Problem, best: Arrangement, other: [Seed]) -> Bool {
  problem.rank(best.holders).is_at_most(problem.rank(other))
}

// Tries each way to give the other teams their lines, and leaves `holders` as they were.
fn Search.complete(edit self, problem: Problem, edit holders: List<Seed>, cost: Cost) {
  proved require holders.size <= problem.team_count() and problem.allows(holders)
  proved require problem.has_cost(holders, cost) and problem.accepts(@best)
  claim holders == old holders and problem.accepts(@best) and @best <= old @best
  claim if old @gave_up { @gave_up }
  claim @gave_up or is_unbeaten(problem, @best, holders)

  if @best.cost < cost {
    proof costly_start_loses(problem, @best, holders, cost)
    return
  }

  if holders.size == problem.team_count() {
    found = Arrangement(holders, cost)
    proof full_holders_have_one_arrangement(problem, @best, found)
    if found < @best { @best = found }
    return
  }

  pool = problem.pool(holders.size)
  for index, holder in pool {
    invariant holders == old holders and problem.accepts(@best) and @best <= old @best
    invariant @gave_up or has_tried(problem, @best, holders, pool[..index])

    if holders.has(holder) { continue }
    if @steps_left == 0 {
      @gave_up = true
      return
    }

    @steps_left -= 1
    next = problem.cost_after(holders, cost, holder) else continue
    spec earlier = @best
    holders.push(holder)
    @complete(problem, edit holders, next)
    _ = holders.pop()

    // The holders that were tried before can't beat a new best either.
    proof better_stays_unbeaten(problem, earlier, @best, holders, pool[..index])
  }

  proof pool_has_every_choice(problem, @best, holders)
}
