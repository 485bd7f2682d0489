// Tries every arrangement of a repair, apart from those that already cost more than the best so
// far.
import ./bracket { Seed }
import ./repair_problem { Arrangement, Cost, Problem }

pub type Search {
  pub readonly best: Arrangement,
  // It ran out of steps, so there may be a better one.
  pub readonly gave_up: Bool = false,
  steps_left: Size,
}

// A step tries one team on one line. The better `start` is, the fewer it takes.
pub fn search(problem: Problem, take start: Arrangement, max_steps: Size) -> Search {
  var state = Search { best: start, steps_left: max_steps }, lines = List<Seed>()
  state.complete(problem, edit lines, problem.no_cost())
  state
}

// Tries each way to give the other teams their lines, and leaves `lines` as they were.
fn Search.complete(edit self, problem: Problem, edit lines: List<Seed>, cost: Cost) {
  if @best.cost < cost { return }
  if lines.size == problem.team_count() {
    found = Arrangement { lines, cost }
    if found.beats(@best) { @best = found }
    return
  }

  for holder in problem.pool(lines.size) {
    if lines.has(holder) { continue }
    if @steps_left == 0 {
      @gave_up = true
      return
    }

    @steps_left -= 1
    next = problem.cost_after(lines, cost, holder) else continue
    lines.push(holder)
    @complete(problem, edit lines, next)
    _ = lines.pop()
  }
}
