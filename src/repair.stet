// Rearranges the whole bracket at once, to remove flags in a way that the teams will accept.
import ./bracket { Bracket, Seed }
import ./flags { Policy }
import ./repair_annealing { annealed }
import ./repair_clearing { cleared }
import ./repair_problem { Arrangement, Problem }
import ./repair_search { Search, is_unbeaten, search }
import ./standings { Team }

// The search is limited by work and not by the clock, so that its answer never varies. A step takes
// longer with more teams, so this is divided by their number. Sixteen teams with four in each place
// have 24^4 arrangements, and get more than the 16 steps that each could take.
const search_effort = 100_000_000

// `lines` is as for Bracket.rearranged.
pub data Repair { lines: List<Seed>, is_best_possible: Bool }

pub type Outcome = found(Repair) | none_exists | none_found

pub fn find_repair(
  teams: [Team],
  policy: Policy,
  bracket: Bracket,
  effort: Size = search_effort,
) -> Outcome {
  require teams.size == bracket.team_count()

  problem = Problem(teams, policy, bracket)
  start = problem.as_it_stands()
  searched = search_with_head_start(problem, start, effort)
  if searched.best.cost.flags < start.cost.flags {
    return :found(Repair { lines: searched.best.lines, is_best_possible: not searched.gave_up })
  }

  if searched.gave_up { :none_found } else { :none_exists }
}

// Most small brackets are settled at once. For the rest, a good guess rules out far more.
fn search_with_head_start(problem: Problem, start: Arrangement, effort: Size) -> Search {
  proved require problem.accepts(start)
  claim problem.accepts(result.best)
  claim result.gave_up or is_unbeaten(problem, result.best, [])

  max_steps = effort / problem.team_count()
  glance = search(problem, start, max_steps / 100)
  if not glance.gave_up { return glance }

  guess = cleared(problem, glance.best, effort / 2) else glance.best
  search(problem, annealed(problem, guess, effort), max_steps)
}
