// Rearranges the whole bracket at once, to remove flags in a way that the teams will accept.
import ./bracket { Bracket, Seed }
import ./flags { Policy }
import ./repair_problem { Problem }
import ./repair_search { search }
import ./standings { Team }

// The search is limited by work and not by the clock, so that its answer never varies. A step takes
// longer with more teams, so this is divided by their number. Sixteen teams with four in each place
// have 24^4 arrangements, and get more than the 16 steps that each could take.
const search_effort = 100_000_000

// `lines` is as for Bracket.rearranged.
pub data Repair { lines: List<Seed>, is_best_possible: Bool }

pub type Outcome = found(Repair) | none_exists | none_found

pub fn find_repair(
  teams: [Team],
  policy: Policy,
  bracket: Bracket,
  effort: Size = search_effort,
) -> Outcome {
  require teams.size == bracket.team_count()

  problem = Problem(teams, policy, bracket)
  start = problem.as_it_stands()
  searched = search(problem, start, effort / teams.size)
  if searched.best.cost.flags < start.cost.flags {
    return :found(Repair { lines: searched.best.lines, is_best_possible: not searched.gave_up })
  }

  if searched.gave_up { :none_found } else { :none_exists }
}
