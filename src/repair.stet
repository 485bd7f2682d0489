// Rearranges the whole bracket at once, to remove flags in a way that the teams will accept.
part proofs/repair

import ./bracket { Bracket, Holders, Seed }
import ./flags { Policy, all_flags, flagged_until_clear_round, is_flagged }
import ./repair_annealing { annealed }
import ./repair_clearing { cleared }
import ./repair_problem {
  Arrangement, Problem, Rival, are_rivals, can_trade, gap_in, is_in_order, moves_in, rank_is_cost,
}
import ./repair_rules {
  does_no_harm_to, flag_count, flag_counts, has_flag_in, has_no_repair, is_allowed, is_best,
  is_rearranged, is_repair, rank, seed_gap, team_flag_count,
}
import ./repair_search { Search, completes, is_as_good, is_unbeaten, search }
import ./standings { Team, keeps_finishing_places }

// The search is limited by work and not by the clock, so that its answer never varies. A step takes
// longer with more teams, so this is divided by their number. Sixteen teams with four in each place
// have 24^4 arrangements, and get more than the 16 steps that each could take.
const search_effort = 100_000_000

pub data Repair { holders: Holders, is_best_possible: Bool }

pub type Outcome = found(Repair) | none_exists | none_found

pub fn find_repair(
  teams: [Team],
  policy: Policy,
  bracket: Bracket,
  effort: Size = search_effort,
) -> Outcome {
  require teams.size == bracket.team_count()
  claim if result is :found(found) { is_repair(teams, policy, bracket, found.holders) }
  claim if result is :found(found) and found.is_best_possible {
    is_best(teams, policy, bracket, found.holders)
  }

  claim if result is :none_exists { has_no_repair(teams, policy, bracket) }

  problem = Problem(teams, policy, bracket)
  start = problem.as_it_stands()
  searched = search_with_head_start(problem, start, effort)
  proof outcome_is_true(problem, teams, policy, start, searched)
  if searched.best.cost.flags < start.cost.flags {
    return :found(Repair { holders: searched.best.holders, is_best_possible: not searched.gave_up })
  }

  if searched.gave_up { :none_found } else { :none_exists }
}

// What the organizer is promised of any repair, in terms of where the teams end up.
pub proof fn repair_keeps_promises(
  teams: [Team],
  policy: Policy,
  before: Bracket,
  found: Repair,
  after: Bracket,
) {
  require teams.size == before.team_count() and find_repair(teams, policy, before) == :found(found)
  require before.rearranged(found.holders) == after
  claim every team, line in after.lines() {
    before.slots[line] is some(holder)
      and teams[holder].finishing_place == teams[team].finishing_place
  }

  claim every team in before.locked { after.line_of(team) == before.line_of(team) }
  claim every team in 0..teams.size { after.has_bye(team) == before.has_bye(team) }
  claim every flag in all_flags(teams, policy, after) { not flag.is_new_to(teams, policy, before) }
  claim any team in 0..teams.size {
    any other in 0..team {
      is_flagged(teams, policy, before, team, other)
        and before.meeting_round(team, other) < after.meeting_round(team, other)
    }
  }

  prove is_rearranged(before, found.holders, after)

  fewer_flags_put_a_meeting_later(teams, policy, before, after)
  harmless_bracket_has_no_new_flag(teams, policy, before, after)
}

// Most small brackets are settled at once. For the rest, a good guess rules out far more.
fn search_with_head_start(problem: Problem, start: Arrangement, effort: Size) -> Search {
  proved require problem.accepts(start)
  claim problem.accepts(result.best)
  claim result.gave_up or is_unbeaten(problem, result.best, [])

  max_steps = effort / problem.team_count()
  glance = search(problem, start, max_steps / 100)
  if not glance.gave_up { return glance }

  guess = cleared(problem, glance.best, effort / 2) else glance.best
  search(problem, annealed(problem, guess, effort), max_steps)
}
