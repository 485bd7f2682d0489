// Why a search can go by the cost of the first few teams' lines.
part of repair_problem

proof fn flags_only_grow(problem: Problem, round: Int, lines: [Seed], count: Int) {
  require 0 <= count <= lines.size <= problem.team_count()
  claim problem.flags_in(round, lines[..count]) <= problem.flags_in(round, lines)

  if count < lines.size {
    flags_only_grow(problem, round, lines[..lines.size - 1], count)
  }
}

proof fn moves_only_grow(lines: [Seed], count: Int) {
  require 0 <= count <= lines.size
  claim moves_in(lines[..count]) <= moves_in(lines) and gap_in(lines[..count]) <= gap_in(lines)

  if count < lines.size { moves_only_grow(lines[..lines.size - 1], count) }
}

pub proof fn cost_only_grows(problem: Problem, lines: [Seed], cost: Cost, whole: [Seed]) {
  require problem.has_cost(lines, cost)
    and whole.size == problem.team_count()
    and lines.is_prefix_of(whole)
  claim cost.flags <= problem.rank(whole).flags
  claim cost.moved <= problem.rank(whole).moved and cost.seed_gap <= problem.rank(whole).seed_gap

  prove every round, count in cost.flags { count <= problem.rank(whole).flags[round] } by {
    flags_only_grow(problem, round, whole, lines.size)
  }

  moves_only_grow(whole, lines.size)
}

pub proof fn rank_is_cost(problem: Problem, found: Arrangement) {
  require problem.accepts(found)

  spec rank = problem.rank(found.lines)
  claim rank.flags == found.cost.flags and rank.moved == found.cost.moved
  claim rank.seed_gap == found.cost.seed_gap and rank.holders == found.takers

  prove every team, holder in found.lines {
    every earlier in 0..team { found.lines[earlier] != holder }
  } by {
    prove found.lines[..team][earlier] != holder
  }
}
