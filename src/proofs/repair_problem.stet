// Why a search can go by the cost of the first few teams' lines.
part of repair_problem

proof fn flags_only_grow(problem: Problem, round: Int, lines: [Seed], count: Int) {
  require 0 <= count <= lines.size <= problem.team_count()
  claim problem.flags_in(round, lines[..count]) <= problem.flags_in(round, lines)

  if count < lines.size {
    flags_only_grow(problem, round, lines[..lines.size - 1], count)
  }
}

proof fn moves_only_grow(lines: [Seed], count: Int) {
  require 0 <= count <= lines.size
  claim moves_in(lines[..count]) <= moves_in(lines) and gap_in(lines[..count]) <= gap_in(lines)

  if count < lines.size { moves_only_grow(lines[..lines.size - 1], count) }
}

pub proof fn cost_only_grows(problem: Problem, lines: [Seed], cost: Cost, whole: Arrangement) {
  require problem.has_cost(lines, cost)
    and problem.accepts(whole)
    and lines.is_prefix_of(whole.lines)
  claim cost <= whole.cost

  prove every round, count in cost.flags { count <= whole.cost.flags[round] } by {
    flags_only_grow(problem, round, whole.lines, lines.size)
  }

  moves_only_grow(whole.lines, lines.size)
  prove not (whole.cost.flags < cost.flags)
}
