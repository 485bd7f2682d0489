// Why a search can go by the cost of the first few teams' holders.
part of repair_problem

pub proof fn cost_only_grows(problem: Problem, holders: [Seed], cost: Cost, whole: [Seed]) {
  require problem.has_cost(holders, cost)
    and whole.size == problem.team_count()
    and holders.is_prefix_of(whole)
  claim cost.flags <= problem.rank(whole).flags
  claim cost.moved <= problem.rank(whole).moved and cost.seed_gap <= problem.rank(whole).seed_gap
}

pub proof fn rank_is_cost(problem: Problem, found: Arrangement) {
  require problem.accepts(found)

  spec rank = problem.rank(found.holders)
  claim rank.flags == found.cost.flags and rank.moved == found.cost.moved
  claim rank.seed_gap == found.cost.seed_gap and rank.takers == found.takers
}
