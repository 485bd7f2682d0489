// Why the search skips no arrangement that's better than its answer.
part of repair_search

spec fn has_tried(problem: Problem, best: Arrangement, holders: [Seed], tried: [Seed]) -> Bool {
  every holder in tried {
    if problem.allows_next(holders, holder) { is_unbeaten(problem, best, holders + [holder]) }
  }
}

proof fn costly_start_loses(problem: Problem, best: Arrangement, holders: [Seed], cost: Cost) {
  require problem.accepts(best) and problem.has_cost(holders, cost) and best.cost < cost
  claim is_unbeaten(problem, best, holders)

  rank_is_cost(problem, best)
  prove every other: List<Seed> {
    if completes(problem, holders, other) { is_as_good(problem, best, other) }
  } by {
    cost_only_grows(problem, holders, cost, other)
  }
}

proof fn full_holders_have_one_arrangement(
  problem: Problem,
  best: Arrangement,
  found: Arrangement,
) {
  require problem.accepts(best) and problem.accepts(found)
  claim is_unbeaten(problem, found, found.holders)
  claim found < best or is_unbeaten(problem, best, found.holders)

  prove every other: List<Seed> {
    if completes(problem, found.holders, other) { other == found.holders }
  }

  if best <= found { better_is_unbeaten(problem, found, best, found.holders) }
}

proof fn better_is_unbeaten(
  problem: Problem,
  best: Arrangement,
  better: Arrangement,
  holders: [Seed],
) {
  require problem.accepts(best) and problem.accepts(better) and better <= best
  claim if is_unbeaten(problem, best, holders) { is_unbeaten(problem, better, holders) } by {
    prove every other: List<Seed> {
      if completes(problem, holders, other) { is_as_good(problem, better, other) }
    } by {
      ranks_are_ordered(
        problem.rank(better.holders),
        problem.rank(best.holders),
        problem.rank(other),
      )
    }
  }

  rank_is_cost(problem, best)
  rank_is_cost(problem, better)
  prove is_as_good(problem, better, best.holders)
}

proof fn ranks_are_ordered(first: Rank, second: Rank, third: Rank) {
  require first.is_at_most(second) and second.is_at_most(third)
  claim first.is_at_most(third)
}

proof fn better_stays_unbeaten(
  problem: Problem,
  best: Arrangement,
  better: Arrangement,
  holders: [Seed],
  tried: [Seed],
) {
  require problem.accepts(best) and problem.accepts(better) and better <= best
  claim if has_tried(problem, best, holders, tried) { has_tried(problem, better, holders, tried) }

  prove every holder in tried {
    if is_unbeaten(problem, best, holders + [holder]) {
      is_unbeaten(problem, better, holders + [holder])
    }
  } by {
    better_is_unbeaten(problem, best, better, holders + [holder])
  }
}

proof fn pool_has_every_choice(problem: Problem, best: Arrangement, holders: [Seed]) {
  require holders.size < problem.team_count()
  claim if has_tried(problem, best, holders, problem.pool(holders.size)) {
    is_unbeaten(problem, best, holders)
  } by {
    prove every other: List<Seed> {
      if completes(problem, holders, other) { is_as_good(problem, best, other) }
    }
  }
}
