// Why the search skips no arrangement that's better than its answer.
part of repair_search

spec fn has_tried(problem: Problem, best: Arrangement, lines: [Seed], holders: [Seed]) -> Bool {
  every holder in holders {
    if problem.allows_next(lines, holder) { is_unbeaten(problem, best, lines + [holder]) }
  }
}

proof fn costly_start_loses(problem: Problem, best: Arrangement, lines: [Seed], cost: Cost) {
  require problem.accepts(best) and problem.has_cost(lines, cost) and best.cost < cost
  claim is_unbeaten(problem, best, lines)

  rank_is_cost(problem, best)
  prove every other: List<Seed> {
    if completes(problem, lines, other) { is_as_good(problem, best, other) }
  } by {
    cost_only_grows(problem, lines, cost, other)
  }
}

proof fn full_lines_have_one_arrangement(problem: Problem, best: Arrangement, found: Arrangement) {
  require problem.accepts(best) and problem.accepts(found)
  claim is_unbeaten(problem, found, found.lines)
  claim found < best or is_unbeaten(problem, best, found.lines)

  prove every other: List<Seed> {
    if completes(problem, found.lines, other) { other == found.lines }
  }

  if best <= found { better_is_unbeaten(problem, found, best, found.lines) }
}

proof fn better_is_unbeaten(
  problem: Problem,
  best: Arrangement,
  better: Arrangement,
  lines: [Seed],
) {
  require problem.accepts(best) and problem.accepts(better) and better <= best
  claim if is_unbeaten(problem, best, lines) { is_unbeaten(problem, better, lines) } by {
    prove every other: List<Seed> {
      if completes(problem, lines, other) { is_as_good(problem, better, other) }
    } by {
      ranks_are_ordered(problem.rank(better.lines), problem.rank(best.lines), problem.rank(other))
    }
  }

  rank_is_cost(problem, best)
  rank_is_cost(problem, better)
  prove is_as_good(problem, better, best.lines)
}

proof fn ranks_are_ordered(first: Rank, second: Rank, third: Rank) {
  require first.is_at_most(second) and second.is_at_most(third)
  claim first.is_at_most(third)
}

proof fn better_stays_unbeaten(
  problem: Problem,
  best: Arrangement,
  better: Arrangement,
  lines: [Seed],
  holders: [Seed],
) {
  require problem.accepts(best) and problem.accepts(better) and better <= best
  claim if has_tried(problem, best, lines, holders) { has_tried(problem, better, lines, holders) }

  prove every holder in holders {
    if is_unbeaten(problem, best, lines + [holder]) {
      is_unbeaten(problem, better, lines + [holder])
    }
  } by {
    better_is_unbeaten(problem, best, better, lines + [holder])
  }
}

proof fn pool_has_every_choice(problem: Problem, best: Arrangement, lines: [Seed]) {
  require lines.size < problem.team_count()
  claim if has_tried(problem, best, lines, problem.pool(lines.size)) {
    is_unbeaten(problem, best, lines)
  } by {
    prove every other: List<Seed> {
      if completes(problem, lines, other) { is_as_good(problem, best, other) }
    }
  }
}
