// Why the search skips no arrangement that's better than its answer.
part of repair_search

spec fn has_tried(problem: Problem, best: Arrangement, lines: [Seed], holders: [Seed]) -> Bool {
  every holder in holders {
    if problem.allows_next(lines, holder) { is_unbeaten(problem, best, lines + [holder]) }
  }
}

proof fn allowed_step_is_allowed(problem: Problem, lines: [Seed], holder: Seed) {
  require problem.allows(lines) and problem.allows_next(lines, holder)
  claim problem.allows(lines + [holder])
}

proof fn costly_start_loses(problem: Problem, best: Arrangement, lines: [Seed], cost: Cost) {
  require problem.has_cost(lines, cost) and best.cost < cost
  claim is_unbeaten(problem, best, lines)

  prove every other: Arrangement {
    if problem.accepts(other) and lines.is_prefix_of(other.lines) { best <= other }
  } by {
    cost_only_grows(problem, lines, cost, other)
  }
}

proof fn full_lines_have_one_arrangement(problem: Problem, best: Arrangement, found: Arrangement) {
  require problem.accepts(found)
  claim is_unbeaten(problem, found, found.lines)
  claim found < best or is_unbeaten(problem, best, found.lines)

  prove every other: Arrangement {
    if problem.accepts(other) and found.lines.is_prefix_of(other.lines) { found == other }
  } by {
    prove other.lines == found.lines
    prove other.cost.flags == found.cost.flags
    prove every team, holder in found.lines {
      every earlier in 0..team { found.lines[earlier] != holder }
    }

    prove other.takers == found.takers
  }
}

proof fn better_stays_unbeaten(
  problem: Problem,
  best: Arrangement,
  better: Arrangement,
  lines: [Seed],
  holders: [Seed],
) {
  require better <= best
  claim if has_tried(problem, best, lines, holders) { has_tried(problem, better, lines, holders) }
}

proof fn pool_has_every_choice(problem: Problem, best: Arrangement, lines: [Seed]) {
  require lines.size < problem.team_count()
  claim if has_tried(problem, best, lines, problem.pool(lines.size)) {
    is_unbeaten(problem, best, lines)
  } by {
    prove every other: Arrangement {
      if problem.accepts(other) and lines.is_prefix_of(other.lines) { best <= other }
    } by {
      holder = other.lines[lines.size]
      prove other.lines[..lines.size] == lines
      prove problem.allows_next(lines, holder) and (lines + [holder]).is_prefix_of(other.lines)
      prove is_unbeaten(problem, best, lines + [holder])
    }
  }
}
