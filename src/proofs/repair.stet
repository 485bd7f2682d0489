// Why a Problem allows and ranks arrangements just as the rules for whole brackets do.
part of repair

proof fn allowed_holders_rearrange(
  problem: Problem,
  teams: [Team],
  policy: Policy,
  holders: [Seed],
) {
  require problem.describes(teams, policy)
    and problem.allows(holders)
    and holders.size == teams.size
  claim problem.bracket.is_rearrangement(holders) and keeps_finishing_places(teams, holders)
}

proof fn same_size_has_same_rounds(before: Bracket, after: Bracket) {
  require before.size() == after.size()
  claim before.round_count() == after.round_count()
}

proof fn lone_team_stays(
  problem: Problem,
  teams: [Team],
  policy: Policy,
  holders: [Seed],
  team: Seed,
) {
  require problem.describes(teams, policy) and team < teams.size
  require problem.bracket.is_rearrangement(holders) and keeps_finishing_places(teams, holders)
  claim problem.pool(team).has(holders[team])
  claim problem.movable()[team] or holders[team] == team
}

// This says all that the other lemmas need to know about one pair.
proof fn pair_is_described(
  problem: Problem,
  teams: [Team],
  policy: Policy,
  holders: [Seed],
  after: Bracket,
  team: Seed,
  other: Seed,
) {
  require problem.describes(teams, policy) and other < team < teams.size
  require is_rearranged(problem.bracket, holders, after) and keeps_finishing_places(teams, holders)
  claim after.meeting_round(team, other) == problem.round_between(holders[team], holders[other])
  claim every rival in problem.rivals[team] {
    if rival.team == other {
      is_flagged(teams, policy, after, team, other)
          == (after.meeting_round(team, other) < rival.clear_round)
        and is_flagged(teams, policy, problem.bracket, team, other)
          == (problem.bracket.meeting_round(team, other) < rival.clear_round)
        and rival.earliest_round
          == min(rival.clear_round, problem.bracket.meeting_round(team, other))
        and not is_fixed(problem, team, other)
    }
  }

  claim if is_fixed(problem, team, other) {
    after.meeting_round(team, other) == problem.bracket.meeting_round(team, other)
      and is_flagged(teams, policy, after, team, other)
        == is_flagged(teams, policy, problem.bracket, team, other)
  } else if is_flagged(teams, policy, after, team, other) {
    any rival in problem.rivals[team] { rival.team == other }
  }

  prove are_rivals(
    teams,
    policy,
    problem.bracket,
    problem.movable(),
    team,
    problem.rivals[team],
    teams.size,
  )

  same_size_has_same_rounds(problem.bracket, after)
  flagged_until_clear_round(teams, policy, problem.bracket, team, other)
  flagged_until_clear_round(teams, policy, after, team, other)
  lone_team_stays(problem, teams, policy, holders, team)
  lone_team_stays(problem, teams, policy, holders, other)
}

// Neither team can move, so a Problem leaves their meeting out.
spec fn is_fixed(problem: Problem, team: Int, other: Int) -> Bool {
  problem.movable().get(team) == false and problem.movable().get(other) == false
}

proof fn harmless_holders_are_allowed(
  problem: Problem,
  teams: [Team],
  policy: Policy,
  holders: [Seed],
  after: Bracket,
) {
  require problem.describes(teams, policy)
    and is_allowed(teams, policy, problem.bracket, holders, after)
  claim problem.allows(holders)

  prove every team, holder in holders { problem.allows_next(holders[..team], holder) } by {
    lone_team_stays(problem, teams, policy, holders, team)
    prove not holders[..team].has(holder)
    prove every rival in problem.rivals[team] {
      if rival.team < team {
        problem.round_between(holder, holders[rival.team]) >= rival.earliest_round
      }
    } by {
      pair_is_described(problem, teams, policy, holders, after, team, rival.team)
    }
  }
}

proof fn allowed_holders_are_harmless(
  problem: Problem,
  teams: [Team],
  policy: Policy,
  holders: [Seed],
  after: Bracket,
) {
  require problem.describes(teams, policy) and problem.allows(holders)
  require is_rearranged(problem.bracket, holders, after) and keeps_finishing_places(teams, holders)
  claim does_no_harm_to(teams, policy, problem.bracket, after)

  prove every team in 0..teams.size {
    every other in 0..team {
      if is_flagged(teams, policy, after, team, other) {
        is_flagged(teams, policy, problem.bracket, team, other)
          and problem.bracket.meeting_round(team, other) <= after.meeting_round(team, other)
      }
    }
  } by {
    pair_is_described(problem, teams, policy, holders, after, team, other)
    prove problem.is_harmless(holders[..team], holders[team])
  }
}

proof fn rivals_are_enough_to_count(rivals: [Rival], count: Int, counts: fn(Int) -> Bool) {
  require count >= 0 and is_in_order(rivals, count)
  require every other in 0..count {
    if counts(other) {
      any rival in rivals { rival.team == other }
    }
  }

  decreases count
  claim rivals.count(rival => counts(rival.team)) == range_list(0, count).count(counts)

  if rivals.last() is some(last) and last.team == count - 1 {
    rivals_are_enough_to_count(rivals[..rivals.size - 1], count - 1, counts)
  } else if count > 0 {
    rivals_are_enough_to_count(rivals, count - 1, counts)
  }
}

spec fn fixed_flag_count(
  problem: Problem,
  teams: [Team],
  policy: Policy,
  round: Int,
  team: Int,
) -> Int {
  range_list(0, teams.size).count(
    other => is_fixed(problem, team, other)
      and has_flag_in(teams, policy, problem.bracket, round, team, other)
  )
}

proof fn count_splits(
  items: [Int],
  whole: fn(Int) -> Bool,
  first: fn(Int) -> Bool,
  second: fn(Int) -> Bool,
) {
  require every item in items { Int(whole(item)) == Int(first(item)) + Int(second(item)) }
  claim items.count(whole) == items.count(first) + items.count(second)

  if not items.is_empty() { count_splits(items[..items.size - 1], whole, first, second) }
}

spec fn is_loose_flag(
  problem: Problem,
  teams: [Team],
  policy: Policy,
  after: Bracket,
  round: Int,
  team: Int,
  other: Int,
) -> Bool {
  not is_fixed(problem, team, other) and has_flag_in(teams, policy, after, round, team, other)
}

proof fn team_flags_add_up(
  problem: Problem,
  teams: [Team],
  policy: Policy,
  holders: [Seed],
  after: Bracket,
  round: Int,
  team: Seed,
) {
  require problem.describes(teams, policy) and team < teams.size
  require is_rearranged(problem.bracket, holders, after) and keeps_finishing_places(teams, holders)
  claim team_flag_count(teams, policy, after, round, team)
    == fixed_flag_count(problem, teams, policy, round, team) + problem.rivals[team].count(
      rival => problem.is_flag_in(round, holders[..team], holders[team], rival)
    )

  rivals = problem.rivals[team]
  prove is_in_order(rivals, teams.size)
  prove every other in 0..teams.size {
    if is_fixed(problem, team, other) {
      has_flag_in(teams, policy, after, round, team, other)
        == has_flag_in(teams, policy, problem.bracket, round, team, other)
    } else if has_flag_in(teams, policy, after, round, team, other) {
      any rival in rivals { rival.team == other }
    }
  } by {
    if other < team {
      pair_is_described(problem, teams, policy, holders, after, team, other)
    }
  }

  prove every rival in rivals {
    problem.is_flag_in(round, holders[..team], holders[team], rival)
      == (not is_fixed(problem, team, rival.team)
        and has_flag_in(teams, policy, after, round, team, rival.team))
  } by {
    if rival.team < team {
      pair_is_described(problem, teams, policy, holders, after, team, rival.team)
    }
  }

  rivals_are_enough_to_count(
    rivals,
    teams.size,
    other => is_loose_flag(problem, teams, policy, after, round, team, other),
  )
  count_same(
    rivals,
    rival => problem.is_flag_in(round, holders[..team], holders[team], rival),
    rival => is_loose_flag(problem, teams, policy, after, round, team, rival.team),
  )
  count_splits(
    range_list(0, teams.size),
    other => has_flag_in(teams, policy, after, round, team, other),
    other => is_fixed(problem, team, other)
      and has_flag_in(teams, policy, problem.bracket, round, team, other),
    other => is_loose_flag(problem, teams, policy, after, round, team, other),
  )
}

proof fn flags_add_up(
  problem: Problem,
  teams: [Team],
  policy: Policy,
  holders: [Seed],
  after: Bracket,
  round: Int,
  count: Size,
) {
  require problem.describes(teams, policy) and count <= teams.size
  require is_rearranged(problem.bracket, holders, after) and keeps_finishing_places(teams, holders)
  claim range_list(0, count).sum(team => team_flag_count(teams, policy, after, round, team))
    == range_list(0, count).sum(team => fixed_flag_count(problem, teams, policy, round, team))
      + problem.flags_in(round, holders[..count])

  if count > 0 {
    flags_add_up(problem, teams, policy, holders, after, round, count - 1)
    team_flags_add_up(problem, teams, policy, holders, after, round, count - 1)
  }
}

// The first `count` teams' holders show that this team moves, since it has left or its line is
// taken.
spec fn is_known_to_move(holders: [Seed], count: Int, team: Int) -> Bool {
  if team < count {
    seed_gap(holders, team) > 0
  } else {
    any earlier, holder in holders { earlier < count and holder == team }
  }
}

proof fn moves_add_up(before: Bracket, holders: [Seed], count: Size) {
  require before.is_rearrangement(holders) and count <= holders.size
  claim moves_in(holders[..count])
    == range_list(0, holders.size).count(team => is_known_to_move(holders, count, team))

  if count > 0 {
    last = count - 1
    moves_add_up(before, holders, last)
    count_differs_at(
      range_list(0, holders.size),
      last,
      team => is_known_to_move(holders, last, team),
      team => is_known_to_move(holders, if team == last { count } else { last }, team),
    )
    count_differs_at(
      range_list(0, holders.size),
      holders[last],
      team => is_known_to_move(holders, count, team),
      team => is_known_to_move(holders, if team == last { count } else { last }, team),
    )
  }
}

proof fn gaps_add_up(holders: [Seed], count: Size) {
  require count <= holders.size
  claim gap_in(holders[..count]) == range_list(0, count).sum(team => seed_gap(holders, team))

  if count > 0 { gaps_add_up(holders, count - 1) }
}

proof fn equal_differences_compare_alike(first: [Int], second: [Int], third: [Int], fourth: [Int]) {
  require first.size == second.size and first.size == third.size and first.size == fourth.size
  require every index, count in first { count - second[index] == third[index] - fourth[index] }
  claim (first < second) == (third < fourth) and (first == second) == (third == fourth)

  if not first.is_empty() {
    equal_differences_compare_alike(first[1..], second[1..], third[1..], fourth[1..])
  }
}

spec fn fixed_flags(problem: Problem, teams: [Team], policy: Policy, round: Int) -> Int {
  range_list(0, teams.size).sum(team => fixed_flag_count(problem, teams, policy, round, team))
}

// The two ranks differ only by the flags that every arrangement has.
proof fn ranks_agree(
  problem: Problem,
  teams: [Team],
  policy: Policy,
  holders: [Seed],
  after: Bracket,
) {
  require problem.describes(teams, policy)
  require is_rearranged(problem.bracket, holders, after) and keeps_finishing_places(teams, holders)

  spec whole = rank(teams, policy, holders, after)
  spec quick = problem.rank(holders)
  claim whole.moved == quick.moved
    and whole.seed_gap == quick.seed_gap
    and whole.flags.size == quick.flags.size
  claim every round, count in whole.flags {
    count == quick.flags[round] + fixed_flags(problem, teams, policy, round)
  } by {
    flags_add_up(problem, teams, policy, holders, after, round, holders.size)
  }

  moves_add_up(problem.bracket, holders, holders.size)
  gaps_add_up(holders, holders.size)
}

proof fn ranks_compare_alike(
  problem: Problem,
  teams: [Team],
  policy: Policy,
  holders: [Seed],
  after: Bracket,
  other_holders: [Seed],
  other: Bracket,
) {
  require problem.describes(teams, policy)
  require is_rearranged(problem.bracket, holders, after) and keeps_finishing_places(teams, holders)
  require is_rearranged(problem.bracket, other_holders, other)
    and keeps_finishing_places(teams, other_holders)
  claim (flag_counts(teams, policy, after) < flag_counts(teams, policy, other))
    == (problem.rank(holders).flags < problem.rank(other_holders).flags)
  claim rank(teams, policy, holders, after).is_at_most(rank(teams, policy, other_holders, other))
    == problem.rank(holders).is_at_most(problem.rank(other_holders))

  ranks_agree(problem, teams, policy, holders, after)
  ranks_agree(problem, teams, policy, other_holders, other)
  equal_differences_compare_alike(
    flag_counts(teams, policy, after),
    flag_counts(teams, policy, other),
    problem.rank(holders).flags,
    problem.rank(other_holders).flags,
  )
}

// The lemmas above are about any arrangement. The rest apply them to the search's answer.
proof fn outcome_is_true(
  problem: Problem,
  teams: [Team],
  policy: Policy,
  start: Arrangement,
  searched: Search,
) {
  require problem.describes(teams, policy)
    and problem.accepts(start)
    and problem.accepts(searched.best)
  require every team, holder in start.holders { holder == team }
  require searched.gave_up or is_unbeaten(problem, searched.best, [])
  claim if searched.best.cost.flags < start.cost.flags {
    is_repair(teams, policy, problem.bracket, searched.best.holders)
  } else {
    searched.gave_up or has_no_repair(teams, policy, problem.bracket)
  }

  claim searched.gave_up or is_best(teams, policy, problem.bracket, searched.best.holders)

  if searched.best.cost.flags < start.cost.flags {
    fewer_flags_make_a_repair(problem, teams, policy, start, searched.best)
  } else if not searched.gave_up {
    unbeaten_start_has_no_repair(problem, teams, policy, start, searched.best)
  }

  if not searched.gave_up { unbeaten_is_best(problem, teams, policy, searched.best) }
}

proof fn fewer_flags_make_a_repair(
  problem: Problem,
  teams: [Team],
  policy: Policy,
  start: Arrangement,
  best: Arrangement,
) {
  require problem.describes(teams, policy) and problem.accepts(start) and problem.accepts(best)
  require best.cost.flags < start.cost.flags
    and every team, holder in start.holders { holder == team }
  claim is_repair(teams, policy, problem.bracket, best.holders)

  allowed_holders_rearrange(problem, teams, policy, best.holders)
  rank_is_cost(problem, start)
  prove every after: Bracket {
    if is_rearranged(problem.bracket, best.holders, after) {
      does_no_harm_to(teams, policy, problem.bracket, after)
        and flag_counts(teams, policy, after) < flag_counts(teams, policy, problem.bracket)
    }
  } by {
    allowed_holders_are_harmless(problem, teams, policy, best.holders, after)
    ranks_compare_alike(problem, teams, policy, best.holders, after, start.holders, problem.bracket)
  }
}

proof fn unbeaten_start_has_no_repair(
  problem: Problem,
  teams: [Team],
  policy: Policy,
  start: Arrangement,
  best: Arrangement,
) {
  require problem.describes(teams, policy) and problem.accepts(start) and problem.accepts(best)
  require start.cost.flags <= best.cost.flags and is_unbeaten(problem, best, [])
  require every team, holder in start.holders { holder == team }
  claim has_no_repair(teams, policy, problem.bracket)

  rank_is_cost(problem, start)
  rank_is_cost(problem, best)
  prove every holders: List<Seed> {
    every after: Bracket {
      if is_allowed(teams, policy, problem.bracket, holders, after) {
        flag_counts(teams, policy, problem.bracket) <= flag_counts(teams, policy, after)
      }
    }
  } by {
    harmless_holders_are_allowed(problem, teams, policy, holders, after)
    prove completes(problem, [], holders)
    prove is_as_good(problem, best, holders)
    ranks_compare_alike(problem, teams, policy, holders, after, start.holders, problem.bracket)
  }
}

proof fn unbeaten_is_best(problem: Problem, teams: [Team], policy: Policy, best: Arrangement) {
  require problem.describes(teams, policy)
    and problem.accepts(best)
    and is_unbeaten(problem, best, [])
  claim is_best(teams, policy, problem.bracket, best.holders)

  allowed_holders_rearrange(problem, teams, policy, best.holders)
  prove every after: Bracket {
    every other_holders: List<Seed> {
      every other: Bracket {
        if is_rearranged(problem.bracket, best.holders, after)
            and is_allowed(teams, policy, problem.bracket, other_holders, other) {
          rank(teams, policy, best.holders, after)
            .is_at_most(rank(teams, policy, other_holders, other))
        }
      }
    }
  } by {
    harmless_holders_are_allowed(problem, teams, policy, other_holders, other)
    prove completes(problem, [], other_holders)
    ranks_compare_alike(problem, teams, policy, best.holders, after, other_holders, other)
  }
}

proof fn same_flags_have_same_counts(
  teams: [Team],
  policy: Policy,
  before: Bracket,
  after: Bracket,
) {
  require before.size() == after.size()
    and before.team_count() == teams.size
    and after.team_count() == teams.size
  require does_no_harm_to(teams, policy, before, after)
    and does_no_harm_to(teams, policy, after, before)
  claim flag_counts(teams, policy, before) == flag_counts(teams, policy, after)

  prove every round in 0..before.round_count() + 1 {
    flag_count(teams, policy, before, round) == flag_count(teams, policy, after, round)
  } by {
    prove every team in 0..teams.size {
      team_flag_count(teams, policy, before, round, team)
        == team_flag_count(teams, policy, after, round, team)
    } by {
      count_same(
        range_list(0, teams.size),
        other => has_flag_in(teams, policy, before, round, team, other),
        other => has_flag_in(teams, policy, after, round, team, other),
      )
    }
  }
}

proof fn fewer_flags_put_a_meeting_later(
  teams: [Team],
  policy: Policy,
  before: Bracket,
  after: Bracket,
) {
  require before.team_count() == teams.size and after.team_count() == teams.size
  require before.size() == after.size() and does_no_harm_to(teams, policy, before, after)
  require flag_counts(teams, policy, after) < flag_counts(teams, policy, before)
  claim any team in 0..teams.size {
    any other in 0..team {
      is_flagged(teams, policy, before, team, other)
        and before.meeting_round(team, other) < after.meeting_round(team, other)
    }
  }

  if does_no_harm_to(teams, policy, after, before) {
    same_flags_have_same_counts(teams, policy, before, after)
  }

  prove every team in 0..teams.size {
    every other in 0..team {
      if is_flagged(teams, policy, before, team, other)
          and after.meeting_round(team, other) <= before.meeting_round(team, other) {
        is_flagged(teams, policy, after, team, other)
      }
    }
  }
}

proof fn harmless_bracket_has_no_new_flag(
  teams: [Team],
  policy: Policy,
  before: Bracket,
  after: Bracket,
) {
  require before.team_count() == teams.size and after.team_count() == teams.size
  require before.size() == after.size() and does_no_harm_to(teams, policy, before, after)
  claim every flag in all_flags(teams, policy, after) {
    not flag.is_new_to(teams, policy, before)
  } by {
    prove is_flagged(teams, policy, after, flag.second, flag.first)
    prove is_flagged(teams, policy, before, flag.second, flag.first)
      and before.meeting_round(flag.second, flag.first) <= flag.round
  }
}
