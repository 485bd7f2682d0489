// The terms in which claims speak of a Problem.
part of repair_problem

// Its pools and rivals are those of these teams, under this policy.
pub spec fn Problem.describes(self, teams: [Team], policy: Policy) -> Bool {
  teams.size == @team_count()
    and (every team in 0..teams.size {
      every other: Seed {
        @pool(team).has(other) == (other < teams.size and can_trade(teams, @bracket, team, other))
      }
    })
    and every team, rivals in @rivals {
      are_rivals(teams, policy, @bracket, @movable(), team, rivals, teams.size)
    }
}

pub spec fn Problem.movable(self) -> [Bool] { @leaders.map(leader => @pools[leader].size > 1) }

// The list has each of a team's rivals among the first `count` seeds, in order.
pub spec fn are_rivals(
  teams: [Team],
  policy: Policy,
  bracket: Bracket,
  can_move: [Bool],
  team: Seed,
  rivals: [Rival],
  count: Int,
) -> Bool {
  is_in_order(rivals, count)
    and (every rival in rivals {
      (can_move[team] or can_move[rival.team])
        and rival.clear_round
          == first_clear_round(teams, policy, bracket.round_count(), team, rival.team)
        and rival.earliest_round == min(rival.clear_round, bracket.meeting_round(team, rival.team))
    })
    and every other in 0..count {
      if (can_move[team] or can_move[other])
          and first_clear_round(teams, policy, bracket.round_count(), team, other) > 1 {
        any rival in rivals { rival.team == other }
      }
    }
}

pub spec fn is_in_order(rivals: [Rival], count: Int) -> Bool {
  every later, rival in rivals {
    rival.team < count and every earlier in 0..later { rivals[earlier].team < rival.team }
  }
}

// The arrangement gives every team a line that it may take, and has the right cost.
pub spec fn Problem.accepts(self, found: Arrangement) -> Bool {
  found.lines.size == @team_count()
    and @allows(found.lines)
    and @has_cost(found.lines, found.cost)
    and is_inverse(found.takers, found.lines)
}

pub spec fn is_inverse(takers: [Seed], lines: [Seed]) -> Bool {
  takers.size == lines.size and every holder, team in takers { lines.get(team) == holder }
}

// From here on, `lines` may have just the first few teams, and `holder` is for the next.
pub spec fn Problem.allows(self, lines: [Seed]) -> Bool {
  every team, holder in lines { @allows_next(lines[..team], holder) }
}

pub spec fn Problem.allows_next(self, lines: [Seed], holder: Seed) -> Bool {
  lines.size < @team_count()
    and @pool(lines.size).has(holder)
    and not lines.has(holder)
    and @is_harmless(lines, holder)
}

pub spec fn Problem.is_harmless(self, lines: [Seed], holder: Seed) -> Bool {
  require lines.size < @team_count()

  every rival in @rivals[lines.size] {
    if rival.team < lines.size {
      @round_between(holder, lines[rival.team]) >= rival.earliest_round
    }
  }
}

pub spec fn Problem.has_cost(self, lines: [Seed], cost: Cost) -> Bool {
  cost.flags.size == @bracket.round_count() + 1
    and (every round, count in cost.flags { count == @flags_in(round, lines) })
    and cost.moved == moves_in(lines)
    and cost.seed_gap == gap_in(lines)
}

pub spec fn Problem.round_between(self, first: Seed, second: Seed) -> Int {
  if max(first, second) < @team_count() { @bracket.meeting_round(first, second) } else { 0 }
}

pub spec fn Problem.is_flag_in(
  self,
  round: Int,
  lines: [Seed],
  holder: Seed,
  rival: Rival,
) -> Bool {
  rival.team < lines.size
    and round == @round_between(holder, lines[rival.team])
    and round < rival.clear_round
}

pub spec fn Problem.flags_in(self, round: Int, lines: [Seed]) -> Int {
  team = lines.size - 1
  if not (0 <= team < @team_count()) { return 0 }
  @flags_in(round, lines[..team])
    + @rivals[team].count(rival => @is_flag_in(round, lines[..team], lines[team], rival))
}

pub spec fn moves_in(lines: [Seed]) -> Int {
  holder = lines.last() else return 0
  team = lines.size - 1
  moves_in(lines[..team]) + Int(holder != team and not lines[..team].has(team)) + Int(holder > team)
}

pub spec fn gap_in(lines: [Seed]) -> Int {
  holder = lines.last() else return 0
  team = lines.size - 1
  gap_in(lines[..team]) + (holder - team).abs()
}

pub spec fn Problem.rank(self, lines: [Seed]) -> Rank {
  Rank {
    flags: range_list(0, @bracket.round_count() + 1).map(round => @flags_in(round, lines)),
    moved: moves_in(lines),
    seed_gap: gap_in(lines),
    holders: new_holders(lines),
  }
}
