// The terms in which claims speak of a Problem.
part of repair_problem

// Its pools and rivals are those of these teams, under this policy.
pub spec fn Problem.describes(self, teams: [Team], policy: Policy) -> Bool {
  teams.size == @team_count()
    and (every team in 0..teams.size {
      every other: Seed {
        @pool(team).has(other) == (other < teams.size and can_trade(teams, @bracket, team, other))
      }
    })
    and every team, rivals in @rivals {
      are_rivals(teams, policy, @bracket, @movable(), team, rivals, teams.size)
    }
}

pub spec fn Problem.movable(self) -> [Bool] { @leaders.map(leader => @pools[leader].size > 1) }

// The list has each of a team's rivals among the first `count` seeds, in order.
pub spec fn are_rivals(
  teams: [Team],
  policy: Policy,
  bracket: Bracket,
  can_move: [Bool],
  team: Seed,
  rivals: [Rival],
  count: Int,
) -> Bool {
  is_in_order(rivals, count)
    and (every rival in rivals {
      (can_move[team] or can_move[rival.team])
        and rival.clear_round
          == first_clear_round(teams, policy, bracket.round_count(), team, rival.team)
        and rival.earliest_round == min(rival.clear_round, bracket.meeting_round(team, rival.team))
    })
    and every other in 0..count {
      if (can_move[team] or can_move[other])
          and first_clear_round(teams, policy, bracket.round_count(), team, other) > 1 {
        any rival in rivals { rival.team == other }
      }
    }
}

pub spec fn is_in_order(rivals: [Rival], count: Int) -> Bool {
  every later, rival in rivals {
    rival.team < count and every earlier in 0..later { rivals[earlier].team < rival.team }
  }
}

// The arrangement gives every team a line that it may take, and has the right cost.
pub spec fn Problem.accepts(self, found: Arrangement) -> Bool {
  found.holders.size == @team_count()
    and @allows(found.holders)
    and @has_cost(found.holders, found.cost)
    and is_inverse(found.takers, found.holders)
}

pub spec fn is_inverse(takers: [Seed], holders: [Seed]) -> Bool {
  takers.size == holders.size and every holder, team in takers { holders.get(team) == holder }
}

// From here on, `holders` may have just the first few teams, and `holder` is for the next.
pub spec fn Problem.allows(self, holders: [Seed]) -> Bool {
  every team, holder in holders { @allows_next(holders[..team], holder) }
}

pub spec fn Problem.allows_next(self, holders: [Seed], holder: Seed) -> Bool {
  holders.size < @team_count()
    and @pool(holders.size).has(holder)
    and not holders.has(holder)
    and @is_harmless(holders, holder)
}

pub spec fn Problem.is_harmless(self, holders: [Seed], holder: Seed) -> Bool {
  require holders.size < @team_count()

  every rival in @rivals[holders.size] {
    if rival.team < holders.size {
      @round_between(holder, holders[rival.team]) >= rival.earliest_round
    }
  }
}

pub spec fn Problem.has_cost(self, holders: [Seed], cost: Cost) -> Bool {
  cost.flags.size == @bracket.round_count() + 1
    and (every round, count in cost.flags { count == @flags_in(round, holders) })
    and cost.moved == moves_in(holders)
    and cost.seed_gap == gap_in(holders)
}

pub spec fn Problem.round_between(self, first: Seed, second: Seed) -> Int {
  if max(first, second) < @team_count() { @bracket.meeting_round(first, second) } else { 0 }
}

pub spec fn Problem.is_flag_in(
  self,
  round: Int,
  holders: [Seed],
  holder: Seed,
  rival: Rival,
) -> Bool {
  rival.team < holders.size
    and round == @round_between(holder, holders[rival.team])
    and round < rival.clear_round
}

pub spec fn Problem.flags_in(self, round: Int, holders: [Seed]) -> Int {
  team = holders.size - 1
  if not (0 <= team < @team_count()) { return 0 }
  @flags_in(round, holders[..team])
    + @rivals[team].count(rival => @is_flag_in(round, holders[..team], holders[team], rival))
}

pub spec fn moves_in(holders: [Seed]) -> Int {
  holder = holders.last() else return 0
  team = holders.size - 1
  moves_in(holders[..team])
    + Int(holder != team and not holders[..team].has(team))
    + Int(holder > team)
}

pub spec fn gap_in(holders: [Seed]) -> Int {
  holder = holders.last() else return 0
  team = holders.size - 1
  gap_in(holders[..team]) + (holder - team).abs()
}

pub spec fn Problem.rank(self, holders: [Seed]) -> Rank {
  Rank {
    flags: range_list(0, @bracket.round_count() + 1).map(round => @flags_in(round, holders)),
    moved: moves_in(holders),
    seed_gap: gap_in(holders),
    takers: takers_in(holders),
  }
}
