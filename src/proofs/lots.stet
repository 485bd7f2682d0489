// Why a draw keeps each team in its pot, and why no two series of picks give the same result.
part of lots

spec fn is_ascending(pot: [Seed]) -> Bool {
  every index, team in pot {
    every earlier in 0..index { pot[earlier] < team }
  }
}

spec fn is_pot(
  teams: [Team],
  bracket: Bracket,
  finishing_place: Int,
  has_bye: Bool,
  pot: [Seed],
) -> Bool {
  teams.size <= bracket.team_count() and is_ascending(pot) and every team in pot {
    team < teams.size
      and teams[team].finishing_place == finishing_place
      and not bracket.locked.has(team)
      and bracket.has_bye(team) == has_bye
  }
}

spec fn may_trade(
  teams: [Team],
  bracket: Bracket,
  finishing_place: Int,
  team: Seed,
  other: Seed,
) -> Bool {
  team == other
    or (max(team, other) < min(teams.size, bracket.team_count())
      and teams[team].finishing_place == finishing_place
      and teams[other].finishing_place == finishing_place
      and bracket.can_take_line(team, other))
}

spec fn are_picks(picks: [Seed]) -> Bool {
  every team, pick in picks { pick <= team }
}

// Returns the holders of the first `count` teams, once those have had their turns.
spec fn dealt(picks: [Seed], count: Size) -> [Seed] {
  require are_picks(picks) and count <= picks.size
  decreases count
  claim result.size == count and every team, holder in result {
    holder < count and every other in 0..team { result[other] != holder }
  }

  if count == 0 { return [] }
  last = count - 1
  before = dealt(picks, last)
  range_list(0, count).map(team => {
    Seed(
      if team == picks[last] {
        last
      } else if team == last {
        before[picks[last]]
      } else {
        before[team]
      }
    )
  })
}

proof fn deal_stays_in_pots(
  teams: [Team],
  bracket: Bracket,
  finishing_place: Int,
  picks: [Seed],
  count: Size,
) {
  require are_picks(picks) and count <= picks.size
  require every team, pick in picks { may_trade(teams, bracket, finishing_place, team, pick) }
  decreases count
  claim every team, holder in dealt(picks, count) {
    may_trade(teams, bracket, finishing_place, team, holder)
  }

  if count > 0 {
    deal_stays_in_pots(teams, bracket, finishing_place, picks, count - 1)
  }
}

// The last team's pick is the one that ends up on its line, so the turns can be undone one by one.
proof fn same_holders_have_same_picks(first: [Seed], second: [Seed], count: Size) {
  require are_picks(first) and are_picks(second) and count <= min(first.size, second.size)
  decreases count
  claim if dealt(first, count) == dealt(second, count) { first[..count] == second[..count] }

  if count > 0 and dealt(first, count) == dealt(second, count) {
    same_holders_have_same_picks(first, second, count - 1)
  }
}
