import ./bracket { Bracket, Swap }
import ./samples { TeamCount, shuffled_bracket, teams_in_groups }

fn is_close(actual: F64, expected: F64) -> Bool { (actual - expected).abs() < 1e-9 }

fn rated(ratings: [F64]) -> List<Team> {
  ratings.map(rating => Team { name: "{rating}", finishing_place: 1, rating })
}

// One way that a branch can turn out. Each win is a round, its winner, and the loser if any.
data Outcome { chance: F64, winner: Seed?, wins: List<(Round, Seed, Seed?)> }

// A slow model, which plays out every result of every match.
fn outcomes(teams: [Team], slots: [Seed?], round: Round) -> List<Outcome> {
  if slots is [only] { return [Outcome { chance: 1.0, winner: only, wins: [] }] }

  var all = List<Outcome>()
  lower_outcomes = outcomes(teams, slots[slots.size / 2..], round - 1)
  for upper in outcomes(teams, slots[..slots.size / 2], round - 1) {
    for lower in lower_outcomes {
      for (winning, loser) in [(upper.winner, lower.winner), (lower.winner, upper.winner)] {
        winner = winning else continue
        strength = 10.0.pow(teams[winner].rating / 400.0)
        resistance = loser.map(team => 10.0.pow(teams[team].rating / 400.0)) else 0.0
        chance = upper.chance * lower.chance * strength / (strength + resistance)
        all.push(Outcome {
          chance,
          winner,
          wins: upper.wins + lower.wins + [(round, winner, loser)],
        })
      }
    }
  }

  all
}

type SmallTeamCount = TeamCount where it <= 11

test "chances and meetings match playing out every tournament" (
  team_count: SmallTeamCount,
  ratings: [u8; 11],
  swaps: List<(u8, u8)>,
) {
  teams = rated(ratings[..team_count].map(rating => 5.0 * F64(rating)))
  drawn = shuffled_bracket(team_count, swaps)
  var advances = Map<(Seed, Round), F64>(), meetings = Map<(Seed, Seed, Round), F64>()
  for outcome in outcomes(teams, drawn.slots, drawn.round_count()) {
    for (round, winner, losing) in outcome.wins {
      advances.get_or_insert((winner, round), 0.0) += outcome.chance
      loser = losing else continue
      meetings.get_or_insert((min(winner, loser), max(winner, loser), round), 0.0) += outcome.chance
    }
  }

  chances = Chances(teams, drawn.slots)
  expect advances.size == team_count * drawn.round_count()
  for (team, round), chance in advances {
    expect is_close(chances.of_reaching(team, round + 1), chance)
  }

  expect meetings.size == team_count * (team_count - 1) / 2
  for (first, second, round), chance in meetings {
    expect drawn.meeting_round(first, second) == round
    expect is_close(chances.of_meeting(first, second, round), chance)
  }
}

test "a series of brackets gets the very chances that each would by itself" (
  team_count: TeamCount,
  ratings: [u16; 16],
  series: [List<(u8, u8)>; 3],
) {
  scale = each(0.1, 1.0, 1e300)
  teams = rated(ratings[..team_count].map(rating => scale * F64(rating)))
  var matchups = Matchups(teams, Bracket.standard(team_count).slots)
  for swaps in series {
    slots = shuffled_bracket(team_count, swaps).slots
    expect matchups.chances_in(slots) == Chances(teams, slots)
  }
}

test "a lead of 400 wins ten times in eleven" {
  expect is_close(
    Chances(rated([1900.0, 1500.0]), Bracket.standard(2).slots).of_title(0),
    10.0 / 11.0,
  )
}

test "the most extreme ratings still give chances" {
  chances = Chances(rated([F64.max_value(), -F64.max_value()]), Bracket.standard(2).slots)
  expect chances.of_title(0) == 1.0 and chances.of_title(1) == 0.0
}

fn comparison(teams: [Team], swap: Swap) -> Comparison {
  slots = Bracket.standard(teams.size).slots
  Comparison { before: Chances(teams, slots), after: Chances(teams, swap.applied_to(slots)) }
}

test "among equals, the team that's given a bye gains what the other loses" {
  effect = comparison(rated([0.0, 0.0, 0.0]), Swap { first: 0, second: 3 })
  expect effect.gainers() == [2] and effect.losers() == [0]
  expect effect.gain(2) == 0.75 and effect.gain(0) == -0.75
  expect effect.most_changed_round(2) == 2 and effect.most_changed_round(0) == 2
}

test "turning a match upside down affects nobody" {
  expect comparison(teams_in_groups(8, 2), Swap { first: 0, second: 1 }).affected().is_empty()
}

test "the most affected teams come first, each with the round that matters most to it" {
  effect = Comparison {
    before: Chances {
      by_round: [[1.0, 1.0, 1.0, 1.0], [0.5, 0.5, 0.5, 0.5], [0.25, 0.25, 0.25, 0.25]],
    },
    after: Chances {
      by_round: [[1.0, 1.0, 1.0, 1.0], [0.45, 0.55, 0.8, 0.2], [0.35, 0.15, 0.45, 0.05]],
    },
  }

  expect effect.gainers() == [2, 0] and effect.losers() == [3, 1]
  expect List.filled_by(4, team => effect.most_changed_round(team)) == [3, 3, 2, 2]
}
