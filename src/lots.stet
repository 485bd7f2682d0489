// Draws lots among the teams that finished in one place.
import ./bracket { Bracket, Seed }
import ./standings { Team }

// A draw mustn't move a locked team or give away a bye. So the locked teams are left out, and
// those with byes draw apart from those without.
pub data Pots { with_byes: List<Seed>, without_byes: List<Seed>, locked: List<Seed> }

pub fn Pots.new(teams: [Team], bracket: Bracket, finishing_place: Int) -> Pots {
  var pots = Pots { with_byes: [], without_byes: [], locked: [] }
  for seed, team in teams {
    if team.finishing_place != finishing_place { continue }
    if bracket.locked.has(seed) {
      pots.locked.push(seed)
    } else if bracket.has_bye(seed) {
      pots.with_byes.push(seed)
    } else {
      pots.without_byes.push(seed)
    }
  }

  pots
}

pub fn Pots.can_move_anyone(self) -> Bool { @with_byes.size > 1 or @without_byes.size > 1 }

// Returns lines as for Bracket.is_rearrangement.
pub fn draw(teams: [Team], bracket: Bracket, finishing_place: Int) -> List<Seed> {
  pots = Pots(teams, bracket, finishing_place)
  var picks = List.filled_by(teams.size, team => Seed(team))
  pick_from(pots.with_byes, edit picks)
  pick_from(pots.without_byes, edit picks)
  deal(picks)
}

// Each team picks itself or one before it in the pot. A seeded generator wouldn't do, since a large
// pot has more orders than there are seeds.
fn pick_from(pot: [Seed], edit picks: [Seed]) {
  for index, team in pot { picks[team] = pot[Random.below(index + 1)] }
}

// This is the Fisher-Yates shuffle. Each team in turn trades lines with the one that it picked.
fn deal(picks: [Seed]) -> List<Seed> {
  var lines = List<Seed>()
  for team, pick in picks {
    lines.push(team)
    lines.swap(team, pick)
  }

  lines
}
