// Draws lots among the teams that finished in one place.
part proofs/lots

import ./bracket { Bracket, Holders, Seed }
import ./standings { Team, keeps_finishing_places }

// A draw mustn't move a locked team or give away a bye. So the locked teams are left out, and
// those with byes draw apart from those without.
pub data Pots { with_byes: List<Seed>, without_byes: List<Seed>, locked: List<Seed> }

pub fn Pots.new(teams: [Team], bracket: Bracket, finishing_place: Int) -> Pots {
  require teams.size == bracket.team_count()
  claim is_pot(teams, bracket, finishing_place, true, result.with_byes)
  claim is_pot(teams, bracket, finishing_place, false, result.without_byes)

  var pots = Pots { with_byes: [], without_byes: [], locked: [] }
  for seed, team in teams {
    invariant is_pot(teams[..seed], bracket, finishing_place, true, pots.with_byes)
    invariant is_pot(teams[..seed], bracket, finishing_place, false, pots.without_byes)

    if team.finishing_place != finishing_place { continue }
    if bracket.locked.has(seed) {
      pots.locked.push(seed)
    } else if bracket.has_bye(seed) {
      pots.with_byes.push(seed)
    } else {
      pots.without_byes.push(seed)
    }
  }

  pots
}

pub fn Pots.can_move_anyone(self) -> Bool { @with_byes.size > 1 or @without_byes.size > 1 }

pub fn draw(teams: [Team], bracket: Bracket, finishing_place: Int) -> Holders {
  require teams.size == bracket.team_count()
  claim bracket.is_rearrangement(result) and keeps_finishing_places(teams, result)
  claim every team, holder in result {
    if teams[team].finishing_place != finishing_place { holder == team }
  }

  pots = Pots(teams, bracket, finishing_place)
  var picks = List.filled_by(teams.size, team => Seed(team))
  pick_from(pots.with_byes, edit picks)
  pick_from(pots.without_byes, edit picks)

  proof deal_stays_in_pots(teams, bracket, finishing_place, picks, picks.size)
  deal(picks)
}

// Each team picks itself or one before it in the pot. A seeded generator wouldn't do, since a large
// pot has more orders than there are seeds.
fn pick_from(pot: [Seed], edit picks: [Seed]) {
  proved require is_ascending(pot) and every team in pot { team < picks.size }
  claim picks.size == (old picks).size
  claim every team, pick in picks {
    if pot.has(team) { pot.has(pick) and pick <= team } else { pick == (old picks)[team] }
  }

  // Each pick has a random number of its own, and no two numbers give the same pick.
  claim Random.below.calls.size == pot.size and every index, call in Random.below.calls {
    call.args.n == index + 1 and call.result is some(at) and picks[pot[index]] == pot[at]
  }

  for index, team in pot {
    invariant Random.below.calls.size == index and every earlier, call in Random.below.calls {
      call.args.n == earlier + 1
        and call.result is some(at)
        and 0 <= at <= earlier
        and picks[pot[earlier]] == pot[at]
    }

    picks[team] = pot[Random.below(index + 1)]
  }
}

// This is the Fisher-Yates shuffle. Each team in turn trades lines with the one that it picked.
fn deal(picks: [Seed]) -> Holders {
  proved require are_picks(picks)
  claim result == dealt(picks, picks.size)

  var holders = List<Seed>()
  for team, pick in picks {
    holders.push(team)
    holders.swap(team, pick)
  }

  holders
}

// Every series of picks is as likely as any other, so every result is too if no two series share
// one.
pub proof fn each_result_has_one_way(first: [Seed], second: [Seed]) {
  require are_picks(first) and are_picks(second) and first.size == second.size
  claim if deal(first) == deal(second) { first == second }

  same_holders_have_same_picks(first, second, first.size)
}
