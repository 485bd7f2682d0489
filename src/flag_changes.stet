// What a departure does to the flagged meetings.
import ./bracket { Line, Round, joining_round }
import ./departures { Departure }
import ./flags { Flag, Policy, flag_in_round }
import ./standings { Team }

pub type FlagChange =
  | removed(Flag)
  | put_later(was: Flag, now: Flag)
  | created(Flag)
  | brought_earlier(was: Flag, now: Flag)

// Returns the changes in the order of the cases above, and then by round and by seed.
pub fn flag_changes(
  teams: [Team],
  policy: Policy,
  round_count: Round,
  step: Departure,
) -> List<FlagChange> {
  var found = List<FlagChange>()
  for line, slot in step.before {
    team = slot else continue
    destination = step.swap.destination(line)
    if destination == line { continue }

    for other_line in 0..step.before.size {
      // Two teams that both move are looked at once, from the later line.
      other_destination = step.swap.destination(other_line)
      if other_destination != other_line and other_line >= line { continue }

      old_round = joining_round(line, other_line)
      new_round = joining_round(destination, other_destination)
      if new_round == old_round { continue }

      other = step.before[other_line] else continue
      was = flag_in_round(teams, policy, round_count, team, other, old_round)
      now = flag_in_round(teams, policy, round_count, team, other, new_round)
      if change_between(was, now) is some(change) { found.push(change) }
    }
  }

  found.sorted_by(listing_order)
}

// These are one pair's flags before and after its meeting moved to another round.
fn change_between(before: Flag?, after: Flag?) -> FlagChange? {
  match (before, after) {
    (none, none) => none
    (some(was), none) => :removed(was)
    (none, some(now)) => :created(now)
    (some(was), some(now)) if was.round < now.round => :put_later(was, now)
    (some(was), some(now)) => :brought_earlier(was, now)
  }
}

fn listing_order(change: FlagChange) -> (Int, Int, Int, Int) {
  (position, flag) = match change {
    :removed(was) => (0, was)
    :put_later(was, _) => (1, was)
    :created(now) => (2, now)
    :brought_earlier(_, now) => (3, now)
  }

  (position, flag.round, flag.first, flag.second)
}
