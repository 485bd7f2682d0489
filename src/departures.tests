import ./bracket { joining_round, pairs_two_byes }
import ./samples { every_swap, shuffled_bracket }

type UpTo40Teams = Size where 2 <= it <= 40
type UpTo12Teams = Size where 2 <= it <= 12

// Returns the round in which each pair of teams meets, which is all that a bracket decides.
fn meetings(slots: [Seed?]) -> List<Int> {
  team_count = slots.count(slot => slot is not none)
  lines = List.filled_by(team_count, team => slots.find(Seed(team)) else panic("a team is missing"))
  lines.flat_map(first => lines.map(second => Int(joining_round(first, second))))
}

expect departures(Bracket.standard(each(2..20))).is_empty()

test "one swap is one departure, unless it changes nobody's opponents" {
  standard = Bracket.standard(each(2..=17))
  for swap in every_swap(standard) {
    swapped = standard.after(swap, overrides_byes: true) catch :bye_faces_bye { continue }
    is_changed = meetings(swapped.slots) != meetings(standard.slots)
    expect departures(swapped).size == if is_changed { 1 } else { 0 }
  }
}

test "a swap that was taken back isn't a departure" {
  drawn = shuffled_bracket(16, [(1, 9), (3, 7), (1, 9)])
  expect departures(drawn).map(departure => departure.swap) == [Swap { first: 3, second: 7 }]
}

test "a match that was moved a team at a time, and upside down, is one departure" {
  drawn = shuffled_bracket(16, [(2, 11), (3, 10)])
  expect departures(drawn).map(departure => departure.swap)
    == [Swap { first: 2, second: 10, width: 2 }]
}

test "swapping two teams that meet after their byes isn't a departure" {
  drawn = shuffled_bracket(36, [(145, 210), (250, 3), (209, 250), (131, 70), (34, 68)])
  expect departures(drawn).all(step => meetings(step.after()) != meetings(step.before))
}

fn has_bye(slots: [Seed?], team: Seed) -> Bool {
  slots.chunks(2).any(pair => pair.has(team) and pair.has(none))
}

fn check_departures(drawn: Bracket) {
  var reached = meetings(Bracket.standard(drawn.team_count()).slots)
  for departure in departures(drawn) {
    expect meetings(departure.before) == reached
    expect meetings(departure.after()) != reached and not pairs_two_byes(departure.after())
    reached = meetings(departure.after())

    // No team gets or loses a bye on the way, unless it has in the end.
    for team in 0..drawn.team_count() {
      was_earned = team < drawn.bye_count()
      had_bye = has_bye(departure.before, team)
      if has_bye(departure.after(), team) != had_bye {
        expect had_bye == was_earned and drawn.has_bye(team) != was_earned
      }
    }
  }

  expect reached == meetings(drawn.slots)
}

test "the departures lead from standard seeding to the bracket, by legal steps" (
  team_count: UpTo40Teams,
  swaps: List<(u8, u8)>,
) {
  check_departures(shuffled_bracket(team_count, swaps))
}

test "there are departures for any mix of swaps of teams and of branches" (
  team_count: UpTo40Teams,
  choices: [u16; 6],
  overrides_byes: Bool,
) {
  var drawn = Bracket.standard(team_count)
  swaps = every_swap(drawn)
  for choice in choices {
    drawn = drawn.after(swaps[Int(choice) % swaps.size], overrides_byes) catch _ { continue }
    check_departures(drawn)
  }
}

test "a swap respects the byes just if no two meet, and each that changes hands stays there" (
  team_count: UpTo12Teams,
  so_far: List<(u8, u8)>,
  in_the_end: List<(u8, u8)>,
) {
  (drawn, target) = (shuffled_bracket(team_count, so_far), shuffled_bracket(team_count, in_the_end))
  for swap in every_swap(drawn) {
    after = swap.applied_to(drawn.slots)
    expect respects_byes(drawn.slots, swap, target)
      == (not pairs_two_byes(after) and team_count.all_below(team => {
        has_bye(after, team) == drawn.has_bye(team) or has_bye(after, team) == target.has_bye(team)
      }))
  }
}

test "a bye is handed over even if that brings no team nearer its line" {
  check_departures(shuffled_bracket(13, [
    (9, 10),
    (3, 15),
    (15, 0),
    (13, 9),
    (6, 10),
    (10, 1),
    (12, 3),
  ]))
}

// The proofs only cover a search that returns, and byes are what could leave it with no legal swap.
test "there are departures for every bracket of up to five teams" {
  (team_count, bracket_count) = each((2, 2), (3, 24), (4, 24), (5, 3840))
  standard = Bracket.standard(team_count)
  var waiting: List<Bracket> = [standard], seen = Set.of([standard.slots])
  while waiting.pop() is some(drawn) {
    check_departures(drawn)
    for swap in every_swap(drawn) {
      next = drawn.after(swap, overrides_byes: true) catch :bye_faces_bye { continue }
      if seen.add(next.slots) { waiting.push(next) }
    }
  }

  expect seen.size == bracket_count
}
