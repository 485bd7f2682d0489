import ./samples { shuffled_bracket, teams_in_groups }

// Gives each series of answers in turn, as an odometer counts. A wheel has an answer, and the
// number of answers that it could have.
shared type Odometer { wheels: List<(Int, Int)> = [], used: Size = 0 }

Odometer is Random {
  fn below(edit self, count: Int) -> Int {
    if @used == @wheels.size { @wheels.push((0, count)) }
    @used += 1
    @wheels[@used - 1].0
  }

  fn bytes(edit self, _count: Int) -> List<u8> { panic("a draw only asks for numbers") }
}

// Returns false once every series has been given.
fn Odometer.advance(edit self) -> Bool {
  @used = 0
  while @wheels.pop() is some((answer, count)) {
    if answer + 1 < count {
      @wheels.push((answer + 1, count))
      return true
    }
  }

  false
}

with Random = Odometer {}

// Returns the slots after each way that the lots can fall, and n for its chance of 1 in n.
fn every_draw(teams: [Team], before: Bracket, finishing_place: Int) -> List<(List<Seed?>, Int)> {
  var results = List<(List<Seed?>, Int)>()
  loop {
    after = before.rearranged(draw(teams, before, finishing_place))
    var odds = 1
    for (_, count) in Random.wheels { odds *= count }
    results.push((after.slots, odds))
    if not Random.advance() { return results }
  }
}

// A slow model: every way to deal the place's teams onto its lines, less those that move a locked
// team or change who has a bye.
fn allowed_results(teams: [Team], before: Bracket, finishing_place: Int) -> List<List<Seed?>> {
  var results: List<List<Seed?>> = [[]]
  for line, slot in before.slots {
    candidates = if slot is some(holder) and teams[holder].finishing_place == finishing_place {
      before.slots.filter(
        other => other.map(team => teams[team].finishing_place) == finishing_place
      )
    } else {
      [slot]
    }

    results = results.flat_map(
      above => candidates
        .filter(candidate => candidate is none or not above.has(candidate))
        .filter(candidate => keeps_lock_and_bye(before, candidate else return true, line))
        .map(candidate => above + [candidate])
    )
  }

  results
}

fn keeps_lock_and_bye(before: Bracket, team: Seed, line: Size) -> Bool {
  was = before.line_of(team)
  (was == line or not before.locked.has(team))
    and (before.slots[was ^ 1] is none) == (before.slots[line ^ 1] is none)
}

fn check_draw_is_fair(teams: [Team], before: Bracket, finishing_place: Int) -> Size {
  drawn = every_draw(teams, before, finishing_place)
  allowed = allowed_results(teams, before, finishing_place)
  expect drawn.size == allowed.size
  expect allowed.all(slots => drawn.has((slots, allowed.size)))
  expect Pots(teams, before, finishing_place).can_move_anyone() == (allowed.size > 1)
  allowed.size
}

test "every result that's allowed is exactly as likely as any other, and there are no others" (
  team_count: samples.TeamCount,
  group_count: u8,
  swaps: List<(u8, u8)>,
  locks: (u8?, u8?, u8?),
) {
  teams = teams_in_groups(team_count, 1 + Int(group_count) % 5)
  var before = shuffled_bracket(team_count, swaps)
  for lock in [locks.0, locks.1, locks.2] {
    before.toggle_lock(Int(lock else continue) % team_count)
  }

  for finishing_place in 1..=teams[team_count - 1].finishing_place {
    _ = check_draw_is_fair(teams, before, finishing_place)
  }
}

test "six teams have 720 orders, or 120 if one is locked" {
  var before = Bracket.standard(16)
  expect check_draw_is_fair(teams_in_groups(16, 6), before, 2) == 720
  before.toggle_lock(8)
  expect check_draw_is_fair(teams_in_groups(16, 6), before, 2) == 120
}

test "five winners with three byes are drawn as three and two" {
  expect check_draw_is_fair(teams_in_groups(13, 5), Bracket.standard(13), 1) == 6 * 2
}
