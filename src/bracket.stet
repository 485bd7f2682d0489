// A knockout bracket, and the rules that no edit may break. It knows teams only by their seeds.
import json { Json }

// A team's rank, counted from 0. People see it counted from 1.
pub type Seed = Size

// A position in the first round, counted from 0 at the top. Lines 0 and 1 play, then 2 and 3, and
// so on. A "place" is something else: where a team finished in its group.
pub type Line = Size

// The first round is 1.
pub type Round = Size

// Says how a repair or a draw moves the teams. For each team it has its holder, which is the team
// whose line it takes, or itself if it stays. That team is in turn the holder's taker.
pub type Holders = List<Seed>

pub type Bracket {
  // What each line holds: a team, or none for a bye.
  pub readonly slots: List<Seed?>,
  // Read this through `lines` or `line_of`. It has the name of its key in a saved draft, because
  // the refusal of a damaged one names the keys at fault only if no field is renamed with `as`.
  places: List<Line>,
  pub readonly locked: List<Seed> = [],
  // The lower seeds that hold a bye because the organizer gave them one.
  pub readonly granted_byes: List<Seed> = [],
}
  // The bracket is the smallest that holds the teams.
  claim 2 <= @places.size <= @slots.size < 2 * @places.size and @slots.size % 2 == 0
  claim @slots.size.is_power_of_two()
  // Every team appears on its own line, and on no other.
  claim every team, line in @places { line < @slots.size and @slots[line] == team }
  claim every line, slot in @slots {
    if slot is some(team) { team < @places.size and @places[team] == line }
  }
  // Two byes never face each other.
  claim every line, slot in @slots { slot is not none or @slots[opposite(line)] is not none }
  // Byes go to the highest seeds, unless the organizer overrides them.
  // allow(slow-guard): working out the chances takes quadratic time anyway.
  claim every team, line in @places {
    if @slots[opposite(line)] is none {
      team < @slots.size - @places.size or @granted_byes.has(team)
    }
  }
  claim every team in @granted_byes {
    @slots.size - @places.size <= team < @places.size and @slots[opposite(@places[team])] is none
  }
  claim every team in @locked { team < @places.size }

// A bracket that's read from a file is tested against the claims above.
pub Bracket is Json

// Returns the line of each team.
pub fn Bracket.lines(self) -> [Line] { @places }
pub fn Bracket.line_of(self, team: Seed) -> Line { @places[team] }

// Exchanges the `width` lines that start at `first` with those that start at `second`.
pub data Swap { first: Line, second: Line, width: Size = 1 }

pub type Refusal = moves_locked_team(Seed) | bye_faces_bye | needs_bye_override(Seed)

// Two lines share a branch if they've fed into the same match by the end of this round.
pub spec fn share_branch(first: Int, second: Int, round: Round) -> Bool {
  first >> round == second >> round
}

// Returns the line that this one plays in the first round.
pub fn opposite(line: Int) -> Int {
  if line % 2 == 0 { line + 1 } else { line - 1 }
}

// The rules on byes are written with `opposite`, so this ties them to the first round's matches.
pub proof fn opposite_is_first_opponent(line: Line, other: Line) {
  claim (other == opposite(line)) == (other != line and share_branch(line, other, 1))
}

// Returns the round in which the paths from two lines join, or 0 if they're the same line.
pub fn joining_round(first: Line, second: Line) -> Round {
  claim every round in 0..64 { share_branch(first, second, round) == (result <= round) }

  // Each round halves the lines' numbers, so they join once their last differing bit is gone.
  (first ^ second).bit_width()
}

// Standard seeding, in which the best seed plays the worst that's left in every round, as long as
// the better seeds win. Byes stand in for the missing seeds at the bottom.
pub fn Bracket.standard(team_count: Size) -> Bracket {
  require team_count >= 2
  claim result.team_count() == team_count
  claim result.granted_byes.is_empty() and result.locked.is_empty()
  claim every team in 0..team_count { result.has_bye(team) == (team < result.bye_count()) }

  // In the first round, the best seed plays the worst, the second the next worst, and so on.
  claim every team, line in result.lines() {
    if result.slots[opposite(line)] is some(opponent) { team + opponent == result.slots.size - 1 }
  }

  // Each pass doubles the bracket, by giving every seed a new opponent.
  var seeds: List<Seed> = [0, 1], lines: List<Line> = [0, 1]
  while seeds.size < team_count {
    invariant seeds.size % 2 == 0 and seeds.size.is_power_of_two()
    invariant every seed, line in lines { line < seeds.size and seeds[line] == seed }
    invariant every line, seed in seeds { seed < seeds.size and lines[seed] == line }
    invariant every line, seed in seeds { seed + seeds[opposite(line)] == seeds.size - 1 }

    half = seeds.size
    last = 2 * half - 1
    seeds = List.filled_by(2 * half, line => {
      Seed(if line % 2 == 0 { seeds[line / 2] } else { last - seeds[line / 2] })
    })

    lines = List.filled_by(2 * half, seed => {
      Line(if seed < half { 2 * lines[seed] } else { 2 * lines[last - seed] + 1 })
    })
  }

  Bracket {
    slots: seeds.map(seed => if seed < team_count { some(seed) } else { none }),
    places: copy lines[..team_count],
  }
}

pub fn Bracket.size(self) -> Size { @slots.size }
pub fn Bracket.team_count(self) -> Size { @places.size }
pub fn Bracket.bye_count(self) -> Size { @slots.size - @team_count() }
pub fn Bracket.has_bye(self, team: Seed) -> Bool { @slots[opposite(@line_of(team))] is none }

pub fn Bracket.round_count(self) -> Round {
  claim 1 << result == @slots.size

  joining_round(0, @slots.size - 1)
}

// Returns the earliest round in which two teams can meet.
pub fn Bracket.meeting_round(self, first: Seed, second: Seed) -> Round {
  claim share_branch(@line_of(first), @line_of(second), result)
  claim every round in 0..result { not share_branch(@line_of(first), @line_of(second), round) }

  // Any two teams can meet, in the final at the latest.
  claim if first != second { 1 <= result <= @round_count() }

  joining_round(@line_of(first), @line_of(second))
}

// Returns where the swap takes whatever is on `line`.
pub fn Swap.destination(self, line: Line) -> Line {
  if @first <= line < @first + @width { return line - @first + @second }
  if @second <= line < @second + @width { return line - @second + @first }
  line
}

// Returns true if both sides are inside a bracket of this size, and don't overlap.
pub fn Swap.fits(self, size: Size) -> Bool {
  min(@first, @second) + @width <= max(@first, @second) <= size - @width
}

// Returns true if the two sides play each other, so that only the drawing changes.
pub fn Swap.is_flip(self) -> Bool { (@first ^ @second) == @width }

pub fn Swap.applied_to(self, slots: [Seed?]) -> List<Seed?> {
  require @fits(slots.size)

  List.filled_by(slots.size, line => slots[@destination(line)])
}

pub fn pairs_two_byes(slots: [Seed?]) -> Bool {
  // This decides refusals, so it mustn't see two byes where there are none.
  claim if result {
    any line in 0..slots.size - 1 {
      line % 2 == 0 and slots[line] is none and slots[line + 1] is none
    }
  }

  slots.size.any_below(line => slots[line] is none and slots[opposite(line)] is none)
}

// Returns the bracket after a swap, or fails with a Refusal.
pub fn Bracket.after(self, swap: Swap, overrides_byes: Bool = false) -> Bracket {
  require swap.fits(@slots.size)
  claim if succeeds {
    result.lines() == @lines().map(line => swap.destination(line))
  }

  claim if succeeds { result.slots.size == @slots.size }

  claim if succeeds { keeps_locks(self, result) }

  // Without an override, only one of the highest seeds can get a bye that it didn't have.
  claim if succeeds and not overrides_byes {
    every team in @bye_count()..@team_count() {
      if result.has_bye(team) { @has_bye(team) }
    }
  }

  // Nor can one of them lose its bye, even to another that an earlier override left without.
  claim if succeeds and not overrides_byes {
    every team in 0..@bye_count() {
      if @has_bye(team) { result.has_bye(team) }
    }
  }

  // A swap is refused only if it would break one of the rules.
  claim if fails {
    pairs_two_byes(swap.applied_to(@slots)) or any team, line in @lines() {
      (@locked.has(team) and swap.destination(line) != line)
        or (not overrides_byes
          and @has_bye(team) == (team < @bye_count())
          and @has_bye(team) != (swap.applied_to(@slots)[opposite(swap.destination(line))] is none))
    }
  }

  lines = @lines().map(line => swap.destination(line))
  @check_locks(lines)

  slots = swap.applied_to(@slots)
  if pairs_two_byes(slots) { fail Refusal.bye_faces_bye }

  var granted_byes = List<Seed>()
  for team in @bye_count()..lines.size {
    if slots[opposite(lines[team])] is not none { continue }
    if not overrides_byes and not @has_bye(team) { fail Refusal.needs_bye_override(team) }
    granted_byes.push(team)
  }

  for team in 0..@bye_count() {
    loses_bye = @has_bye(team) and slots[opposite(lines[team])] is not none
    if loses_bye and not overrides_byes { fail Refusal.needs_bye_override(team) }
  }

  Bracket { slots, places: lines, locked: @locked, granted_byes }
}

// The two sides of a swap trade lines, each in its own order, and nothing else moves.
pub proof fn swap_moves_only_its_sides(before: Bracket, swap: Swap, overrides_byes: Bool) {
  require swap.fits(before.slots.size)
  claim if before.after(swap, overrides_byes) returns after {
    every offset in 0..swap.width {
      after.slots[swap.first + offset] == before.slots[swap.second + offset]
        and after.slots[swap.second + offset] == before.slots[swap.first + offset]
    }
  }

  claim if before.after(swap, overrides_byes) returns after {
    every line, slot in before.slots {
      0 <= line - swap.first < swap.width
        or 0 <= line - swap.second < swap.width
        or after.slots[line] == slot
    }
  }
}

// There are only so many byes, so a team can't get one unless another loses its own.
pub proof fn no_bye_is_added(before: Bracket, swap: Swap, after: Bracket) {
  require before.slots.size == after.slots.size and before.team_count() == after.team_count()
  require swap.fits(before.slots.size)
  require every line, slot in after.slots { slot == before.slots[swap.destination(line)] }
  require every team in 0..before.team_count() {
    if before.has_bye(team) { after.has_bye(team) }
  }

  claim every team in 0..before.team_count() {
    if after.has_bye(team) { before.has_bye(team) }
  }

  // No two teams have the same former holder, so every team is one.
  team_count = before.team_count()
  owners = range_list(0, team_count).map(team => former_owner(before, swap, after, team))
  prove every owner in owners { 0 <= owner < team_count }
  prove every team, owner in owners {
    if after.has_bye(team) { before.has_bye(owner) } else { owner == team }
  }

  prove owners.all_distinct(owner => owner)
  pigeonhole_in_range(owners, owner => owner, 0, team_count)
}

// Returns the team that had this team's bye before the swap, or the same team if it has no bye.
spec fn former_owner(before: Bracket, swap: Swap, after: Bracket, team: Int) -> Int {
  opposite_line = opposite(after.lines()[team])
  if after.slots[opposite_line] is not none { return team }
  before.slots[opposite(swap.destination(opposite_line))] else team
}

pub fn Bracket.can_take_line(self, team: Seed, holder: Seed) -> Bool {
  team == holder
    or (@has_bye(team) == @has_bye(holder) and not @locked.has(team) and not @locked.has(holder))
}

// Every line is taken once, no locked team moves, and nobody's bye changes.
pub spec fn Bracket.is_rearrangement(self, holders: [Seed]) -> Bool {
  holders.size == @team_count() and every team, holder in holders {
    holder < holders.size
      and @has_bye(holder) == @has_bye(team)
      and (if @locked.has(team) or @locked.has(holder) { holder == team })
      and every other in 0..team { holders[other] != holder }
  }
}

fn Bracket.can_rearrange(self, holders: [Seed]) -> Bool {
  claim result == @is_rearrangement(holders)

  holders.size == @team_count() and holders.size.all_below(team => {
    holders[team] < holders.size
      and @can_take_line(team, holders[team])
      and team.all_below(other => holders[other] != holders[team])
  })
}

// Returns the bracket after the teams have all moved at once, in pairs or in longer circles.
pub fn Bracket.rearranged(self, holders: Holders) -> Bracket {
  require @can_rearrange(holders)
  claim result.team_count() == @team_count() and result.slots.size == @slots.size
  claim every team, holder in holders { result.line_of(team) == @line_of(holder) }
  claim keeps_locks(self, result)
  claim every team in 0..@team_count() { result.has_bye(team) == @has_bye(team) }
  claim result.granted_byes == @granted_byes

  Bracket {
    ..self,
    slots: @slots.map(slot => slot.map(holder => taker_of(holders, holder))),
    places: holders.map(holder => @line_of(holder)),
  }
}

pub fn moved_teams(holders: Holders) -> List<Seed> {
  List.filled_by(holders.size, team => Seed(team)).filter(team => holders[team] != team)
}

// Returns the team that takes this one's line.
pub fn taker_of(holders: [Seed], holder: Seed) -> Seed {
  holders.find(holder) else panic("every line is taken")
}

// Returns standard seeding with the same locks, or fails if that would move a locked team.
pub fn Bracket.after_reset(self) -> Bracket {
  claim if succeeds {
    result.team_count() == @team_count() and result.granted_byes.is_empty()
  }

  claim if succeeds { result.slots == Bracket.standard(@team_count()).slots }
  claim if succeeds { keeps_locks(self, result) }
  claim if fails {
    any team, line in @lines() {
      @locked.has(team) and Bracket.standard(@team_count()).line_of(team) != line
    }
  }

  standard = Bracket.standard(@team_count())
  @check_locks(standard.lines())
  Bracket { ..standard, locked: @locked }
}

// Returns the same bracket under other seeds. A bye that isn't earned under those is an override.
// Each list is indexed by the other kind of seed.
pub fn Bracket.reseeded(self, new_seeds: [Seed], old_seeds: [Seed]) -> Bracket {
  require new_seeds.size == @team_count() and old_seeds.size == @team_count()
  proved require every was, now in new_seeds { now < old_seeds.size and old_seeds[now] == was }
  proved require every now, was in old_seeds { was < new_seeds.size and new_seeds[was] == now }
  claim result.team_count() == @team_count() and result.slots.size == @slots.size
  claim every was, now in new_seeds {
    result.line_of(now) == @line_of(was)
      and result.has_bye(now) == @has_bye(was)
      and result.locked.has(now) == @locked.has(was)
  }

  slots = @slots.map(slot => slot.map(team => new_seeds[team]))
  lines = old_seeds.map(team => @line_of(team))

  var granted_byes = List<Seed>()
  for team in @bye_count()..lines.size {
    if slots[opposite(lines[team])] is none { granted_byes.push(team) }
  }

  Bracket { slots, places: lines, locked: @locked.map(team => new_seeds[team]), granted_byes }
}

// A locked team stays where it is, and stays locked.
spec fn keeps_locks(before: Bracket, after: Bracket) -> Bool {
  after.locked == before.locked and every team, line in before.lines() {
    if before.locked.has(team) { after.lines().get(team) == line }
  }
}

fn Bracket.check_locks(self, new_lines: [Line]) {
  for team, line in @lines() {
    if new_lines[team] != line and @locked.has(team) { fail Refusal.moves_locked_team(team) }
  }
}

pub fn Bracket.toggle_lock(edit self, team: Seed) {
  require team < @team_count()
  claim self == Bracket { ..old self, locked: @locked }
  claim @locked.has(team) != (old @locked).has(team)
  claim every other: Seed {
    if other != team { @locked.has(other) == (old @locked).has(other) }
  }

  if @locked.has(team) { @locked.retain(other => other != team) } else { @locked.push(team) }
}
