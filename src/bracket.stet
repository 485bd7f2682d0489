// A knockout bracket, and the rules that no edit may break. It knows teams only by their seeds.
import json { Json }
import ./reseeding { Reseeding }

// A team's rank, counted from 0. People see it counted from 1.
pub type Seed = Size

// A line of the first round, counted from 0 at the top. Places 0 and 1 play, then 2 and 3, and so
// on.
pub type Place = Size

// The first round is 1.
pub type Round = Size

// Says how a repair or a draw moves the teams. For each team it has its holder, which is the team
// whose line it takes, or itself if it stays. That team is in turn the holder's taker.
pub type Holders = List<Seed>

pub type Bracket {
  // The team in each place, or none for a bye.
  pub readonly slots: List<Seed?>,
  // The place of each team.
  pub readonly places: List<Place>,
  pub readonly locked: List<Seed> = [],
  // The lower seeds that hold a bye because the organizer gave them one.
  pub readonly granted_byes: List<Seed> = [],
}
  // The bracket is the smallest that holds the teams.
  claim 2 <= @places.size <= @slots.size < 2 * @places.size and @slots.size % 2 == 0
  claim @slots.size.is_power_of_two()
  // Every team appears in its own place, and in no other.
  claim every team, place in @places { place < @slots.size and @slots[place] == team }
  claim every place, slot in @slots {
    if slot is some(team) { team < @places.size and @places[team] == place }
  }
  // Two byes never face each other.
  claim every place, slot in @slots { slot is not none or @slots[opposite(place)] is not none }
  // Byes go to the highest seeds, unless the organizer overrides them.
  // allow(slow-guard): working out the chances takes quadratic time anyway.
  claim every team, place in @places {
    if @slots[opposite(place)] is none {
      team < @slots.size - @places.size or @granted_byes.has(team)
    }
  }
  claim every team in @granted_byes {
    @slots.size - @places.size <= team < @places.size and @slots[opposite(@places[team])] is none
  }
  claim every team in @locked { team < @places.size }

// A bracket that's read from a file is tested against the claims above.
pub Bracket is Json

// Exchanges the `width` places that start at `first` with those that start at `second`.
pub data Swap { first: Place, second: Place, width: Size = 1 }

pub type Refusal = moves_locked_team(Seed) | bye_faces_bye | needs_bye_override(Seed)

// Two places share a branch if they've fed into the same match by the end of this round.
pub spec fn share_branch(first: Int, second: Int, round: Round) -> Bool {
  first >> round == second >> round
}

// Returns the place that this one plays in the first round.
pub fn opposite(place: Int) -> Int {
  if place % 2 == 0 { place + 1 } else { place - 1 }
}

// The rules on byes are written with `opposite`, so this ties them to the first round's matches.
pub proof fn opposite_is_first_opponent(place: Place, other: Place) {
  claim (other == opposite(place)) == (other != place and share_branch(place, other, 1))
}

// Returns the round in which the paths from two places join, or 0 if they're the same place.
pub fn joining_round(first: Place, second: Place) -> Round {
  claim every round in 0..64 { share_branch(first, second, round) == (result <= round) }

  // Each round halves the places' numbers, so they join once their last differing bit is gone.
  (first ^ second).bit_width()
}

// Standard seeding, in which the best seed plays the worst that's left in every round, as long as
// the better seeds win. Byes stand in for the missing seeds at the bottom.
pub fn Bracket.standard(team_count: Size) -> Bracket {
  require team_count >= 2
  claim result.places.size == team_count
  claim result.granted_byes.is_empty() and result.locked.is_empty()
  claim every team in 0..team_count { result.has_bye(team) == (team < result.bye_count()) }

  // In the first round, the best seed plays the worst, the second the next worst, and so on.
  claim every team, place in result.places {
    if result.slots[opposite(place)] is some(opponent) { team + opponent == result.slots.size - 1 }
  }

  // Each pass doubles the bracket, by giving every seed a new opponent.
  var seeds: List<Seed> = [0, 1], places: List<Place> = [0, 1]
  while seeds.size < team_count {
    invariant seeds.size % 2 == 0 and seeds.size.is_power_of_two()
    invariant every seed, place in places { place < seeds.size and seeds[place] == seed }
    invariant every place, seed in seeds { seed < seeds.size and places[seed] == place }
    invariant every place, seed in seeds { seed + seeds[opposite(place)] == seeds.size - 1 }

    half = seeds.size
    last = 2 * half - 1
    seeds = List.filled_by(2 * half, place => {
      Seed(if place % 2 == 0 { seeds[place / 2] } else { last - seeds[place / 2] })
    })

    places = List.filled_by(2 * half, seed => {
      Place(if seed < half { 2 * places[seed] } else { 2 * places[last - seed] + 1 })
    })
  }

  Bracket {
    slots: seeds.map(seed => if seed < team_count { some(seed) } else { none }),
    places: copy places[..team_count],
  }
}

pub fn Bracket.size(self) -> Size { @slots.size }
pub fn Bracket.team_count(self) -> Size { @places.size }
pub fn Bracket.bye_count(self) -> Size { @slots.size - @places.size }
pub fn Bracket.has_bye(self, team: Seed) -> Bool { @slots[opposite(@places[team])] is none }

pub fn Bracket.round_count(self) -> Round {
  claim 1 << result == @slots.size

  joining_round(0, @slots.size - 1)
}

// Returns the earliest round in which two teams can meet.
pub fn Bracket.meeting_round(self, first: Seed, second: Seed) -> Round {
  claim share_branch(@places[first], @places[second], result)
  claim every round in 0..result { not share_branch(@places[first], @places[second], round) }

  // Any two teams can meet, in the final at the latest.
  claim if first != second { 1 <= result <= @round_count() }

  joining_round(@places[first], @places[second])
}

// Returns where the swap takes whatever is in `place`.
pub fn Swap.destination(self, place: Place) -> Place {
  if @first <= place < @first + @width { return place - @first + @second }
  if @second <= place < @second + @width { return place - @second + @first }
  place
}

// Returns true if both sides are inside a bracket of this size, and don't overlap.
pub fn Swap.fits(self, size: Size) -> Bool {
  min(@first, @second) + @width <= max(@first, @second) <= size - @width
}

// Returns true if the two sides play each other, so that only the drawing changes.
pub fn Swap.is_flip(self) -> Bool { (@first ^ @second) == @width }

pub fn Swap.applied_to(self, slots: [Seed?]) -> List<Seed?> {
  require @fits(slots.size)

  List.filled_by(slots.size, place => slots[@destination(place)])
}

pub fn pairs_two_byes(slots: [Seed?]) -> Bool {
  // This decides refusals, so it mustn't see two byes where there are none.
  claim if result {
    any place in 0..slots.size - 1 {
      place % 2 == 0 and slots[place] is none and slots[place + 1] is none
    }
  }

  slots.size.any_below(place => slots[place] is none and slots[opposite(place)] is none)
}

// Returns the bracket after a swap, or fails with a Refusal.
pub fn Bracket.after(self, swap: Swap, overrides_byes: Bool = false) -> Bracket {
  require swap.fits(@slots.size)
  claim if succeeds {
    result.places == @places.map(place => swap.destination(place))
  }

  claim if succeeds { result.slots.size == @slots.size }

  claim if succeeds { keeps_locks(self, result) }

  // Without an override, only one of the highest seeds can get a bye that it didn't have.
  claim if succeeds and not overrides_byes {
    every team in @bye_count()..@places.size {
      if result.has_bye(team) { @has_bye(team) }
    }
  }

  // Nor can one of them lose its bye, even to another that an earlier override left without.
  claim if succeeds and not overrides_byes {
    every team in 0..@bye_count() {
      if @has_bye(team) { result.has_bye(team) }
    }
  }

  // A swap is refused only if it would break one of the rules.
  claim if fails {
    pairs_two_byes(swap.applied_to(@slots)) or any team, place in @places {
      (@locked.has(team) and swap.destination(place) != place)
        or (not overrides_byes
          and @has_bye(team) == (team < @bye_count())
          and @has_bye(team)
            != (swap.applied_to(@slots)[opposite(swap.destination(place))] is none))
    }
  }

  places = @places.map(place => swap.destination(place))
  @check_locks(places)

  slots = swap.applied_to(@slots)
  if pairs_two_byes(slots) { fail Refusal.bye_faces_bye }

  var granted_byes = List<Seed>()
  for team in @bye_count()..places.size {
    if slots[opposite(places[team])] is not none { continue }
    if not overrides_byes and not @has_bye(team) { fail Refusal.needs_bye_override(team) }
    granted_byes.push(team)
  }

  for team in 0..@bye_count() {
    loses_bye = @has_bye(team) and slots[opposite(places[team])] is not none
    if loses_bye and not overrides_byes { fail Refusal.needs_bye_override(team) }
  }

  Bracket { slots, places, locked: @locked, granted_byes }
}

// The two sides of a swap trade places, each in its own order, and nothing else moves.
pub proof fn swap_moves_only_its_sides(before: Bracket, swap: Swap, overrides_byes: Bool) {
  require swap.fits(before.slots.size)
  claim if before.after(swap, overrides_byes) returns after {
    every offset in 0..swap.width {
      after.slots[swap.first + offset] == before.slots[swap.second + offset]
        and after.slots[swap.second + offset] == before.slots[swap.first + offset]
    }
  }

  claim if before.after(swap, overrides_byes) returns after {
    every place, slot in before.slots {
      0 <= place - swap.first < swap.width
        or 0 <= place - swap.second < swap.width
        or after.slots[place] == slot
    }
  }
}

// There are only so many byes, so a team can't get one unless another loses its own.
pub proof fn no_bye_is_added(before: Bracket, swap: Swap, after: Bracket) {
  require before.slots.size == after.slots.size and before.places.size == after.places.size
  require swap.fits(before.slots.size)
  require every place, slot in after.slots { slot == before.slots[swap.destination(place)] }
  require every team in 0..before.places.size {
    if before.has_bye(team) { after.has_bye(team) }
  }

  claim every team in 0..before.places.size {
    if after.has_bye(team) { before.has_bye(team) }
  }

  // No two teams have the same former holder, so every team is one.
  team_count = before.places.size
  owners = range_list(0, team_count).map(team => former_owner(before, swap, after, team))
  prove every owner in owners { 0 <= owner < team_count }
  prove every team, owner in owners {
    if after.has_bye(team) { before.has_bye(owner) } else { owner == team }
  }

  prove owners.all_distinct(owner => owner)
  pigeonhole_in_range(owners, owner => owner, 0, team_count)
}

// Returns the team that had this team's bye before the swap, or the same team if it has no bye.
spec fn former_owner(before: Bracket, swap: Swap, after: Bracket, team: Int) -> Int {
  opposite_place = opposite(after.places[team])
  if after.slots[opposite_place] is not none { return team }
  before.slots[opposite(swap.destination(opposite_place))] else team
}

pub fn Bracket.can_take_line(self, team: Seed, holder: Seed) -> Bool {
  team == holder
    or (@has_bye(team) == @has_bye(holder) and not @locked.has(team) and not @locked.has(holder))
}

// Every line is taken once, no locked team moves, and nobody's bye changes.
pub spec fn Bracket.is_rearrangement(self, holders: [Seed]) -> Bool {
  holders.size == @places.size and every team, holder in holders {
    holder < holders.size
      and @has_bye(holder) == @has_bye(team)
      and (if @locked.has(team) or @locked.has(holder) { holder == team })
      and every other in 0..team { holders[other] != holder }
  }
}

fn Bracket.can_rearrange(self, holders: [Seed]) -> Bool {
  claim result == @is_rearrangement(holders)

  holders.size == @places.size and holders.size.all_below(team => {
    holders[team] < holders.size
      and @can_take_line(team, holders[team])
      and team.all_below(other => holders[other] != holders[team])
  })
}

// Returns the bracket after the teams have all moved at once, in pairs or in longer circles.
pub fn Bracket.rearranged(self, holders: Holders) -> Bracket {
  require @can_rearrange(holders)
  claim result.places.size == @places.size and result.slots.size == @slots.size
  claim every team, holder in holders { result.places[team] == @places[holder] }
  claim keeps_locks(self, result)
  claim every team in 0..@places.size { result.has_bye(team) == @has_bye(team) }
  claim result.granted_byes == @granted_byes

  Bracket {
    ..self,
    slots: @slots.map(slot => slot.map(holder => taker_of(holders, holder))),
    places: holders.map(holder => @places[holder]),
  }
}

pub fn moved_teams(holders: Holders) -> List<Seed> {
  List.filled_by(holders.size, team => Seed(team)).filter(team => holders[team] != team)
}

// Returns the team that takes this one's line.
pub fn taker_of(holders: [Seed], holder: Seed) -> Seed {
  holders.find(holder) else panic("every line is taken")
}

// Returns standard seeding with the same locks, or fails if that would move a locked team.
pub fn Bracket.after_reset(self) -> Bracket {
  claim if succeeds {
    result.places.size == @places.size and result.granted_byes.is_empty()
  }

  claim if succeeds { result.slots == Bracket.standard(@places.size).slots }
  claim if succeeds { keeps_locks(self, result) }
  claim if fails {
    any team, place in @places {
      @locked.has(team) and Bracket.standard(@places.size).places[team] != place
    }
  }

  standard = Bracket.standard(@places.size)
  @check_locks(standard.places)
  Bracket { ..standard, locked: @locked }
}

// Returns the same bracket under other seeds. A bye that isn't earned under those is an override.
pub fn Bracket.reseeded(self, seeds: Reseeding) -> Bracket {
  require seeds.new_seeds.size == @places.size
  claim result.places.size == @places.size and result.slots.size == @slots.size
  claim every was, now in seeds.new_seeds {
    result.places[now] == @places[was]
      and result.has_bye(now) == @has_bye(was)
      and result.locked.has(now) == @locked.has(was)
  }

  slots = @slots.map(slot => slot.map(team => seeds.new_seeds[team]))
  places = seeds.old_seeds.map(team => @places[team])

  var granted_byes = List<Seed>()
  for team in @bye_count()..places.size {
    if slots[opposite(places[team])] is none { granted_byes.push(team) }
  }

  Bracket { slots, places, locked: @locked.map(team => seeds.new_seeds[team]), granted_byes }
}

// A locked team stays where it is, and stays locked.
spec fn keeps_locks(before: Bracket, after: Bracket) -> Bool {
  after.locked == before.locked and every team, place in before.places {
    if before.locked.has(team) { after.places.get(team) == place }
  }
}

fn Bracket.check_locks(self, new_places: [Place]) {
  for team, place in @places {
    if new_places[team] != place and @locked.has(team) { fail Refusal.moves_locked_team(team) }
  }
}

pub fn Bracket.toggle_lock(edit self, team: Seed) {
  require team < @places.size
  claim self == Bracket { ..old self, locked: @locked }
  claim @locked.has(team) != (old @locked).has(team)
  claim every other: Seed {
    if other != team { @locked.has(other) == (old @locked).has(other) }
  }

  if @locked.has(team) { @locked.retain(other => other != team) } else { @locked.push(team) }
}
