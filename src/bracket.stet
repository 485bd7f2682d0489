// A knockout bracket, and the rules that no edit may break. It knows teams only by their seeds.

// A team's rank, counted from 0. People see it counted from 1.
pub type Seed = Size

// A line of the first round, counted from 0 at the top. Places 0 and 1 play, then 2 and 3, and so
// on.
pub type Place = Size

// The first round is 1.
pub type Round = Size

pub type Bracket {
  // The team in each place, or none for a bye.
  pub readonly slots: List<Seed?>,
  // The place of each team.
  pub readonly places: List<Place>,
}
  // The bracket is the smallest that holds the teams.
  claim 2 <= @places.size <= @slots.size < 2 * @places.size and @slots.size % 2 == 0
  claim is_power_of_two(@slots.size)
  // Every team appears in its own place, and in no other.
  claim every team, place in @places { place < @slots.size and @slots[place] == team }
  claim every place, slot in @slots {
    if slot is some(team) { team < @places.size and @places[team] == place }
  }
  // Two byes never face each other.
  claim every place, slot in @slots { slot is not none or @slots[opposite(place)] is not none }
  // Byes go to the highest seeds.
  claim every team, place in @places {
    if @slots[opposite(place)] is none { team < @slots.size - @places.size }
  }

fn is_power_of_two(size: Int) -> Bool {
  size == 1 or (size > 1 and size % 2 == 0 and is_power_of_two(size / 2))
}

// Returns the place that this one plays in the first round.
pub fn opposite(place: Int) -> Int {
  if place % 2 == 0 { place + 1 } else { place - 1 }
}

// Returns the round in which the paths from two places join, or 0 if they're the same place.
pub fn joining_round(first: Place, second: Place) -> Round {
  if first == second { 0 } else { 1 + joining_round(first / 2, second / 2) }
}

// Standard seeding, in which the best seed plays the worst that's left in every round, as long as
// the better seeds win. Byes stand in for the missing seeds at the bottom.
pub fn Bracket.standard(team_count: Size) -> Bracket {
  require team_count >= 2
  claim result.places.size == team_count

  // Each pass doubles the bracket, by giving every seed a new opponent.
  var seeds: List<Seed> = [0, 1], places: List<Place> = [0, 1]
  while seeds.size < team_count {
    invariant 2 <= seeds.size < 2 * team_count and places.size == seeds.size
    invariant seeds.size % 2 == 0 and is_power_of_two(seeds.size)
    invariant every seed, place in places { place < seeds.size and seeds[place] == seed }
    invariant every place, seed in seeds { seed < seeds.size and places[seed] == place }
    invariant every place, seed in seeds { seed + seeds[opposite(place)] == seeds.size - 1 }

    half = seeds.size
    last = 2 * half - 1
    seeds = List.filled_by(2 * half, place => {
      Seed(if place % 2 == 0 { seeds[place / 2] } else { last - seeds[place / 2] })
    })

    places = List.filled_by(2 * half, seed => {
      Place(if seed < half { 2 * places[seed] } else { 2 * places[last - seed] + 1 })
    })
  }

  Bracket {
    slots: seeds.map(seed => if seed < team_count { some(seed) } else { none }),
    places: copy places[..team_count],
  }
}

pub fn Bracket.size(self) -> Size { @slots.size }
pub fn Bracket.team_count(self) -> Size { @places.size }
pub fn Bracket.bye_count(self) -> Size { @slots.size - @places.size }
pub fn Bracket.round_count(self) -> Round { joining_round(0, @slots.size - 1) }
pub fn Bracket.has_bye(self, team: Seed) -> Bool { @slots[opposite(@places[team])] is none }

// Returns the earliest round in which two teams can meet.
pub fn Bracket.meeting_round(self, first: Seed, second: Seed) -> Round {
  joining_round(@places[first], @places[second])
}
