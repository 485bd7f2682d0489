// Explains a bracket as a short list of swaps from standard seeding. It looks only at the finished
// bracket, so the organizer's trials and errors leave no trace.
part proofs/departures

import ./bracket { Bracket, Line, Seed, Swap, joining_round, opposite }

// `before` has the slots as the earlier departures left them.
pub data Departure { before: List<Seed?>, swap: Swap }

pub fn Departure.after(self) -> List<Seed?> { @swap.applied_to(@before) }

pub fn departures(bracket: Bracket) -> List<Departure> {
  // A step is left out only if every two teams still meet in the same round.
  claim every step in steps_to(bracket) {
    result.has(step) or keeps_meetings(step.before, step.swap)
  }

  claim every step in result { steps_to(bracket).has(step) }

  steps_to(bracket).filter(step => changes_pairings(step.before, step.swap))
}

// Returns swaps that lead from standard seeding to the bracket, including any flips on the way.
fn steps_to(bracket: Bracket) -> List<Departure> {
  spec standard = Bracket.standard(bracket.team_count()).slots
  claim every index, step in result { step.before == slots_after(standard, result[..index]) }
  claim differ_by_flips(slots_after(standard, result), bracket.slots)
  claim every step in result { exchanges_branches(step.swap, step.before.size) }

  var slots = Bracket.standard(bracket.team_count()).slots, found = List<Departure>()
  target = aligned(bracket.slots, slots)
  var target_lines = List.filled(bracket.team_count(), Line(0))
  for line, slot in target {
    if slot is some(team) { target_lines[team] = line }
  }

  while slots != target {
    invariant slots == slots_after(standard, found)

    swap = best_swap(slots, bracket, target_lines)
    found.push(Departure { before: slots, swap })
    slots = swap.applied_to(slots)
  }

  found
}

spec fn slots_after(start: [Seed?], steps: [Departure]) -> [Seed?] {
  step = steps.last() else return start
  step.after()
}

// Two branches differ by flips if one is the other with some of its matches upside down.
spec fn differ_by_flips(first: [Seed?], second: [Seed?]) -> Bool {
  decreases first.size

  if first.size <= 1 or first.size != second.size { return first == second }

  half = second.size / 2
  rest = second.size - half
  (differ_by_flips(first[..half], second[..half])
      and differ_by_flips(first[half..], second[half..]))
    or (differ_by_flips(first[..rest], second[half..])
      and differ_by_flips(first[rest..], second[..half]))
}

spec fn exchanges_branches(swap: Swap, size: Size) -> Bool {
  swap.fits(size) and swap.width.is_power_of_two() and swap.first % swap.width == 0
}

spec fn keeps_meetings(slots: [Seed?], swap: Swap) -> Bool {
  every first, team in slots {
    every second, other in slots {
      team is none
        or other is none
        or joining_round(swap.destination(first), swap.destination(second))
          == joining_round(first, second)
    }
  }
}

// Two teams that have byes and then play each other are as good as one match, so swapping them is
// only a flip too.
fn changes_pairings(slots: [Seed?], swap: Swap) -> Bool {
  claim if exchanges_branches(swap, slots.size) and not result { keeps_meetings(slots, swap) } by {
    if swap.is_flip() {
      flip_keeps_meetings(slots, swap)
    } else {
      swap_after_byes_keeps_meetings(slots, swap)
    }
  }

  both_have_byes =
    swap.width == 1 and faces_bye(slots, swap.first) and faces_bye(slots, swap.second)
  not swap.is_flip() and not (both_have_byes and joining_round(swap.first, swap.second) == 2)
}

// Flips the matches of a branch, which changes nobody's opponents, so that as many teams and byes
// as possible are on their standard lines.
fn aligned(branch: [Seed?], standard: [Seed?]) -> List<Seed?> {
  claim result.size == branch.size and differ_by_flips(result, branch)

  if branch.size == 1 { return copy branch }

  half = branch.size / 2
  (upper, lower) = (branch[..half], branch[half..])

  // A branch that came from elsewhere gets its best seed on top, as in standard seeding, so that
  // one swap can account for all of it.
  should_flip = if branch.any(slot => slot is not none and standard.has(slot)) {
    kept_in_halves(lower, upper, standard) > kept_in_halves(upper, lower, standard)
  } else {
    has_better_seed(lower, upper)
  }

  (top, bottom) = if should_flip { (lower, upper) } else { (upper, lower) }
  aligned(top, standard[..half]) + aligned(bottom, standard[half..])
}

// Returns the most teams and byes that flips can bring to their standard lines.
fn kept(branch: [Seed?], standard: [Seed?]) -> Int {
  if branch is [slot] {
    return if slot == standard[0] { 1 } else { 0 }
  }

  (upper, lower) = (branch[..branch.size / 2], branch[branch.size / 2..])
  max(kept_in_halves(upper, lower, standard), kept_in_halves(lower, upper, standard))
}

fn kept_in_halves(top: [Seed?], bottom: [Seed?], standard: [Seed?]) -> Int {
  kept(top, standard[..top.size]) + kept(bottom, standard[top.size..])
}

fn has_better_seed(branch: [Seed?], other: [Seed?]) -> Bool {
  best = branch.filter_map(slot => slot).min() else return false
  other.all(slot => slot is none or (slot is some(team) and best < team))
}

// Returns the swap that brings the teams nearest to their targets, and moves no bye wrongly. Once
// the right teams have the byes, there's always one that helps. A team with a bye can take its
// whole match to the target, and when those are done, any other can go straight there.
fn best_swap(slots: [Seed?], bracket: Bracket, target_lines: [Line]) -> Swap {
  claim exchanges_branches(result, slots.size)

  var swaps = List<Swap>()
  for line, slot in slots {
    invariant every swap in swaps {
      swap.width.is_power_of_two() and swap.first % swap.width == 0
    }

    goal = target_lines[slot else continue]
    if goal == line { continue }

    swaps.push(Swap { first: line, second: opposite(line) })

    // These take the team to its goal, or else take its match there upside down.
    var width = 1
    while line % width == goal % width or (width == 2 and goal != opposite(line)) {
      invariant width.is_power_of_two()

      swaps.push(Swap { first: line.round_down(width), second: goal.round_down(width), width })
      width *= 2
    }
  }

  swaps
      .map(swap => (swap, progress(slots, target_lines, swap)))
      .filter(((swap, gain)) => gain > 0 and respects_byes(slots, swap, bracket))
      .min_by(((swap, gain)) => (-gain, swap.width))?.0
    else bye_handover(slots, bracket)
}

// Returns how much nearer the teams are to their targets after the swap.
fn progress(slots: [Seed?], target_lines: [Line], swap: Swap) -> Int {
  var gain = 0
  for start in [swap.first, swap.second] {
    for line in start..start + swap.width {
      goal = target_lines[slots[line] else continue]
      gain += distance(line, goal) - distance(swap.destination(line), goal)
    }
  }

  gain
}

// Returns 0 for the same line, 1 for the other side of its match, and 2 for any other.
fn distance(line: Line, goal: Line) -> Int { min(joining_round(line, goal), 2) }

fn faces_bye(slots: [Seed?], line: Line) -> Bool { slots[opposite(line)] is none }

// A swap on the way to the bracket may give or take a team's bye only if the bracket does.
fn respects_byes(slots: [Seed?], swap: Swap, bracket: Bracket) -> Bool {
  require swap.fits(slots.size)

  // A swap of branches moves whole matches, so at most these four lines get a new opponent.
  [swap.first, opposite(swap.first), swap.second, opposite(swap.second)].all(line => {
    has_bye = slots[swap.destination(opposite(swap.destination(line)))] is none
    team = slots[line] else return not has_bye
    has_bye == faces_bye(slots, line) or has_bye == bracket.has_bye(team)
  })
}

// Returns the swap of a team that has yet to lose its bye with one that has yet to get one.
fn bye_handover(slots: [Seed?], bracket: Bracket) -> Swap {
  claim exchanges_branches(result, slots.size)

  var loser: Line? = none, gainer: Line? = none
  for line, slot in slots {
    team = slot else continue
    if faces_bye(slots, line) == bracket.has_bye(team) { continue }
    if bracket.has_bye(team) { gainer = line } else { loser = line }
  }

  (some(first), some(second)) = (loser, gainer) else panic("only a wrong bye can stop progress")
  Swap { first, second }
}
