// Why the swaps that aren't listed as departures change nobody's meetings.
part of departures

// A flip changes one bit of each line in its match.
spec fn flipped(line: Line, start: Line, width: Size) -> Int {
  if (line ^ start) < 2 * width { line ^ width } else { line }
}

proof fn flip_changes_one_bit(swap: Swap, line: Line) {
  require swap.is_flip() and swap.width.is_power_of_two() and swap.first % swap.width == 0
  claim swap.destination(line) == flipped(line, swap.first, swap.width)

  Swap { first, second, width } = swap
  prove first & (width - 1) == 0 and width & (width - 1) == 0
  prove (first <= line < first + width or second <= line < second + width)
    == ((line ^ first) < 2 * width) by bits
  prove if first <= line < first + width { line - first + second == line ^ width } by bits
  prove if second <= line < second + width { line - second + first == line ^ width } by bits
}

proof fn flip_keeps_meeting(start: Line, width: Size, first: Line, second: Line) {
  require width.is_power_of_two()
  claim (flipped(first, start, width) ^ flipped(second, start, width)).bit_width()
    == (first ^ second).bit_width()

  if ((first ^ start) < 2 * width) != ((second ^ start) < 2 * width) {
    low_bit_keeps_width(first ^ second, width)
    prove (first ^ width) ^ second == (first ^ second) ^ width by bits
    prove first ^ (second ^ width) == (first ^ second) ^ width by bits
  } else {
    prove (first ^ width) ^ (second ^ width) == first ^ second by bits
  }
}

proof fn low_bit_keeps_width(number: Int, bit: Size) {
  require number >= 2 * bit
  claim (number ^ bit).bit_width() == number.bit_width() by bits
}

proof fn flip_keeps_meetings(slots: [Seed?], swap: Swap) {
  require exchanges_branches(swap, slots.size) and swap.is_flip()
  claim keeps_meetings(slots, swap)

  prove every line in 0..slots.size {
    swap.destination(line) == flipped(line, swap.first, swap.width)
  } by {
    flip_changes_one_bit(swap, line)
  }

  prove every first in 0..slots.size {
    every second in 0..slots.size {
      joining_round(swap.destination(first), swap.destination(second))
        == joining_round(first, second)
    }
  } by {
    flip_keeps_meeting(swap.first, swap.width, first, second)
  }
}

// The rest of the bracket meets all four lines of a second-round match in the same round.
proof fn outsider_meets_both(first: Line, second: Line, other: Line) {
  require joining_round(first, second) == 2
  claim other / 2 == first / 2
    or other / 2 == second / 2
    or joining_round(first, other) == joining_round(second, other)

  if other / 2 != first / 2 and other / 2 != second / 2 {
    prove (first ^ other) >= 4 and (first ^ other) / 4 == (second ^ other) / 4 by bits
  }
}

proof fn swap_after_byes_keeps_meetings(slots: [Seed?], swap: Swap) {
  require swap.fits(slots.size) and swap.width == 1 and joining_round(swap.first, swap.second) == 2
  require slots.get(opposite(swap.first)) is some(none)
    and slots.get(opposite(swap.second)) is some(none)
  claim keeps_meetings(slots, swap)

  prove every line, slot in slots {
    slot is none
      or line == swap.first
      or line == swap.second
      or joining_round(swap.first, line) == joining_round(swap.second, line)
  } by {
    outsider_meets_both(swap.first, swap.second, line)
  }
}
