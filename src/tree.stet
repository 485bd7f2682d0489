// Where a bracket's labels and strokes go when it's drawn in text, on the screen or in the export.
import ./bracket { Line, Round }

// A roomy tree has a blank row between lines, so that each winner's stroke starts midway.
pub data Tree { size: Size, is_roomy: Bool }

fn Tree.spacing(self) -> Size {
  if @is_roomy { 2 } else { 1 }
}

pub fn Tree.row_count(self) -> Size { (@size - 1) * @spacing() + 1 }

pub fn Tree.line_at(self, row: Size) -> Line? {
  if row % @spacing() == 0 { row / @spacing() } else { none }
}

// Returns the row that the team on `line` is on after it has won this many rounds.
pub fn Tree.row_after(self, line: Line, rounds: Size) -> Size {
  width = 1 << rounds
  start = line.round_down(width)
  if @is_roomy { 2 * start + width - 1 } else { start }
}

// Returns true if a stroke runs along this row into the round.
pub fn Tree.has_stroke(self, row: Size, round: Round) -> Bool {
  row == @row_after(row / @spacing(), round - 1)
}

// Returns this row's part of the upright that joins the two sides of a match.
pub fn Tree.joint(self, row: Size, round: Round) -> Str {
  width = 1 << round
  start = (row / @spacing()).round_down(width)
  upper = @row_after(start, round - 1)
  lower = @row_after(start + width / 2, round - 1)
  winner = @row_after(start, round)

  if row == upper {
    return if row == winner { "┬" } else { "┐" }
  }

  if row == lower { return "┘" }
  if row == winner { return "├" }
  if upper < row < lower { "│" } else { " " }
}
