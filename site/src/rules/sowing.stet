// How the drill goes up and down a field.
//
// A *row* is one of the drill's outlets, and a *line* is where a row runs in the field. Lines are
// counted from 0 at the edge where sowing starts. Full passes are counted from 1. A farm may open
// with a half pass, which is pass 0: only the half of the drill beside the edge sows, and pass 1
// then goes over the ground that the other half left.
import ./machines { Drill }

pub type Side = left | right

pub fn Side.opposite(self) -> Side {
  if self == :left { :right } else { :left }
}

// `edge` is the side of the driver that the field's edge is on, during the very first pass.
pub data Sowing { drill: Drill, has_half_pass: Bool, edge: Side }

pub fn Sowing.first_pass(self) -> Int {
  if @has_half_pass { 0 } else { 1 }
}

// The drill turns around at each end, so the starting edge changes sides on every pass.
pub fn Sowing.edge_on(self, pass: Int) -> Side {
  claim if pass == @first_pass() { result == @edge }

  if (pass - @first_pass()) % 2 == 0 { @edge } else { @edge.opposite() }
}

// The line of this pass that's nearest to the starting edge.
pub fn Sowing.first_line(self, pass: Int) -> Int {
  if pass == 0 { return 0 }
  opening_lines = if @has_half_pass { @drill.rows / 2 } else { 0 }
  opening_lines + (pass - 1) * @drill.rows
}

// The line that a row follows on a pass, or none if it's in the idle half of the half pass.
pub fn Sowing.line_of(self, pass: Int, row: Int) -> Int? {
  require pass >= @first_pass() and 1 <= row <= @drill.rows
  claim if pass >= 1 { result is not none }
  claim if result is some(line) { line >= 0 and @row_on(line) == row }

  from_edge = if @edge_on(pass) == :left { row - 1 } else { @drill.rows - row }
  if pass == 0 and from_edge >= @first_line(1) { return none }
  @first_line(pass) + from_edge
}

// Whether a row is behind the half-width shutter.
pub spec fn is_idle(sowing: Sowing, pass: Int, row: Int) -> Bool {
  pass >= sowing.first_pass()
    and 1 <= row <= sowing.drill.rows
    and sowing.line_of(pass, row) is none
}

// The pass and the row that sow a line. Every line has them, so the passes leave no gap.
pub fn Sowing.sower_of(self, line: Int) -> (Int, Int) {
  require line >= 0
  claim result.0 >= @first_pass() and 1 <= result.1 <= @drill.rows
  claim @line_of(result.0, result.1) == line

  pass = if line < @first_line(1) { 0 } else { (line - @first_line(1)) / @drill.rows + 1 }
  from_edge = line - @first_line(pass)
  (pass, if @edge_on(pass) == :left { from_edge + 1 } else { @drill.rows - from_edge })
}

// The row that sows a line, for claims about any line at all, since this can't overflow.
pub spec fn Sowing.row_on(self, line: Int) -> Int {
  past_opening = line - if @has_half_pass { @drill.rows / 2 } else { 0 }
  turns = if past_opening < 0 { 0 } else { past_opening / @drill.rows + Int(@has_half_pass) }
  from_edge = if past_opening < 0 { line } else { past_opening % @drill.rows }
  if (turns % 2 == 0) == (@edge == :left) { from_edge + 1 } else { @drill.rows - from_edge }
}

pub proof fn no_line_is_sown_twice(sowing: Sowing, pass: Int, row: Int) {
  require pass >= sowing.first_pass() and 1 <= row <= sowing.drill.rows
  claim if sowing.line_of(pass, row) is some(line) { sowing.sower_of(line) == (pass, row) }
}

// After a turn, each row is as far beyond the join of the two passes as it was short of it.
pub proof fn turning_mirrors_the_rows(sowing: Sowing, pass: Size, row: Int) {
  require pass >= 1 and 1 <= row <= sowing.drill.rows

  spec join = sowing.first_line(pass + 1)
  claim sowing.line_of(pass, row) is some(going)
    and sowing.line_of(pass + 1, row) is some(returning)
    and returning - join == join - 1 - going
}

pub proof fn every_turn_changes_sides(sowing: Sowing, pass: Size) {
  require pass >= sowing.first_pass()
  claim sowing.edge_on(pass + 1) != sowing.edge_on(pass)
}

// Rows count from the driver's left, so row 1 is beside the edge when that's on the left. On a half
// pass, a row sows if all of its ground is in that half of the drill.
pub proof fn the_first_pass_starts_at_the_edge(sowing: Sowing, row: Int) {
  require 1 <= row <= sowing.drill.rows

  spec nearer_rows = if sowing.edge == :left { row - 1 } else { sowing.drill.rows - row }
  claim sowing.first_pass() == if sowing.has_half_pass { 0 } else { 1 }
  claim if sowing.has_half_pass and 2 * (nearer_rows + 1) > sowing.drill.rows {
    sowing.line_of(0, row) is none
  } else {
    sowing.line_of(sowing.first_pass(), row) == nearer_rows
  }
}

// After a half pass, the row that was furthest from the edge comes back beside the last line sown.
pub proof fn the_drill_turns_after_a_half_pass(sowing: Sowing, row: Int) {
  require sowing.has_half_pass and 1 <= row <= sowing.drill.rows

  spec nearer_rows = if sowing.edge == :left { sowing.drill.rows - row } else { row - 1 }
  claim sowing.line_of(1, row) == sowing.drill.rows / 2 + nearer_rows
}
