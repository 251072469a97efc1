// How the drill goes up and down a field.
//
// A *row* is one of the drill's outlets, and a *line* is where a row runs in the field. Lines are
// counted from 0 at the edge where sowing starts. Full passes are counted from 1. A farm may open
// with a half pass, which is pass 0: only the half of the drill beside the edge sows, and pass 1
// then goes over the ground that the other half left.
import ./machines { Drill }

pub type Side = left | right

pub fn Side.opposite(self) -> Side {
  if self == :left { :right } else { :left }
}

// `edge` is the side of the driver that the field's edge is on, during the very first pass.
pub data Sowing { drill: Drill, has_half_pass: Bool, edge: Side }

pub fn Sowing.first_pass(self) -> Int {
  if @has_half_pass { 0 } else { 1 }
}

// The drill turns around at each end, so the starting edge changes sides on every pass.
pub fn Sowing.edge_on(self, pass: Int) -> Side {
  if (pass - @first_pass()) % 2 == 0 { @edge } else { @edge.opposite() }
}

// The line of this pass that's nearest to the starting edge.
pub fn Sowing.first_line(self, pass: Int) -> Int {
  if pass == 0 { return 0 }
  opening_lines = if @has_half_pass { @drill.rows / 2 } else { 0 }
  opening_lines + (pass - 1) * @drill.rows
}

// The line that a row follows on a pass, or none if it's in the idle half of the half pass.
pub fn Sowing.line_of(self, pass: Int, row: Int) -> Int? {
  require pass >= @first_pass() and 1 <= row <= @drill.rows
  claim if pass >= 1 { result is not none }
  claim if result is some(line) { line >= 0 }

  from_edge = if @edge_on(pass) == :left { row - 1 } else { @drill.rows - row }
  if pass == 0 and from_edge >= @first_line(1) { return none }
  @first_line(pass) + from_edge
}

// The pass and the row that sow a line. Every line has them, so the passes leave no gap.
pub fn Sowing.sower_of(self, line: Int) -> (Int, Int) {
  require line >= 0
  claim result.0 >= @first_pass() and 1 <= result.1 <= @drill.rows
  claim @line_of(result.0, result.1) == line

  pass = if line < @first_line(1) { 0 } else { (line - @first_line(1)) / @drill.rows + 1 }
  from_edge = line - @first_line(pass)
  (pass, if @edge_on(pass) == :left { from_edge + 1 } else { @drill.rows - from_edge })
}

pub proof fn no_line_is_sown_twice(sowing: Sowing, pass: Int, row: Int) {
  require pass >= sowing.first_pass() and 1 <= row <= sowing.drill.rows
  claim if sowing.line_of(pass, row) is some(line) { sowing.sower_of(line) == (pass, row) }
}

// After a turn, each row is as far beyond the join of the two passes as it was short of it.
pub proof fn turning_mirrors_the_rows(sowing: Sowing, pass: Size, row: Int) {
  require pass >= 1 and 1 <= row <= sowing.drill.rows

  spec join = sowing.first_line(pass + 1)
  claim sowing.line_of(pass, row) is some(going)
    and sowing.line_of(pass + 1, row) is some(returning)
    and returning - join == join - 1 - going
}
