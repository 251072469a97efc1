// What comes up in a field that's sown by a farm's pattern. Both pictures are drawn from this, so
// they show what the listed pattern does, and not a second opinion of it.
import ../rules/farm { Layout }
import ../rules/lanes { axle_hits, ever_hits, lane_at, lane_shift }
import ../rules/machines { max_margin, max_tire, max_wheel_spacing }
import ../rules/pairing { Pairing }
import ../rules/pattern { closes }
import ../rules/repeat { every_pass_is_a_copy, is_under_a_wheel, only_the_nearest_lane_hits }

part proofs/crop

// A line is `closed` for a wheel, and `extra` if it only closes along with its circuit.
pub type Growth = sown | closed | extra | run_over

// `at` is in millimeters from the starting edge.
pub data Line { key number: Int, at: F64, pass: Int, row: Int, growth: Growth }

pub fn line_gap(pairing: Pairing) -> F64 {
  F64(pairing.layout.sowing.drill.width) / F64(pairing.layout.sowing.drill.rows)
}

// The lines whose share of the ground reaches between two distances from the edge.
pub fn lines_between(pairing: Pairing, from: Int, to: Int) -> List<Line> {
  claim every line in result { line.is_true_to(pairing) }

  drill = pairing.layout.sowing.drill
  first = max(from, 0) * drill.rows / drill.width
  end = (to * drill.rows).ceil_div(drill.width)
  List.filled_by(end - first, i => line_at(pairing, first + i))
}

pub spec fn is_hit(layout: Layout, line: Int) -> Bool {
  any route in layout.routes { ever_hits(layout.sowing, route, line) }
}

pub spec fn Line.is_true_to(self, pairing: Pairing) -> Bool {
  place = pairing.pattern.repeat.place_of(@pass)
  @row == pairing.layout.sowing.row_on(@number)
    and (@growth == :closed) == (is_hit(pairing.layout, @number) and pairing.fitted.has(@row))
    and pairing.layout.sowing.sower_of(@number) == (@pass, @row)
    and (@growth is :closed | :extra)
      == closes(pairing.layout, pairing.switched, pairing.wiring, place, @row)
    and (@growth == :run_over) == (is_hit(pairing.layout, @number) and not pairing.fitted.has(@row))
    and (@growth == :sown or not pairing.latched.has(@row))
    and not (@growth == :run_over and pairing.pattern.is_compatible())
}

fn line_at(pairing: Pairing, number: Int) -> Line {
  require number >= 0
  claim result.number == number and result.is_true_to(pairing)

  sowing = pairing.layout.sowing
  (pass, row) = sowing.sower_of(number)
  proof every_pass_is_a_copy(pairing.layout, pass, row)
  listed = pairing.pattern.pass(pairing.pattern.repeat.place_of(pass))
  growth: Growth = if listed.extra.has(row) {
    :extra
  } else if listed.closed.has(row) {
    :closed
  } else if listed.run_over.has(row) {
    :run_over
  } else {
    :sown
  }

  Line { number, at: (F64(number) + 0.5) * line_gap(pairing), pass, row, growth }
}

// Half of the widest axle, with its tire and margin, and a little to spare.
pub const lane_reach = ((max_wheel_spacing + max_tire).ceil_div(2) + max_margin).round_up(50)

pub fn lane_middle(pairing: Pairing, lane: Int) -> Int {
  lanes.lane_middle(pairing.layout.sowing, pairing.layout.spacing, lane)
}

// Distances are multiplied by 2 × rows here, as they are in `wheel_hits`.
pub fn lines_around(pairing: Pairing, lane: Int) -> List<Line> {
  require lane >= 0
  claim every line in result {
    line.is_true_to(pairing) and is_near(pairing.layout, lane, line.number)
  }

  claim every number: Int {
    if is_near(pairing.layout, lane, number) {
      any line in result { line.number == number }
    }
  }

  drill = pairing.layout.sowing.drill
  middle = lanes.exact_middle(pairing.layout.sowing, pairing.layout.spacing, lane)
  reach = 2 * lane_reach * drill.rows
  first = (middle - reach + drill.width - 1) / (2 * drill.width)
  end = (middle + reach + drill.width) / (2 * drill.width)
  prove every number: Int {
    is_near(pairing.layout, lane, number) == (first <= number < end)
  }

  lines = List.filled_by(end - first, i => line_at(pairing, first + i))
  prove every number in first..end { lines[number - first].number == number }
  lines
}

pub spec fn is_near(layout: Layout, lane: Int, line: Int) -> Bool {
  drill = layout.sowing.drill
  ((2 * line + 1) * drill.width - lane_at(layout.sowing, layout.spacing, lane)).abs()
    <= 2 * lane_reach * drill.rows
}

pub spec fn is_hit_from(layout: Layout, lane: Int, line: Int) -> Bool {
  any route in layout.routes {
    route.takes(lane) and axle_hits(layout.sowing, route, lane, line)
  }
}

// Whether a wheel in this lane would hit a line that's sown by a row with no shut-off.
pub spec fn is_blocked(pairing: Pairing, lane: Int) -> Bool {
  any line: Int {
    is_hit_from(pairing.layout, lane, line)
      and not pairing.fitted.has(pairing.layout.sowing.row_on(line))
  }
}

pub fn is_lane_clear(pairing: Pairing, lane: Int) -> Bool {
  require lane >= 0
  claim result == not is_blocked(pairing, lane)
  claim if pairing.pattern.is_compatible() { result }

  prove every line: Int {
    is_hit_from(pairing.layout, lane, line)
      == (is_near(pairing.layout, lane, line) and is_hit(pairing.layout, line))
  } by {
    the_reach_is_right(pairing.layout, lane, line)
  }

  lines = lines_around(pairing, lane)

  // A line that's run over is the one that blocks the lane.
  prove every line in lines {
    if line.growth == :run_over {
      is_hit_from(pairing.layout, lane, line.number)
        and not pairing.fitted.has(pairing.layout.sowing.row_on(line.number))
    }
  } by {
    the_reach_is_right(pairing.layout, lane, line.number)
  }

  lines.all(line => line.growth != :run_over)
}

// How many lanes show all that the pattern does. A half pass that reaches into the first lane makes
// that one unlike its later copies, so one of those is needed too.
pub fn distinct_lanes(pairing: Pairing) -> Int {
  sowing = pairing.layout.sowing
  is_first_unlike =
    sowing.has_half_pass and sowing.drill.width + 2 * lane_reach > pairing.layout.spacing
  pairing.pattern.repeat.lanes + Int(is_first_unlike)
}

pub fn first_blocked_lane(pairing: Pairing) -> Int? {
  claim if result is some(lane) {
    is_blocked(pairing, lane) and every earlier in 0..lane { not is_blocked(pairing, earlier) }
  }

  // The picture never contradicts the verdict.
  claim (result is none) == pairing.pattern.is_compatible()

  proof an_incompatible_farm_has_a_blocked_lane(pairing)
  for lane in 0..distinct_lanes(pairing) {
    if not is_lane_clear(pairing, lane) { return lane }
  }

  none
}

// Whether any row closes for this lane, which gives the driver something to steer by. An extra row
// doesn't, since it's not where a wheel should go.
pub spec fn is_marked(pairing: Pairing, lane: Int) -> Bool {
  any line: Int {
    is_hit_from(pairing.layout, lane, line)
      and pairing.fitted.has(pairing.layout.sowing.row_on(line))
  }
}

fn is_lane_marked(pairing: Pairing, lane: Int) -> Bool {
  require lane >= 0
  claim result == is_marked(pairing, lane)

  prove every line: Int {
    is_hit_from(pairing.layout, lane, line)
      == (is_near(pairing.layout, lane, line) and is_hit(pairing.layout, line))
  } by {
    the_reach_is_right(pairing.layout, lane, line)
  }

  lines_around(pairing, lane).any(line => line.growth == :closed)
}

pub fn first_unmarked_lane(pairing: Pairing) -> Int? {
  require pairing.pattern.is_compatible()
  claim if result is some(lane) {
    lane >= 0
      and not is_marked(pairing, lane)
      and every earlier in 0..lane { is_marked(pairing, earlier) }
  }

  // The harm: a driver with no warning meets an unmarked lane, however far across the field.
  claim if result is none {
    every lane: u32 { is_marked(pairing, lane) }
  }

  for lane in 0..pairing.pattern.repeat.lanes {
    if not is_lane_marked(pairing, lane) { return lane }
  }

  prove every lane: u32 { is_marked(pairing, lane) } by { a_marked_lane_repeats(pairing, lane) }
  none
}
