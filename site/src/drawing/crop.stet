// What comes up in a field that's sown by a plan's pattern. Both pictures are drawn from this, so
// they show what the listed pattern does, and not a second opinion of it.
import ../rules/coop { Plan }

pub type Growth = sown | closed | run_over

// `at` is in millimeters from the starting edge.
pub data Line { key number: Int, at: F64, pass: Int, row: Int, growth: Growth }

pub fn line_gap(plan: Plan) -> F64 {
  F64(plan.layout.sowing.drill.width) / F64(plan.layout.sowing.drill.rows)
}

// The lines whose share of the ground reaches between two distances from the edge.
pub fn lines_between(plan: Plan, from: Int, to: Int) -> List<Line> {
  drill = plan.layout.sowing.drill
  first = max(from, 0) * drill.rows / drill.width
  end = (to * drill.rows).ceil_div(drill.width)
  List.filled_by(end - first, i => line_at(plan, first + i))
}

fn line_at(plan: Plan, number: Int) -> Line {
  sowing = plan.layout.sowing
  (pass, row) = sowing.sower_of(number)
  listed = plan.pattern.passes[plan.pattern.repeat.place_of(pass) - sowing.first_pass()]
  growth: Growth = if listed.closed.has(row) {
    :closed
  } else if listed.run_over.has(row) {
    :run_over
  } else {
    :sown
  }

  Line { number, at: (F64(number) + 0.5) * line_gap(plan), pass, row, growth }
}

// Half of the widest axle, with its tire and margin, is a little less than this.
pub const lane_reach = 2250

pub fn lane_middle(plan: Plan, lane: Int) -> Int { (2 * lane + 1) * plan.layout.spacing / 2 }

pub fn lines_around(plan: Plan, lane: Int) -> List<Line> {
  middle = lane_middle(plan, lane)
  lines = lines_between(plan, middle - lane_reach, middle + lane_reach)
  lines.filter(line => (line.at - F64(middle)).abs() <= F64(lane_reach))
}

pub fn is_lane_clear(plan: Plan, lane: Int) -> Bool {
  lines_around(plan, lane).all(line => line.growth != :run_over)
}

// How many lanes show all that the pattern does. A half pass that reaches into the first lane makes
// that one unlike its later copies, so one of those is needed too.
pub fn distinct_lanes(plan: Plan) -> Int {
  sowing = plan.layout.sowing
  is_first_unlike =
    sowing.has_half_pass and sowing.drill.width + 2 * lane_reach > plan.layout.spacing
  plan.pattern.repeat.lanes + Int(is_first_unlike)
}

pub fn first_blocked_lane(plan: Plan) -> Int? {
  for lane in 0..distinct_lanes(plan) {
    if not is_lane_clear(plan, lane) { return lane }
  }

  none
}
