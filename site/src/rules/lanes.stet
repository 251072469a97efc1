// Where the sprayer and the spreader drive, and which lines of crop their wheels would hit.
//
// A *lane* is a pair of tramlines, one for each wheel. Lanes are evenly spaced and counted from 0,
// and the first is half a spacing from the edge.
import ./machines { Drill, Kind, Machine, Margin }

pub type LaneSpacing = Int where 4500 <= it <= 66_000
pub type Stride = Int where 1 <= it <= 12
pub type Wheel = near | far

// One machine's way across the field. It takes one lane in every `stride`.
pub data Route {
  kind: Kind,
  machine: Machine,
  margin: Margin,
  spacing: LaneSpacing,
  stride: Stride,
}

// Of each group of lanes it takes the middle one, or the one just before the middle.
pub fn Route.first_lane(self) -> Int {
  spec lanes_after = @stride - 1 - result
  claim result >= 0 and (lanes_after == result or lanes_after == result + 1)

  (@stride - 1) / 2
}

pub fn Route.takes(self, lane: Int) -> Bool {
  claim result == (lane >= @first_lane() and (lane - @first_lane()) % @stride == 0)

  lane >= 0 and lane % @stride == @first_lane()
}

// The definition that every claim about wheels rests on. A wheel hits a line if the line is no
// further from the middle of the tire than half the tire's width plus the margin.
//
// Line n is (n + ½) × width / rows from the edge, and lane n is (n + ½) × spacing from it. Each
// distance is multiplied by 2 × rows here, so that nothing is ever rounded.
pub spec fn wheel_hits(drill: Drill, route: Route, lane: Int, wheel: Wheel, line: Int) -> Bool {
  line_at = (2 * line + 1) * drill.width
  lane_at = (2 * lane + 1) * route.spacing * drill.rows
  half_axle = route.machine.wheel_spacing * drill.rows
  wheel_at = if wheel == :near { lane_at - half_axle } else { lane_at + half_axle }
  reach = (route.machine.tire + 2 * route.margin) * drill.rows
  wheel_at - reach <= line_at <= wheel_at + reach
}

pub spec fn axle_hits(drill: Drill, route: Route, lane: Int, line: Int) -> Bool {
  wheel_hits(drill, route, lane, :near, line) or wheel_hits(drill, route, lane, :far, line)
}

// Whether either wheel hits the line, in any lane that the machine takes, however far away.
pub spec fn ever_hits(drill: Drill, route: Route, line: Int) -> Bool {
  any lane: Int { route.takes(lane) and axle_hits(drill, route, lane, line) }
}

// No axle is as wide as the spacing of the lanes, so only the nearest lane has to be looked at.
pub fn Route.hits(self, drill: Drill, line: Int) -> Bool {
  require line >= 0
  claim result == ever_hits(drill, self, line)

  line_at = (2 * line + 1) * drill.width
  half_spacing = @spacing * drill.rows
  lane = line_at / (2 * half_spacing)
  from_lane = (line_at % (2 * half_spacing) - half_spacing).abs()
  from_wheel = (from_lane - @machine.wheel_spacing * drill.rows).abs()
  is_in_reach = from_wheel <= (@machine.tire + 2 * @margin) * drill.rows
  prove is_in_reach == axle_hits(drill, self, lane, line)
  is_in_reach and @takes(lane)
}
