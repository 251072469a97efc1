// Where the sprayer and the spreader drive, and which lines of crop their wheels would hit.
//
// A *lane* is a pair of tramlines, one for each wheel. Lanes are evenly spaced and counted from 0,
// and the first is half a spacing from the edge, less any `lane_shift`.
//
// An *exact* distance is in millimeters times 2 × rows, so that nothing is ever rounded.
import ./machines { Kind, Machine, Margin }
import ./sowing { Sowing }

// Rounding the narrowest sprayer down to whole passes always leaves more than half of it.
pub type LaneSpacing = Int where 4500 < it <= 66_000
pub type Stride = Int where 1 <= it <= 12
pub type Wheel = near | far

// One machine's way across the field. It takes one lane in every `stride`.
pub data Route {
  kind: Kind,
  machine: Machine,
  margin: Margin,
  spacing: LaneSpacing,
  stride: Stride,
}

// Of each group of lanes it takes the middle one, or the one just before the middle.
pub fn Route.first_lane(self) -> Int {
  spec lanes_after = @stride - 1 - result
  claim result >= 0 and (lanes_after == result or lanes_after == result + 1)

  (@stride - 1) / 2
}

pub fn Route.takes(self, lane: Int) -> Bool {
  claim result == (lane >= @first_lane() and (lane - @first_lane()) % @stride == 0)

  lane >= 0 and lane % @stride == @first_lane()
}

// The exact distance by which every lane is moved toward the edge. A half pass leaves an odd
// drill's middle row idle, so it sows half a row spacing short of half the width, and the lanes
// follow it.
pub fn lane_shift(sowing: Sowing) -> Int {
  // So the lanes stand to the full passes just as if the half pass had been half the drill's width.
  spec pass_1_at = 2 * sowing.first_line(1) * sowing.drill.width
  claim pass_1_at + result
    == if sowing.has_half_pass { sowing.drill.width * sowing.drill.rows } else { 0 }
  claim if sowing.drill.rows % 2 == 0 or not sowing.has_half_pass { result == 0 }

  if sowing.has_half_pass and sowing.drill.rows % 2 == 1 { sowing.drill.width } else { 0 }
}

// The exact distance of a lane's middle from the edge.
pub spec fn lane_at(sowing: Sowing, spacing: LaneSpacing, lane: Int) -> Int {
  (2 * lane + 1) * spacing * sowing.drill.rows - lane_shift(sowing)
}

pub fn exact_middle(sowing: Sowing, spacing: LaneSpacing, lane: Int) -> Int {
  claim result == lane_at(sowing, spacing, lane)

  (2 * lane + 1) * spacing * sowing.drill.rows - lane_shift(sowing)
}

// The same to the nearest millimeter, for showing.
pub fn lane_middle(sowing: Sowing, spacing: LaneSpacing, lane: Int) -> Int {
  claim (2 * sowing.drill.rows * result - lane_at(sowing, spacing, lane)).abs() <= sowing.drill.rows

  rows = sowing.drill.rows
  (exact_middle(sowing, spacing, lane) + rows).floor_div(2 * rows)
}

// The definition that every claim about wheels rests on. A wheel hits a line if the line is no
// further from the middle of the tire than half the tire's width plus the margin.
//
// Line n is (n + ½) × width / rows from the edge. Each distance here is exact.
pub spec fn wheel_hits(sowing: Sowing, route: Route, lane: Int, wheel: Wheel, line: Int) -> Bool {
  drill = sowing.drill
  line_at = (2 * line + 1) * drill.width
  middle = lane_at(sowing, route.spacing, lane)
  half_axle = route.machine.wheel_spacing * drill.rows
  wheel_at = if wheel == :near { middle - half_axle } else { middle + half_axle }
  reach = (route.machine.tire + 2 * route.margin) * drill.rows
  wheel_at - reach <= line_at <= wheel_at + reach
}

pub spec fn axle_hits(sowing: Sowing, route: Route, lane: Int, line: Int) -> Bool {
  wheel_hits(sowing, route, lane, :near, line) or wheel_hits(sowing, route, lane, :far, line)
}

// Whether either wheel hits the line, in any lane that the machine takes, however far away.
pub spec fn ever_hits(sowing: Sowing, route: Route, line: Int) -> Bool {
  any lane: Int { route.takes(lane) and axle_hits(sowing, route, lane, line) }
}

// No axle is as wide as the spacing of the lanes, so only the nearest lane has to be looked at.
//
// This is 0 if the line is hit. Otherwise no line that's fewer than this many away is, on either
// side.
pub fn Route.clearance(self, sowing: Sowing, line: Int) -> Int {
  require line >= 0
  claim result >= 0 and (result == 0) == ever_hits(sowing, self, line)
  claim every other: Int {
    if (other - line).abs() < result { not ever_hits(sowing, self, other) }
  }

  // Moving the line away from the edge comes to the same as moving the lanes toward it.
  drill = sowing.drill
  line_at = (2 * line + 1) * drill.width + lane_shift(sowing)
  half_spacing = @spacing * drill.rows
  from_lane = (line_at % (2 * half_spacing) - half_spacing).abs()
  from_wheel = (from_lane - @machine.wheel_spacing * drill.rows).abs()
  gap = from_wheel - (@machine.tire + 2 * @margin) * drill.rows
  if gap > 0 {
    gap.ceil_div(2 * drill.width)
  } else {
    Int(not @takes(line_at / (2 * half_spacing)))
  }
}
