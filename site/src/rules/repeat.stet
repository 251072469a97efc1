// When the passes and the lanes fall back into step. Everything after that is a copy of what came
// before, which is why one repeat can speak for a field of any width.
import ./farm { Layout }
import ./lanes { Route, axle_hits, ever_hits, lane_shift }
import ./sowing { Sowing }

pub data Repeat { passes: Int, lanes: Int }

// It takes an even number of passes, since the drill has to be facing the same way again.
pub fn repeat_of(layout: Layout) -> Repeat {
  claim result.passes >= 2 and result.passes % 2 == 0
  claim result.lanes >= 1 and result.lanes % layout.cycle == 0
  claim result.passes * layout.sowing.drill.width == result.lanes * layout.spacing

  there_and_back = 2 * layout.sowing.drill.width
  cycle_width = layout.cycle * layout.spacing
  shared = cycle_width.gcd(there_and_back)
  Repeat { passes: 2 * (cycle_width / shared), lanes: layout.cycle * (there_and_back / shared) }
}

// Whether what this row sows on this pass would be hit by any wheel of any of the farm's machines.
pub spec fn is_under_a_wheel(layout: Layout, pass: Int, row: Int) -> Bool {
  pass >= layout.sowing.first_pass()
    and 1 <= row <= layout.sowing.drill.rows
    and layout.sowing.line_of(pass, row) is some(line)
    and any route in layout.routes { ever_hits(layout.sowing, route, line) }
}

// It's 0 if this row must close. Otherwise that many rows can sow, starting with this one.
pub fn rows_clear_from(layout: Layout, pass: Int, row: Int) -> Int {
  require pass >= layout.sowing.first_pass() and 1 <= row <= layout.sowing.drill.rows
  claim result >= 0 and (result == 0) == is_under_a_wheel(layout, pass, row)
  claim every other in row..row + result { not is_under_a_wheel(layout, pass, other) }

  line = layout.sowing.line_of(pass, row) else return 1
  var clear: Int = layout.sowing.drill.rows
  for at, route in layout.routes {
    invariant every earlier in layout.routes[..at] {
      clear <= earlier.clearance(layout.sowing, line)
    }

    clear = min(clear, route.clearance(layout.sowing, line))
  }

  prove every other in row..=layout.sowing.drill.rows {
    if layout.sowing.line_of(pass, other) is some(beside) { (beside - line).abs() == other - row }
  }

  clear
}

// The pass of the first repeat that a later pass is a copy of.
pub fn Repeat.place_of(self, pass: Int) -> Int {
  if pass == 0 { 0 } else { (pass - 1) % @passes + 1 }
}

pub proof fn a_place_is_whole_repeats_back(repeat: Repeat, pass: Int) {
  require pass >= 1 and repeat.passes >= 1
  claim 1 <= repeat.place_of(pass) <= repeat.passes
  claim (pass - repeat.place_of(pass)) % repeat.passes == 0
}

pub proof fn every_pass_is_a_copy(layout: Layout, pass: Int, row: Int) {
  require pass >= layout.sowing.first_pass() and 1 <= row <= layout.sowing.drill.rows
  claim is_under_a_wheel(layout, pass, row)
    == is_under_a_wheel(layout, repeat_of(layout).place_of(pass), row)

  if pass == 0 { return }
  (sowing, drill, repeat) = (layout.sowing, layout.sowing.drill, repeat_of(layout))
  place = repeat.place_of(pass)
  repeats = (pass - 1) / repeat.passes

  line = sowing.line_of(place, row) else return
  later = sowing.line_of(pass, row) else return
  prove later - line == repeats * repeat.passes * drill.rows

  // So the two lines are a whole number of lanes apart.
  prove (later - line) * drill.width == repeats * repeat.lanes * layout.spacing * drill.rows
  prove every route in layout.routes {
    ever_hits(sowing, route, line) == ever_hits(sowing, route, later)
  } by {
    hits_again(sowing, route, line, later, repeats * repeat.lanes)
  }
}

// Two lines that are a whole number of a machine's strides apart are both hit, or neither is.
proof fn hits_again(sowing: Sowing, route: Route, line: Int, later: Int, lanes_apart: Int) {
  require 0 <= line <= later <= Int.max_value()
  require lanes_apart >= 0 and lanes_apart % route.stride == 0
  require (later - line) * sowing.drill.width == lanes_apart * route.spacing * sowing.drill.rows
  claim ever_hits(sowing, route, line) == ever_hits(sowing, route, later)

  spacing = 2 * route.spacing * sowing.drill.rows
  line_at = (2 * line + 1) * sowing.drill.width + lane_shift(sowing)
  adding_a_multiple(line_at / spacing, lanes_apart / route.stride, route.stride)
  lane = line_at / spacing
  prove axle_hits(sowing, route, lane, line) == axle_hits(sowing, route, lane + lanes_apart, later)

  // Each line stands the same way to its own nearest lane, and no other lane matters.
  only_the_nearest_lane_hits(sowing, route, line, lane)
  only_the_nearest_lane_hits(sowing, route, later, lane + lanes_apart)
}

pub proof fn only_the_nearest_lane_hits(sowing: Sowing, route: Route, line: Int, nearest: Int) {
  require 0 <= line <= Int.max_value()
  require nearest
    == ((2 * line + 1) * sowing.drill.width + lane_shift(sowing))
      / (2 * route.spacing * sowing.drill.rows)
  claim ever_hits(sowing, route, line)
    == (route.takes(nearest) and axle_hits(sowing, route, nearest, line))
}

proof fn adding_a_multiple(start: Int, count: Int, divisor: Int) {
  require start >= 0 and count >= 0 and divisor > 0
  claim (start + count * divisor) / divisor == start / divisor + count
  claim (start + count * divisor) % divisor == start % divisor
}
