// Where a machine that keeps to its lanes misses ground, or treats it twice. Distances are
// for showing, so they're to the nearest millimeter.
import ./lanes { Route, exact_middle, lane_at, lane_middle }
import ./sowing { Sowing }

// How far past the edge a machine may reach without a warning.
const allowed_overhang = 500

pub type Fault = miss | overlap

// A strip of ground, in millimeters from the starting edge.
pub data Seam { fault: Fault, from: Int, to: Int }

pub fn between_trips(route: Route) -> Int { route.stride * route.spacing }

// Where the machine drives on each trip up or down the field, counting from 0.
pub fn trip_middle(sowing: Sowing, route: Route, trip: Int) -> Int {
  lane_middle(sowing, route.spacing, route.first_lane() + trip * route.stride)
}

// How much one trip overlaps the next. It's negative for a miss.
pub fn overlap(route: Route) -> Int { route.machine.width - between_trips(route) }

// How far the first trip reaches past the field's edge. It's negative if it falls short.
pub fn overhang(sowing: Sowing, route: Route) -> Int {
  route.machine.width / 2 - trip_middle(sowing, route, 0)
}

// This goes by the exact distance, which may be over the limit by less than `overhang` shows.
pub fn is_past_the_edge(sowing: Sowing, route: Route) -> Bool {
  // The harm: from any lane at all, something lands over 0.5 m into next door, with no warning.
  claim result == any lane: Int {
    route.takes(lane)
      and lane_at(sowing, route.spacing, lane) < (route.machine.width - 2 * 500) * sowing.drill.rows
  }

  reach = route.machine.width * sowing.drill.rows
  reach - exact_middle(sowing, route.spacing, route.first_lane())
    > 2 * allowed_overhang * sowing.drill.rows
}

// The trips whose work, or whose seam with the next trip, may show between two distances.
pub fn trips_near(route: Route, from: Int, to: Int) -> List<Int> {
  first = max(0, from / between_trips(route) - 1)
  List.filled_by(to / between_trips(route) + 2 - first, i => first + i)
}

// The misses and overlaps between two distances from the edge, cut off at those.
pub fn seams(sowing: Sowing, route: Route, from: Int, to: Int) -> List<Seam> {
  at_edge = Seam { fault: :miss, from: 0, to: -overhang(sowing, route) }
  found = [at_edge] + trips_near(route, from, to).map(trip => seam_after(sowing, route, trip))
  cut = found.map(seam => Seam { ..seam, from: max(seam.from, from), to: min(seam.to, to) })
  cut.filter(seam => seam.from < seam.to)
}

fn seam_after(sowing: Sowing, route: Route, trip: Int) -> Seam {
  end = trip_middle(sowing, route, trip) + route.machine.width / 2
  next_start = end - overlap(route)
  if next_start < end {
    Seam { fault: :overlap, from: next_start, to: end }
  } else {
    Seam { fault: :miss, from: end, to: next_start }
  }
}
