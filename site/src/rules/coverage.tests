import ./farm { Farm }
import ./helpers { DrawnDrill, DrawnFarm, drill_4m, farm_of }
import ./machines { Drill }
import ./model

test "a 21 m sprayer overlaps by 1 m on 20 m lanes, and misses 3 m on 24 m lanes" {
  near = Farm { ..farm_of(21_000), spacing: :passes_under }.layout(drill_4m)
  expect seams(near.sowing, near.routes[0], 0, 30_000)
    == [Seam { fault: :overlap, from: 19_500, to: 20_500 }]
  expect overhang(near.sowing, near.routes[0]) == 500

  far = Farm { ..farm_of(21_000), spacing: :passes_over }.layout(drill_4m)
  expect seams(far.sowing, far.routes[0], 0, 30_000)
    == [Seam { fault: :miss, from: 0, to: 1500 }, Seam { fault: :miss, from: 22_500, to: 25_500 }]
}

// The spreader reaches 450 mm past the edge, and a half pass adds half a row, which is 50.42 mm.
test "the least bit over 0.5 m is past the edge, though it's shown as 0.5 m" {
  farm = Farm { ..farm_of(24_000, spreader: 24_900), opening: each(:full, :half) }
  layout = farm.layout(Drill { width: 12_000, rows: 119 })
  is_moved = farm.opening == :half
  expect overhang(layout.sowing, layout.routes[1]) == if is_moved { 500 } else { 450 }
  expect is_past_the_edge(layout.sowing, layout.routes[1]) == is_moved
}

fn times_treated(route: Route, first_middle: F64, at: Int) -> Int {
  List
    .filled_by(90, lane => Int(lane))
    .count(
      lane => route.takes(lane)
        and 2.0 * (F64(at - lane * route.spacing) + 0.5 - first_middle).abs()
          < F64(route.machine.width)
    )
}

// A millimeter of ground is judged at its middle, which is on the same side of a seam's end whether
// or not that's rounded.
test "the seams are just the ground that isn't treated once" (
  drawn_drill: DrawnDrill,
  drawn_farm: DrawnFarm,
  start_meters: u8,
) {
  (farm, drill) = (drawn_farm.farm(), drawn_drill.drill())
  (layout, first_middle) = (farm.layout(drill), model.lane_middle(farm, drill, 0))
  from = Int(start_meters) * 1000
  for route in layout.routes {
    found = seams(layout.sowing, route, from, from + 100_000)
    for at in from + 25..from + 100_000 by 250 {
      fault = found.first_where(seam => seam.from <= at < seam.to)?.fault
      expect times_treated(route, first_middle, at)
        == if fault is none { 1 } else if fault == Fault.miss { 0 } else { 2 }
    }
  }
}
