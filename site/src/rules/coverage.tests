import ./farm { Farm, Spacing }
import ./helpers { drill_4m, farm_of }
import ./machines { Drill }

test "a 21 m sprayer overlaps by 1 m on 20 m lanes, and misses 3 m on 24 m lanes" {
  near = Farm { ..farm_of(21_000), spacing: :passes_under }.layout(drill_4m).routes[0]
  expect seams(near, 0, 30_000) == [Seam { fault: :overlap, from: 19_500, to: 20_500 }]
  expect overhang(near) == 500

  far = Farm { ..farm_of(21_000), spacing: :passes_over }.layout(drill_4m).routes[0]
  expect seams(far, 0, 30_000)
    == [Seam { fault: :miss, from: 0, to: 1500 }, Seam { fault: :miss, from: 22_500, to: 25_500 }]
}

type DrillTenths = Int where 20 <= it <= 120
type MachineTenths = Int where 90 <= it <= 540

fn times_treated(route: Route, at: Int) -> Int {
  List
    .filled_by(90, lane => Int(lane))
    .count(
      lane => route.takes(lane)
        and (2 * at - (2 * lane + 1) * route.spacing).abs() < route.machine.width
    )
}

test "the seams are just the ground that isn't treated once" (
  drill: DrillTenths,
  sprayer: MachineTenths,
  spreader: MachineTenths,
  spacing: Spacing,
  start_meters: u8,
) {
  farm = Farm { ..farm_of(sprayer * 100, spreader: spreader * 100), spacing }
  from = Int(start_meters) * 1000
  for route in farm.layout(Drill.spaced(drill * 100, 125)).routes {
    found = seams(route, from, from + 100_000)
    for at in from + 25..from + 100_000 by 250 {
      fault = found.first_where(seam => seam.from < at < seam.to)?.fault
      expect times_treated(route, at)
        == if fault is none { 1 } else if fault == Fault.miss { 0 } else { 2 }
    }
  }
}
