import ./helpers { drill_3m }

const full_start = Sowing { drill: drill_3m, has_half_pass: false, edge: :left }
const machine = Machine { width: 21_000, wheel_spacing: 1800, tire: 300 }
const route = Route { kind: :sprayer, machine, margin: 0, spacing: 21_000, stride: 1 }

fn lines_hit(by_route: Route, count: Size) -> List<Int> {
  List.filled_by(count, line => Int(line)).filter(line => by_route.clearance(full_start, line) == 0)
}

// The wheels are at 9.6 m and 11.4 m. Line 75 is 16.25 cm from the first, and 92 from the second.
test "a wheel hits the lines under its tire, and those within the margin" {
  expect lines_hit(route, 168) == [76, 77, 90, 91]
  expect lines_hit(Route { ..route, margin: 12 }, 168) == [76, 77, 90, 91]
  expect lines_hit(Route { ..route, margin: 13 }, 168) == [75, 76, 77, 90, 91, 92]
}

test "a line at the very edge of a tire is hit" {
  wider = Route { ..route, machine: Machine { ..machine, tire: 325 } }
  expect lines_hit(wider, 168) == [75, 76, 77, 90, 91, 92]
}

test "a machine that takes one lane in three takes the middle one" {
  expect lines_hit(Route { ..route, stride: 3 }, 3 * 168) == [244, 245, 258, 259]
}
