import ./farm { Farm }
import ./helpers { DrawnPlan, drill_4m, farm_of, wiring_of }
import ./machines { Drill, Machine }
import ./model
import ./pattern { pattern_of }
import ./rows { union }

fn rows_needed(farms: [Farm], drill: Drill) -> List<Int> {
  var rows = List<Int>()
  for farm in farms { rows = union(rows, model.needs(farm, drill)) }
  rows
}

fn wire(farms: [Farm], drill: Drill, fitted: [Int], count: CircuitCount) -> Wiring {
  demands = farms.map(farm => demand_of(farm.layout(drill)))
  wiring_for(groups_of(fitted, demands), demands, count)
}

fn letters_of(wiring: Wiring, rows: [Int]) -> Text {
  rows.map(row => wiring.circuit_of(row).letter).join("")
}

fn expect_to_match_the_model(farms: [Farm], drill: Drill, fitted: [Int], count: CircuitCount) {
  fields = farms.map(farm => model.full_trips(farm, drill))
  groups = groups_of(fitted, farms.map(farm => demand_of(farm.layout(drill))))
  expect fitted.filter_map(
    row => groups.find_where(group => group.rows.has(row)).map(at => Int(at))
  ) == model.group_numbers(fitted, fields)
  expect wire(farms, drill, fitted, count) == wiring_of(model.wiring(fitted, fields, drill, count))
}

test "of three wirings that tie, the one with the earlier letters is taken" {
  farms = [1500, 2000, 2500].map(wheel_spacing => {
    Farm { ..farm_of(28_000), sprayer: Machine { width: 28_000, wheel_spacing, tire: 300 } }
  })

  fitted = rows_needed(farms, drill_4m)
  expect fitted == [6, 7, 8, 9, 10, 11, 22, 23, 24, 25, 26, 27]
  wiring = wire(farms, drill_4m, fitted, 2)
  expect letters_of(wiring, fitted) == "AAAABBBBAAAA"
  expect farms.map(farm => pattern_of(farm.layout(drill_4m), fitted, wiring: wiring).loss(32))
    == [0, 179, 179]
  expect letters_of(wire(farms, drill_4m, fitted, 4), fitted) == "AABBCCCCBBAA"
}

// A drill of few rows has few groups, so that the model can try every wiring.
type SmallRowCount = Int where 4 <= it <= 7

test "the wiring is the best that driving the fields finds" (
  drawn: DrawnPlan,
  rows: SmallRowCount,
  count: CircuitCount,
) {
  plan = drawn.plan()
  drill = Drill { width: plan.drill_width, rows }
  expect_to_match_the_model(plan.farms, drill, drill.row_numbers(), count)
}

test "the wiring of a few needed rows on a usual drill is the best that driving the fields finds" (
  drawn: DrawnPlan,
  picks: [u8; 6],
  count: CircuitCount,
) {
  plan = drawn.plan()
  needed = rows_needed(plan.farms, plan.drill())
  fitted = needed.filter(row => picks.any(pick => needed[Int(pick) % needed.size] == row))
  expect_to_match_the_model(plan.farms, plan.drill(), fitted, count)
}

// A 12.1 m sprayer meets the drill in a new place on each trip, so every row is a group.
test "twelve groups are searched, and thirteen are cut into even runs" {
  farms = [farm_of(12_100), farm_of(12_000)]
  (twelve, thirteen) = (Drill { width: 3000, rows: 12 }, Drill { width: 3000, rows: 13 })
  expect groups_of(twelve.row_numbers(), farms.map(it => demand_of(it.layout(twelve)))).size == 12
  expect_to_match_the_model(farms, twelve, twelve.row_numbers(), 2)
  expect letters_of(wire(farms, twelve, twelve.row_numbers(), 2), twelve.row_numbers())
    != "AAAAAABBBBBB"

  (count, expected) =
    each((1, "AAAAAAAAAAAAA"), (2, "AAAAAAABBBBBB"), (3, "AAAAABBBBCCCC"), (4, "AAAABBBCCCDDD"))
  rows = thirteen.row_numbers()
  expect letters_of(wire(farms, thirteen, rows, count), rows) == expected
}

test "shut-offs that no farm needs make one group, even if there are no farms" {
  demands = [demand_of(farm_of(28_000).layout(drill_4m))]
  expect groups_of([1, 8, 9, 10, 12, 23, 24, 25], demands).map(group => group.rows)
    == [[1, 12], [8, 9, 10, 23, 24, 25]]
  expect letters_of(wire([], drill_4m, [1, 8, 9], 4), [1, 8, 9]) == "AAA"
  expect wire([], drill_4m, [], 4) == Wiring {}
}
