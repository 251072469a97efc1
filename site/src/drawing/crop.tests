import ../rules/circuits { Wiring }
import ../rules/farm { Farm }
import ../rules/helpers { DrawnDrill, DrawnFarm, DrawnWires, farm_of, wiring_of }
import ../rules/machines { Drill, Machine }
import ../rules/model
import ../rules/pairing { pairing_for }

// Just one shut-off is left off, so that a single line of crop decides a lane's mark.
fn expect_marks_to_match_the_model(farm: Farm, drill: Drill, lacking: Int) {
  hits = model.drive_a_repeat(farm, drill).flat_map(trip => trip.hits)
  blocked = hits.filter(hit => hit.row == lacking).map(hit => hit.lane)
  pairing = pairing_for(farm, drill, drill.row_numbers().filter(row => row != lacking))
  expect first_blocked_lane(pairing) == blocked.min()
  for lane in 0..pairing.pattern.repeat.lanes {
    expect is_lane_clear(pairing, lane) != blocked.has(lane)
  }
}

test "a lane is crossed just where driving the field finds crop in the way" (
  drawn_drill: DrawnDrill,
  drawn_farm: DrawnFarm,
  pick: u8,
) {
  drill = drawn_drill.drill()
  expect_marks_to_match_the_model(drawn_farm.farm(), drill, Int(pick) % drill.rows + 1)
}

// The first lane is at 10.6 m. Row 15 sows a line at 8.375 m, on the very edge of the margin.
test "the furthest line that the widest wheels can reach counts" {
  sprayer = Machine { width: 21_200, wheel_spacing: 3200, tire: 1050 }
  farm = Farm { ..farm_of(21_200), sprayer, margin: 100, opening: :full }
  drill = Drill { width: 6000, rows: 24 }
  fitted = drill.row_numbers().filter(row => row != 15)
  expect not is_lane_clear(pairing_for(farm, drill, fitted), 0)
  expect is_lane_clear(pairing_for(Farm { ..farm, margin: 99 }, drill, fitted), 0)
}

// The half pass sows under the first lane's near wheel, and a full pass does so a repeat later.
test "the lane that follows the repeat can be the first with crop in the way" {
  drill = Drill { width: 9000, rows: 72 }
  pairing = pairing_for(farm_of(10_000), drill, drill.row_numbers().filter(row => row != 70))
  expect pairing.pattern.repeat.lanes == 9 and first_blocked_lane(pairing) == 9

  sprayer = Machine { width: 9000, wheel_spacing: 1200, tire: 180 }
  spreader = Machine { ..sprayer, width: 12_800 }
  farm = Farm { name: "", sprayer, spreader, margin: 0, spacing: :spreader, edge: :right }
  expect_marks_to_match_the_model(farm, Drill { width: 12_000, rows: 120 }, each(1..=120))
}

// Rows and tires are drawn so that a wheel often fits between two rows, in some lanes or in all.
type WideRows = Int where 250 <= it <= 500
type NarrowTire = Int where 180 <= it <= 480

test "the first unmarked lane is the first for which driving the field closes no row" (
  drawn_drill: DrawnDrill,
  drawn_farm: DrawnFarm,
  row_spacing: WideRows,
  tires: (NarrowTire, NarrowTire),
) {
  drill = Drill.spaced(drawn_drill.drill().width, row_spacing)
  var farm = Farm { ..drawn_farm.farm(), margin: 0 }
  (farm.sprayer.tire, farm.spreader.tire) = (tires.0, tires.1)
  passes = model.repeat_passes(farm, drill)
  hits = model.drive(farm, drill, 2 * passes + 1).flat_map(trip => trip.hits)
  marked = Set.of(hits.map(hit => hit.lane))
  driven = List.filled_by(2 * passes * drill.width / model.lane_spacing(farm, drill), i => Int(i))
  expect first_unmarked_lane(pairing_for(farm, drill, drill.row_numbers()))
    == driven.first_where(lane => not marked.has(lane))
}

test "a line is extra just where driving the field closes it for no wheel" (
  drawn_drill: DrawnDrill,
  drawn_farm: DrawnFarm,
  drawn_wires: DrawnWires,
) {
  (farm, drill) = (drawn_farm.farm(), drawn_drill.drill())
  wires = drawn_wires.wires(drill)
  pairing = pairing_for(farm, drill, wires.map(wire => wire.row), wiring: wiring_of(wires))
  closings = model.drive(farm, drill, 32).map(trip => trip.closing(wires))
  for line in lines_between(pairing, 0, 30 * drill.width) {
    closing = closings[line.pass - pairing.pattern.first_pass()]
    expect (line.growth == :extra) == closing.extra.has(line.row)
    expect (line.growth is :closed | :extra) == closing.closed.has(line.row)
  }
}

// The sprayer has the second lane to itself, and its tires fit between the rows. The spreader's
// wide ones, in the lanes to each side, close the circuit on the passes that sow it.
test "extra rows don't mark a lane" {
  sprayer = Machine { width: 9000, wheel_spacing: 2000, tire: 180 }
  spreader = Machine { width: 18_000, wheel_spacing: 2000, tire: 650 }
  farm = Farm { name: "", sprayer, spreader, opening: :full }
  drill = Drill { width: 12_000, rows: 24 }
  pairing = pairing_for(farm, drill, drill.row_numbers(), wiring: Wiring {})
  expect lines_around(pairing, 1).any(line => line.growth == :extra)
  expect first_unmarked_lane(pairing) == 1
}
