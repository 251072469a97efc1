import ./farm { Farm, Opening, Spacing }
import ./helpers { DrawnDrill, DrawnFarm, DrawnWires, drill_3m, drill_4m, farm_of, wiring_of }
import ./machines { Drill, Machine }
import ./model

const every_row: List<Int> = List.filled_by(120, i => i + 1)

fn closures(drill: Drill, farm: Farm) -> List<Text> {
  closing =
    pattern_of(farm.layout(drill), every_row).passes.filter(pass => not pass.closed.is_empty())
  closing.map(pass => "{pass.number}: {pass.closed.map(row => "{row}").join(" ")}")
}

test "seven passes to a lane close the same rows both ways" {
  expect closures(drill_3m, farm_of(21_000)) == ["4: 4 5 6 19 20 21", "11: 4 5 6 19 20 21"]
}

test "a half pass brings the lane to the middle of pass 4" {
  expect closures(drill_3m, farm_of(24_000)) == ["4: 4 5 6 19 20 21"]
}

test "a half pass centers the lane on an odd number of rows too, by moving the lanes half a row" {
  drill = Drill { width: 3000, rows: 25 }
  expect closures(drill, farm_of(18_000)) == ["3: 5 6 20 21"]
  expect closures(drill, farm_of(24_000)) == ["4: 5 6 20 21"]
  expect closures(drill, farm_of(21_000)) == ["4: 5 6 20 21", "11: 5 6 20 21"]
  expect closures(Drill { width: 4000, rows: 33 }, farm_of(24_000)) == ["3: 9 10 24 25"]
}

// The wheels are 90 cm to each side of the join, and the same end of the drill is there twice.
test "a lane on a join is made by the same rows, going and coming back" {
  farm = Farm { ..farm_of(24_000), opening: :full }
  expect closures(drill_3m, farm) == ["4: 7 8 9", "5: 7 8 9"]
  expect closures(drill_3m, Farm { ..farm, edge: :right }) == ["4: 16 17 18", "5: 16 17 18"]
}

// The lanes are at 9, 27, 45 and 63 m, which is 1 m or 3 m into a pass.
test "a 4 m drill and an 18 m sprayer close left, right, right, left" {
  expect closures(drill_4m, farm_of(18_000)) == [
    "2: 1", "3: 1 2 15 16 17",
    "7: 16 17 18 31 32", "8: 32",
    "11: 32", "12: 16 17 18 31 32",
    "16: 1 2 15 16 17", "17: 1",
  ]
}

test "one missing shut-off, first needed late in the repeat, is enough to be incompatible" {
  layout = farm_of(18_000).layout(drill_4m)
  expect pattern_of(layout, [1, 2, 15, 16, 17, 18, 31, 32]).is_compatible()
  expect not pattern_of(layout, [1, 2, 15, 16, 17, 31, 32]).is_compatible()
}

test "the spreader's wheels count toward the verdict, as the sprayer's do" {
  farm = farm_of(21_000, spreader: 21_000)
  wide_tires = Farm { ..farm, spreader: Machine { ..farm.spreader, tire: 480 } }
  expect pattern_of(farm.layout(drill_3m), [4, 5, 6, 19, 20, 21]).is_compatible()
  expect not pattern_of(wide_tires.layout(drill_3m), [4, 5, 6, 19, 20, 21]).is_compatible()
}

test "narrow tires that run between wide rows need no shut-off" {
  farm = Farm {
    ..farm_of(21_000),
    sprayer: Machine { width: 21_000, wheel_spacing: 2000, tire: 270 },
  }

  expect pattern_of(farm.layout(Drill { width: 3000, rows: 6 }), []).is_compatible()
}

test "following the pattern twice over matches driving the field" (
  drawn_drill: DrawnDrill,
  drawn_farm: DrawnFarm,
) {
  expect_to_match_the_model(drawn_farm.farm(), drawn_drill.drill())
}

// Drawn sizes seldom tie, or divide one another, as real machines do.
test "with the usual widths, every choice of lanes and of first pass matches driving the field" {
  for drill in [drill_3m, drill_4m, Drill { width: 6000, rows: 25 }] {
    for (sprayer, spreader) in [(12, 18), (12, 30), (12, 48), (24, 36), (36, 12), (21, 28)] {
      farm = farm_of(sprayer * 1000, spreader: spreader * 1000)
      wide_tires = Machine { ..farm.spreader, tire: 650 }
      for spacing in Spacing.all {
        for opening in Opening.all {
          expect_to_match_the_model(Farm { ..farm, spreader: wide_tires, spacing, opening }, drill)
        }
      }
    }
  }
}

fn expect_to_match_the_model(farm: Farm, drill: Drill) {
  passes = pattern_of(farm.layout(drill), every_row).passes
  expect passes.size == model.drive_a_repeat(farm, drill).size
  followed = (passes + passes.filter(pass => pass.number > 0)).map(pass => pass.closed)
  expect followed == model.drive(farm, drill, followed.size).map(trip => trip.rows_hit())
}

test "whole circuits close, and lose what driving the field does" (
  drawn_drill: DrawnDrill,
  drawn_farm: DrawnFarm,
  drawn_wires: DrawnWires,
) {
  (farm, drill) = (drawn_farm.farm(), drawn_drill.drill())
  wires = drawn_wires.wires(drill)
  (layout, fitted) = (farm.layout(drill), wires.map(wire => wire.row))
  pattern = pattern_of(layout, fitted, wiring: wiring_of(wires))
  expect pattern.passes.map(it => model.Closing {
    circuits: it.circuits,
    closed: it.closed,
    extra: it.extra,
  }) == model.drive_a_repeat(farm, drill).map(trip => trip.closing(wires))

  expect pattern.loss(drill.rows) == model.loss(model.full_trips(farm, drill), drill, wires)

  unwired = pattern_of(layout, fitted)
  expect pattern.passes.map(it => it.run_over) == unwired.passes.map(it => it.run_over)
  expect unwired.loss(drill.rows) == 0
}

test "a row behind the shutter isn't extra, and the half pass isn't part of the loss" {
  layout = Farm { ..farm_of(12_000), opening: :half }.layout(Drill { width: 12_000, rows: 48 })
  pattern = pattern_of(layout, [4, 21, 45], wiring: Wiring {})
  expect pattern.passes.map(pass => pass.closed) == [[4, 21], [4, 21, 45], [4, 21, 45]]
  expect pattern.passes.map(pass => pass.extra) == [[4], [21], [21]]
  expect pattern.loss(48) == 209
}
