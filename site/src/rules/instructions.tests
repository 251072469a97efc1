import ./farm { Farm }
import ./helpers { DrawnDrill, DrawnFarm, drill_3m, drill_4m, farm_of }
import ./machines { Drill }
import ./model

fn count_for(farm: Farm, drill: Drill) -> Int? {
  short_count(pattern_of(farm.layout(drill), drill.row_numbers()))
}

test "a control box can count to half only if the second half isn't a mirror image" {
  expect count_for(farm_of(21_000), drill_3m) == 7
  expect count_for(farm_of(18_000), drill_4m) is none
  expect count_for(Farm { ..farm_of(21_000), opening: :half }, drill_3m) is none
}

test "the sheet matches driving the field, and has one line for each run of plain passes" (
  drawn_drill: DrawnDrill,
  drawn_farm: DrawnFarm,
  bits: u16,
) {
  (farm, drill) = (drawn_farm.farm(), drawn_drill.drill())
  fitted = drill.row_numbers().filter(row => (bits >> (row % 16)) % 2 == 1)
  layout = farm.layout(drill)
  steps = instructions_for(layout.sowing, pattern_of(layout, fitted))
  trips = model.drive_a_repeat(farm, drill)
  var driven = 0
  for i, step in steps {
    expect i == 0 or not (step.is_plain() and steps[i - 1].is_plain())
    expect (step.edge == :left) == trips[driven].is_edge_left
    for _ in step.first..=step.last {
      (idle, hit) = (trips[driven].idle, trips[driven].rows_hit())
      expect step.rows_off() == (idle + hit.filter(row => fitted.has(row))).sorted()
      expect step.run_over == hit.filter(row => not fitted.has(row))
      driven += 1
    }
  }

  expect driven == trips.size
}
