import ./helpers { drill_3m, drill_4m, farm_of }

fn strides(farm: Farm) -> List<Int> { farm.layout(drill_3m).routes.map(route => Int(route.stride)) }

test "lanes follow either machine, or whole drill passes" {
  farm = farm_of(21_000, spreader: 28_000)
  spacings = Spacing.all.map(spacing => Int(Farm { ..farm, spacing }.lane_spacing(drill_4m)))
  expect spacings == [21_000, 28_000, 20_000, 24_000]
}

test "lanes don't follow a spreader that's switched off" {
  farm = Farm { ..farm_of(21_000, spreader: 28_000), spacing: :spreader, has_spreader: false }
  expect farm.lane_spacing(drill_4m) == 21_000
}

test "rounding down never leaves less than one pass" {
  farm = Farm { ..farm_of(9000), spacing: :passes_under }
  expect farm.lane_spacing(Drill { width: 12_000, rows: 48 }) == 12_000
}

test "an even number of passes to a lane opens with a half pass, unless the farm says otherwise" {
  expect farm_of(24_000).opens_with_half_pass(drill_3m)
  expect not farm_of(21_000).opens_with_half_pass(drill_3m)
  expect not farm_of(18_000).opens_with_half_pass(drill_4m)
  expect not Farm { ..farm_of(24_000), opening: :full }.opens_with_half_pass(drill_3m)
  expect Farm { ..farm_of(21_000), opening: :half }.opens_with_half_pass(drill_3m)
}

test "the wider machine skips lanes" {
  expect strides(farm_of(12_000, spreader: 36_000)) == [1, 3]
  expect strides(farm_of(24_000, spreader: 36_000)) == [1, 1]
  expect strides(farm_of(24_000, spreader: 9000)) == [1, 1]
  expect strides(Farm { ..farm_of(24_000, spreader: 12_000), spacing: :spreader }) == [2, 1]
}
