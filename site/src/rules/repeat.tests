import ./helpers { drill_3m, drill_4m, farm_of }

test "the repeat ends when the lanes, the machines and the drill's direction all come round" {
  expect repeat_of(farm_of(24_000).layout(drill_3m)) == Repeat { passes: 8, lanes: 1 }
  expect repeat_of(farm_of(21_000).layout(drill_3m)) == Repeat { passes: 14, lanes: 2 }
  expect repeat_of(farm_of(28_000).layout(drill_3m)) == Repeat { passes: 28, lanes: 3 }
  expect repeat_of(farm_of(18_000).layout(drill_4m)) == Repeat { passes: 18, lanes: 4 }

  skipping = farm_of(12_000, spreader: 36_000)
  expect repeat_of(skipping.layout(drill_3m)) == Repeat { passes: 12, lanes: 3 }
}
