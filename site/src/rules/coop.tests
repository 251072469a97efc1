import ./example { example_coop }

fn verdicts(coop: Coop) -> List<Bool> {
  coop.farms.map(farm => plan_for(farm, coop.drill(), coop.fitted_rows()).pattern.is_compatible())
}

test "the example's 4 m drill suits every sprayer but the 21 m one" {
  expect example_coop().fitted_rows() == [7, 8, 9, 10, 11, 22, 23, 24, 25, 26]
  expect verdicts(example_coop()) == [true, true, false, true, true]
}

test "rows picked by hand are put in order, without repeats or rows that the drill lacks" {
  coop = Coop { ..example_coop(), shut_offs: :on_rows([9, 40, 2, 9, 0, -3]) }
  expect coop.fitted_rows() == [2, 9]
}

test "a farm is missing shut-offs exactly when it's incompatible" (limit: ShutOffCount) {
  coop = Coop { ..example_coop(), shut_offs: :up_to(limit) }
  fitted = coop.fitted_rows()
  for farm in coop.farms {
    plan = plan_for(farm, coop.drill(), fitted)
    expect plan.missing.is_empty() == plan.pattern.is_compatible()
  }
}
