import ./coop { Coop, ShutOffCount }
import ./example { example_coop }

test "a farm is missing shut-offs exactly when it's incompatible" (limit: ShutOffCount) {
  coop = Coop { ..example_coop(), shut_offs: :up_to(limit) }
  fitted = coop.fitted_rows()
  for farm in coop.farms {
    pairing = pairing_for(farm, coop.drill(), fitted)
    expect pairing.missing.is_empty() == pairing.pattern.is_compatible()
  }
}
