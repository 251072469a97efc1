import ./example { example_plan }
import ./plan { Plan, ShutOffCount }

test "a farm is missing shut-offs exactly when it's incompatible" (limit: ShutOffCount) {
  plan = Plan { ..example_plan(), shut_offs: :up_to(limit) }
  fitted = plan.fitted_rows()
  for farm in plan.farms {
    pairing = pairing_for(farm, plan.drill(), fitted)
    expect pairing.missing.is_empty() == pairing.pattern.is_compatible()
  }
}
