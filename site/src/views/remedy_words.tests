import ../rules/helpers { DrawnPlan }
import ../rules/remedies { remedies }

test "a remedy's label names all that the driver would do differently" (drawn: DrawnPlan) {
  plan = drawn.plan()
  drill = plan.drill()
  for index, farm in plan.farms {
    for remedy in remedies(plan, index) {
      changed = remedy.reworked_farm() else continue
      (before, after) = (farm.layout(drill), changed.layout(drill))
      label = label_of(remedy, before)
      if (after.spacing, after.cycle) != (before.spacing, before.cycle) {
        expect label.contains("Lanes every {words.meters(after.spacing)}")
      }

      if after.sowing.has_half_pass != before.sowing.has_half_pass {
        expect label.contains(if after.sowing.has_half_pass { "half pass" } else { "full pass" })
      }

      if changed.edge != farm.edge { expect label.contains("edge on the {changed.edge.name}") }
    }
  }
}
