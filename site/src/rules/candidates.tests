import ./circuits { CircuitCount }
import ./example { example_plan }
import ./farm { Farm }
import ./helpers { DrawnPlan, losses, verdicts_by_driving }
import ./model

test "each usual width is compared once, with the members' own in its place" {
  widths = candidates(Plan { ..example_plan(), drill_width: 4800 }).map(it => Int(it.width))
  expect widths == [3000, 3500, 4000, 4500, 4800, 5000, 6000, 8000, 9000]
  expect candidates(example_plan()).size == 8
}

test "every figure in the comparison matches driving the fields" (drawn: DrawnPlan) {
  plan = drawn.plan()
  for found in candidates(plan) {
    tried = Plan { ..copy plan, drill_width: found.width }
    drill = tried.drill()
    expect found.suits == verdicts_by_driving(tried)
    expect found.to_suit_all == Set.of(plan.farms.flat_map(farm => model.needs(farm, drill))).size
    expect found.longest_repeat == plan.farms.map(farm => model.repeat_passes(farm, drill)).max()
  }
}

test "full-width first passes are offered just where driving the fields suits more farms" (
  drawn: DrawnPlan,
  is_by_hand: Bool,
) {
  var plan = drawn.plan()
  if is_by_hand { plan.toggle_shut_off(1) }
  farms = plan.farms.map(it => if it.opening == :half { it } else { Farm { ..it, opening: :full } })
  for found in candidates(plan) {
    count = verdicts_by_driving(Plan { ..plan.trying(found.width), farms }).count(it => it)
    if count > found.suited {
      expect found.suited_full_width == count
    } else {
      expect found.suited_full_width is none
    }
  }
}

test "a drill's worst loss is that of the patterns after trying it, and circuits change nothing else" (
  drawn: DrawnPlan,
  circuits: CircuitCount,
  is_kept: Bool,
) {
  var plan = Plan { ..drawn.plan(), circuits }
  if is_kept { plan.keep_wiring() }
  var unwired = copy plan
  unwired.set_circuits(none)
  found = candidates(plan)
  expect found.map(it => Candidate { ..it, worst_loss: none, worst_loss_full_width: none })
    == candidates(unwired)
  for drill in found {
    tried = plan.trying(drill.width)
    expect drill.worst_loss == losses(tried).max()
    if drill.suited_full_width is not none {
      expect drill.worst_loss_full_width == losses(tried.opening_full_width()).max()
    }
  }
}
