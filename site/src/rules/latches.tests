import json
import ./candidates { Candidate, candidates }
import ./circuits { CircuitCount, Wiring }
import ./example { example_plan }
import ./helpers {
  DrawnPlan, DrawnDrill, DrawnFarm, DrawnWires, farm_of, latching, losses, wired_example, wires_of,
  wiring_of, with_all_latches, with_latches,
}
import ./model
import ./plan { Switching }

test "latching a neighbor's rows lessens only the farm's own loss" {
  expect losses(latching(wired_example(1), 0, [7, 26])) == [90, 105, 521, 70]
  expect losses(latching(wired_example(1), 0, [7, 26, 11, 22])) == [0, 105, 521, 70]
  expect losses(latching(wired_example(2), 1, [7])) == [0, 53, 105, 70]
  expect losses(latching(wired_example(1), 3, [7, 11, 22, 26])) == [179, 105, 105, 70]
}

test "a latched pattern closes and loses what driving the field does" (
  drawn_drill: DrawnDrill,
  drawn_farm: DrawnFarm,
  drawn_wires: DrawnWires,
  bits: u16,
  is_whole_passes: Bool,
) {
  // On whole passes the wheels need few rows, so that most latches are in use.
  var farm = with_latches(drawn_farm.farm(), bits)
  if is_whole_passes { farm.spacing = :passes_over }
  drill = drawn_drill.drill()
  wires = drawn_wires.wires(drill)
  (fitted, left) = (wires.map(wire => wire.row), model.wires_at(farm, drill, wires))
  pairing = pairing_for(farm, drill, fitted, wiring: wiring_of(wires))
  expect pairing.latched == model.latched(farm, drill, wires)
  expect pairing.pattern.passes.map(it => model.Closing {
    circuits: it.circuits,
    closed: it.closed,
    extra: it.extra,
  }) == model.drive_a_repeat(farm, drill).map(trip => trip.closing(left))

  expect pairing.loss() == model.loss(model.full_trips(farm, drill), drill, left)

  (unwired, unlatched) = (pairing_for(farm, drill, fitted), Farm { ..copy farm, latches: none })
  expect unwired.latched == [] and unwired.pattern == pairing_for(unlatched, drill, fitted).pattern
  expect pairing.pattern.passes.map(it => it.run_over)
    == unwired.pattern.passes.map(it => it.run_over)
}

test "a latch waits on a row that only the half pass needs" {
  farm = Farm { ..farm_of(12_000), opening: :half, latches: [10, 21, 40] }
  pairing =
    pairing_for(farm, Drill { width: 12_000, rows: 48 }, [4, 10, 21, 40, 45], wiring: Wiring {})
  expect pairing.latched == [10, 40] and pairing.pattern.is_compatible()
  expect pairing.pattern.passes.map(pass => pass.closed) == [[4, 21], [4, 21, 45], [4, 21, 45]]
}

test "releasing every latch, in any order, gives back the plan as it was saved" {
  plan = latching(example_plan(), 0, [26, 7])
  expect plan == latching(example_plan(), 0, [7, 26])
  expect json.decode<Plan>(json.encode(plan)) == plan
  expect json.encode(latching(plan, 0, [26, 7])) == json.encode(example_plan())
}

test "a link's latches may be out of order, repeated or on rows that the drill lacks" {
  var farm = Farm { ..example_plan().farms[0], latches: [26, 7, 7, 0, -3, 500] }
  (drill, fitted) = (example_plan().drill(), example_plan().fitted_rows())
  expect pairing_for(farm, drill, fitted, wiring: Wiring {}).latched == [7, 26]
  farm.toggle_latch(7)
  expect pairing_for(farm, drill, fitted, wiring: Wiring {}).latched == [26]
}

test "two farms with the same machines each count with their own latches" {
  farm = example_plan().farms[0]
  twins = Plan {
    ..wired_example(1),
    shut_offs: :on_rows(example_plan().fitted_rows()),
    farms: [farm, farm],
  }

  one_latched = latching(twins, each(0, 1), [7, 26])
  expect one_latched.worst_loss() == 179 and losses(one_latched).sorted() == [90, 179]
  expect latching(latching(twins, 0, [7, 26]), 1, [7]).worst_loss() == 134
}

fn worst_loss_driven(plan: Plan) -> Int? {
  (drill, fitted, wires) = (plan.drill(), plan.fitted_rows(), wires_of(plan))
  suited = plan.farms.filter(farm => model.is_suited(farm, drill, fitted))
  suited
    .map(it => model.loss(model.full_trips(it, drill), drill, model.wires_at(it, drill, wires)))
    .max()
}

test "latches change the worst loss as driving the fields does, and not the placing or the wiring" (
  drawn: DrawnPlan,
  bits: [u16; 6],
  circuits: CircuitCount,
  is_by_hand: Bool,
) {
  var plain = Plan { ..drawn.plan(), circuits }
  if is_by_hand { plain.toggle_shut_off(1) }
  plan = with_all_latches(plain, bits)
  expect plan.fitted_rows() == plain.fitted_rows()
  expect plan.switching() == Switching { ..plain.switching(), worst_loss: worst_loss_driven(plan) }
}

fn but_for_losses(found: Candidate) -> Candidate {
  Candidate { ..found, worst_loss: none, worst_loss_full_width: none }
}

test "latches change only the comparison's losses, which are those of each drill once it's tried" (
  drawn: DrawnPlan,
  bits: [u16; 6],
  circuits: CircuitCount,
) {
  plain = Plan { ..drawn.plan(), circuits }
  plan = with_all_latches(plain, bits)
  found = candidates(plan)
  expect found.map(but_for_losses) == candidates(plain).map(but_for_losses)
  for drill in found {
    tried = plan.trying(drill.width)
    expect drill.worst_loss == losses(tried).max()
    if drill.suited_full_width is not none {
      expect drill.worst_loss_full_width == losses(tried.opening_full_width()).max()
    }
  }
}
