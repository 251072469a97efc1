import ./circuits { CircuitCount }
import ./example { example_coop }
import ./farm { Farm }
import ./helpers { DrawnCoop, losses, verdicts_by_driving }
import ./model

test "each usual width is compared once, with the members' own in its place" {
  widths = candidates(Coop { ..example_coop(), drill_width: 4800 }).map(it => Int(it.width))
  expect widths == [3000, 3500, 4000, 4500, 4800, 5000, 6000, 8000, 9000]
  expect candidates(example_coop()).size == 8
}

test "every figure in the comparison matches driving the fields" (drawn: DrawnCoop) {
  coop = drawn.coop()
  for found in candidates(coop) {
    tried = Coop { ..copy coop, drill_width: found.width }
    drill = tried.drill()
    expect found.suits == verdicts_by_driving(tried)
    expect found.to_suit_all == Set.of(coop.farms.flat_map(farm => model.needs(farm, drill))).size
    expect found.longest_repeat == coop.farms.map(farm => model.repeat_passes(farm, drill)).max()
  }
}

test "full-width first passes are offered just where driving the fields suits more farms" (
  drawn: DrawnCoop,
  is_by_hand: Bool,
) {
  var coop = drawn.coop()
  if is_by_hand { coop.toggle_shut_off(1) }
  farms = coop.farms.map(it => if it.opening == :half { it } else { Farm { ..it, opening: :full } })
  for found in candidates(coop) {
    count = verdicts_by_driving(Coop { ..coop.trying(found.width), farms }).count(it => it)
    if count > found.suited {
      expect found.suited_full_width == count
    } else {
      expect found.suited_full_width is none
    }
  }
}

test "a drill's worst loss is that of the patterns after trying it, and circuits change nothing else" (
  drawn: DrawnCoop,
  circuits: CircuitCount,
  is_kept: Bool,
) {
  var coop = Coop { ..drawn.coop(), circuits }
  if is_kept { coop.keep_wiring() }
  var unwired = copy coop
  unwired.set_circuits(none)
  found = candidates(coop)
  expect found.map(it => Candidate { ..it, worst_loss: none, worst_loss_full_width: none })
    == candidates(unwired)
  for drill in found {
    tried = coop.trying(drill.width)
    expect drill.worst_loss == losses(tried).max()
    if drill.suited_full_width is not none {
      expect drill.worst_loss_full_width == losses(tried.opening_full_width()).max()
    }
  }
}
