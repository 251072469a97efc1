// A farm can latch a shut-off open by hand before sowing, which takes it out of its circuit.
import ./farm { Farm }
import ./machines { Drill }
import ./pairing { pairing_for }
import ./plan { Plan }
import ./shut_offs { is_needed }
import ./wiring { demands_of }

// Whether a latch is in use, given that there are circuits. One on a row that the farm's wheels
// need waits, since it would leave crop in their way.
pub spec fn is_latched(farm: Farm, drill: Drill, fitted: [Int], row: Int) -> Bool {
  farm.has_latch(row) and fitted.has(row) and not is_needed(farm.layout(drill), row)
}

pub spec fn has_a_latch_in_use(farms: [Farm], drill: Drill, fitted: [Int]) -> Bool {
  any farm in farms {
    any row in fitted { is_latched(farm, drill, fitted, row) }
  }
}

// The shut-offs that the circuits still switch at this farm.
pub spec fn switched_at(farm: Farm, drill: Drill, fitted: [Int]) -> [Int] {
  fitted.filter(row => not is_latched(farm, drill, fitted, row))
}

pub fn switched_rows(
  farm: Farm,
  drill: ProofOnly<Drill>,
  fitted: [Int],
  needed: [Int],
) -> List<Int> {
  proved require every row: Int { needed.has(row) == is_needed(farm.layout(drill), row) }
  claim result == switched_at(farm, drill, fitted)
  claim every row: Int {
    result.has(row) == (fitted.has(row) and not is_latched(farm, drill, fitted, row))
  }

  var rows = List<Int>()
  for at, row in fitted {
    invariant rows == fitted[..at].filter(it => not is_latched(farm, drill, fitted, it))

    if needed.has(row) or not farm.has_latch(row) { rows.push(row) }
  }

  rows
}

// The harm that must never happen: one member latches a row, and that changes the order, the wiring
// or what another farm is told to do.
pub proof fn latches_change_no_other_farm(before: Plan, after: Plan, index: Int) {
  require identical(after, Plan { ..before, farms: after.farms })
    and after.farms.size == before.farms.size
  require every i, farm in before.farms { farm == Farm { ..after.farms[i], latches: farm.latches } }
  require 0 <= index < before.farms.size
  claim after.fitted_rows() == before.fitted_rows()
  claim after.suits(after.farms[index]) == before.suits(before.farms[index])
  claim if before.switching() returns was and after.switching() returns now {
    now.groups == was.groups and identical(now.wiring, was.wiring)
  }

  claim if before.switching() returns was and after.switching() returns now {
    after.farms[index] != before.farms[index]
      or pairing_for(after.farms[index], after.drill(), after.fitted_rows(), wiring: now.wiring)
        == pairing_for(
          before.farms[index],
          before.drill(),
          before.fitted_rows(),
          wiring: was.wiring,
        )
  }

  prove identical(after.needs(), before.needs())
  prove identical(after.placing().layouts, before.placing().layouts)
  prove identical(demands_of(after.placing()), demands_of(before.placing()))
}
