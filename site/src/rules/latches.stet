// A farm can latch a shut-off open by hand before sowing, which takes it out of its circuit.
import ./farm { Farm }
import ./machines { Drill }
import ./shut_offs { is_needed }

// Whether a latch is in use, given that there are circuits. One on a row that the farm's wheels
// need waits, since it would leave crop in their way.
pub spec fn is_latched(farm: Farm, drill: Drill, fitted: [Int], row: Int) -> Bool {
  farm.has_latch(row) and fitted.has(row) and not is_needed(farm.layout(drill), row)
}

// The shut-offs that the circuits still switch at this farm.
pub spec fn switched_at(farm: Farm, drill: Drill, fitted: [Int]) -> [Int] {
  fitted.filter(row => not is_latched(farm, drill, fitted, row))
}

pub fn switched_rows(
  farm: Farm,
  drill: ProofOnly<Drill>,
  fitted: [Int],
  needed: [Int],
) -> List<Int> {
  proved require every row: Int { needed.has(row) == is_needed(farm.layout(drill), row) }
  claim result == switched_at(farm, drill, fitted)
  claim every row: Int {
    result.has(row) == (fitted.has(row) and not is_latched(farm, drill, fitted, row))
  }

  var rows = List<Int>()
  for at, row in fitted {
    invariant rows == fitted[..at].filter(it => not is_latched(farm, drill, fitted, it))

    if needed.has(row) or not farm.has_latch(row) { rows.push(row) }
  }

  rows
}
