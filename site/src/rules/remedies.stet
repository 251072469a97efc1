// Ways for an incompatible farm to become compatible without anyone buying anything.
import ./coop { Coop }
import ./farm { Farm, Opening }
import ./machines { Drill }
import ./pattern { pattern_of }
import ./rows { has_all, the_same_rows_make_the_same_list }
import ./shut_offs { a_farm_that_joins_displaces_none, needs_decide_the_verdict, spares_the_crop }

// Only its lanes and its first pass differ.
pub spec fn has_the_same_machines(changed: Farm, farm: Farm) -> Bool {
  farm == Farm { ..changed, spacing: farm.spacing, opening: farm.opening, edge: farm.edge }
}

// For each distance between lanes that can be made to work, the smallest change that does it.
pub fn remedies(farm: Farm, drill: Drill, fitted: [Int]) -> List<Farm> {
  claim every changed in result { pattern_of(changed.layout(drill), fitted).is_compatible() }
  claim every changed in result { spares_the_crop(changed.layout(drill), fitted) }
  claim every changed in result { has_the_same_machines(changed, farm) }

  var found = List<Farm>()
  for changed in variations(farm) {
    if found.any(other => other.lane_spacing(drill) == changed.lane_spacing(drill)) { continue }
    proof needs_decide_the_verdict(changed.layout(drill), fitted, none)
    if pattern_of(changed.layout(drill), fitted).is_compatible() { found.push(changed) }
  }

  found
}

// Every way to work the field with the same machines. The farm's present choices come first, and
// the other side comes before another first pass, which may take a shutter that the drill lacks.
fn variations(farm: Farm) -> List<Farm> {
  claim every changed in result { has_the_same_machines(changed, farm) }

  var found = List<Farm>()
  for spacing in farm.spacings().sorted_by(it => it != farm.spacing_in_use()) {
    for opening in Opening.all.sorted_by(it => it != farm.opening) {
      for edge in [farm.edge, farm.edge.opposite()] {
        found.push(Farm { ..copy farm, spacing, opening, edge })
      }
    }
  }

  found
}

// The harm that must never happen: one member takes a remedy, the page places the shut-offs afresh,
// and another member's farm no longer fits.
pub proof fn a_remedy_costs_no_other_farm(before: Coop, after: Coop, mended: Int, index: Int) {
  require after == Coop { ..before, farms: after.farms } and after.farms.size == before.farms.size
  require 0 <= mended < before.farms.size and 0 <= index < before.farms.size
  require every i, farm in before.farms { i == mended or after.farms[i] == farm }
  require not before.suits(before.farms[mended])
  require remedies(before.farms[mended], before.drill(), before.fitted_rows())
    .has(after.farms[mended])
  claim after.suits(after.farms[index]) == (index == mended or before.suits(before.farms[index]))

  (was, now) = (before.fitted_rows(), after.fitted_rows())
  prove after.drill() == before.drill()
  prove has_all(was, after.needs()[mended])
  prove every i, need in before.needs() {
    if i != mended { after.needs()[i] == need }
  }

  if before.shut_offs is :up_to(limit) {
    a_farm_that_joins_displaces_none(before.needs(), after.needs(), mended, limit)
  }

  prove after.suits(after.farms[index]) == has_all(now, after.needs()[index])
  prove before.suits(before.farms[index]) == has_all(was, before.needs()[index])
}
