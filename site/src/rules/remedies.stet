// Ways for an incompatible farm to become compatible with the machines that it has, and within the
// limit on shut-offs.
import ./plan { Plan }
import ./farm { Farm, Opening }
import ./machines { Drill }
import ./pattern { pattern_of }
import ./rows { has_all, union }
import ./shut_offs {
  a_farm_that_joins_displaces_none, best_fit, meets, needed_by, needs_decide_the_verdict,
  spares_the_crop,
}

part proofs/remedies

// Only its lanes and its first pass differ.
pub spec fn has_the_same_machines(changed: Farm, farm: Farm) -> Bool {
  farm == Farm { ..changed, spacing: farm.spacing, opening: farm.opening, edge: farm.edge }
}

// `shut_offs` is how many there will be in all, if the page has to place more.
pub data Remedy { farm: Farm, shut_offs: Int? = none }

// Once it's taken, the shut-offs are as many as it said, and meet the needs of just one farm more.
spec fn keeps_its_promise(remedy: Remedy, before: Plan, mended: Int) -> Bool {
  opaque

  if before.needs() returns needs
      and before.fitted_rows() returns fitted
      and before.with_farm(mended, remedy.farm) returns after
      and after.needs() returns new_needs
      and after.fitted_rows() returns placed {
    placed.size == (remedy.shut_offs else fitted.size)
      and suits_one_more(mended, needs, fitted, new_needs, placed)
  }
}

spec fn suits_one_more(
  mended: Int,
  needs: [List<Int>],
  fitted: [Int],
  new_needs: [List<Int>],
  placed: [Int],
) -> Bool {
  new_needs.size == needs.size and every i, need in new_needs {
    has_all(placed, need) == (i == mended or has_all(fitted, needs[i]))
  }
}

// For each distance between lanes that can be made to work, the smallest change that does it. Those
// that make do with the present shut-offs come first.
pub fn remedies(plan: Plan, index: Int) -> List<Remedy> {
  require 0 <= index < plan.farms.size
  claim every remedy in result { has_the_same_machines(remedy.farm, plan.farms[index]) }
  claim every remedy in result { keeps_its_promise(remedy, plan, index) }

  (farm, drill) = (plan.farms[index], plan.drill())
  (needs, fitted) = (plan.needs(), plan.fitted_rows())
  if meets(fitted, needs[index]) { return [] }
  var found = List<Remedy>()
  for changed in changes_that_fit(farm, drill, fitted) {
    proof a_change_that_fits_is_a_remedy(plan, index, changed)
    found.push(Remedy { farm: changed })
  }

  :up_to(limit) = plan.shut_offs else return found
  for changed in variations(farm) {
    if found.any(it => it.farm.lane_spacing(drill) == changed.lane_spacing(drill)) { continue }
    var new_needs = copy needs
    new_needs[index] = needed_by(changed.layout(drill))

    // Each shut-off is there for a compatible farm, so none can be spared. This saves a search.
    if union(fitted, new_needs[index]).size > limit { continue }
    placed = best_fit(new_needs, limit)
    if mends_only(index, needs, fitted, new_needs, placed) {
      proof a_checked_change_is_a_remedy(plan, index, changed, new_needs, placed)
      found.push(Remedy { farm: changed, shut_offs: placed.size })
    }
  }

  found
}

// Whether `placed` suits one farm more than `fitted` did, and that's the only difference.
fn mends_only(
  index: Int,
  needs: [List<Int>],
  fitted: [Int],
  new_needs: [List<Int>],
  placed: [Int],
) -> Bool {
  require new_needs.size == needs.size
  claim result == suits_one_more(index, needs, fitted, new_needs, placed)

  for i, need in new_needs {
    if meets(placed, need) != (i == index or meets(fitted, needs[i])) { return false }
  }

  true
}

// The first change for each distance that takes no shut-offs but these.
fn changes_that_fit(farm: Farm, drill: Drill, fitted: [Int]) -> List<Farm> {
  claim every changed in result { pattern_of(changed.layout(drill), fitted).is_compatible() }
  claim every changed in result { spares_the_crop(changed.layout(drill), fitted) }
  claim every changed in result { has_the_same_machines(changed, farm) }

  var found = List<Farm>()
  for changed in variations(farm) {
    if found.any(other => other.lane_spacing(drill) == changed.lane_spacing(drill)) { continue }
    proof needs_decide_the_verdict(changed.layout(drill), fitted, none)
    if pattern_of(changed.layout(drill), fitted).is_compatible() { found.push(changed) }
  }

  found
}

// Every way to work the field with the same machines. The farm's present choices come first, and
// the other side comes before another first pass, which may take a shutter that the drill lacks.
fn variations(farm: Farm) -> List<Farm> {
  claim every changed in result { has_the_same_machines(changed, farm) }

  var found = List<Farm>()
  for spacing in farm.spacings().sorted_by(it => it != farm.spacing_in_use()) {
    for opening in Opening.all.sorted_by(it => it != farm.opening) {
      for edge in [farm.edge, farm.edge.opposite()] {
        found.push(Farm { ..copy farm, spacing, opening, edge })
      }
    }
  }

  found
}

// The harm that must never happen: one member takes a remedy, the page places the shut-offs afresh,
// and their farm still doesn't fit, another's no longer does, or the number to buy is wrong.
pub proof fn a_remedy_costs_no_other_farm(before: Plan, remedy: Remedy, mended: Int, index: Int) {
  require 0 <= mended < before.farms.size and 0 <= index < before.farms.size
  require remedies(before, mended).has(remedy)

  spec after = before.with_farm(mended, remedy.farm)

  require before.needs() returns _ and before.fitted_rows() returns _
  require after.needs() returns _ and after.fitted_rows() returns _

  claim after.suits(after.farms[index]) == (index == mended or before.suits(before.farms[index]))
  claim after.fitted_rows().size == (remedy.shut_offs else before.fitted_rows().size)

  prove keeps_its_promise(remedy, before, mended)
  prove after.suits(after.farms[index]) == has_all(after.fitted_rows(), after.needs()[index])
  prove before.suits(before.farms[index]) == has_all(before.fitted_rows(), before.needs()[index])
}
