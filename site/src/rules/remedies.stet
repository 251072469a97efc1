// Ways for an incompatible farm to become compatible with the machines that it has, and within the
// limit on shut-offs.
import ./coop { Coop }
import ./farm { Farm, Opening }
import ./machines { Drill }
import ./pattern { pattern_of }
import ./rows { has_all, the_same_rows_make_the_same_list, union }
import ./shut_offs {
  a_farm_that_joins_displaces_none, best_fit, needed_by, needs_decide_the_verdict, spares_the_crop,
}

// Only its lanes and its first pass differ.
pub spec fn has_the_same_machines(changed: Farm, farm: Farm) -> Bool {
  farm == Farm { ..changed, spacing: farm.spacing, opening: farm.opening, edge: farm.edge }
}

// `shut_offs` is how many there will be in all, if the page has to place more.
pub data Remedy { farm: Farm, shut_offs: Int? = none }

// For each distance between lanes that can be made to work, the smallest change that does it. Those
// that make do with the present shut-offs come first.
pub fn remedies(coop: Coop, index: Int) -> List<Remedy> {
  require 0 <= index < coop.farms.size

  (farm, drill, needs) = (coop.farms[index], coop.drill(), coop.needs())
  fitted = if coop.shut_offs is :up_to(limit) { best_fit(needs, limit) } else { coop.fitted_rows() }
  if meets(fitted, needs[index]) { return [] }
  var found = changes_that_fit(farm, drill, fitted).map(changed => Remedy { farm: changed })
  :up_to(limit) = coop.shut_offs else return found
  for changed in variations(farm) {
    if found.any(it => it.farm.lane_spacing(drill) == changed.lane_spacing(drill)) { continue }
    var new_needs = copy needs
    new_needs[index] = needed_by(changed.layout(drill))

    // Each shut-off is there for a compatible farm, so none can be spared. This saves a search.
    if union(fitted, new_needs[index]).size > limit { continue }
    placed = best_fit(new_needs, limit)
    wanted = List.filled_by(needs.size, i => i == index or meets(fitted, needs[i]))
    if new_needs.map(need => meets(placed, need)) == wanted {
      found.push(Remedy { farm: changed, shut_offs: placed.size })
    }
  }

  found
}

fn meets(rows: [Int], need: [Int]) -> Bool { need.all(row => rows.has(row)) }

// The first change for each distance that takes no shut-offs but these.
fn changes_that_fit(farm: Farm, drill: Drill, fitted: [Int]) -> List<Farm> {
  claim every changed in result { pattern_of(changed.layout(drill), fitted).is_compatible() }
  claim every changed in result { spares_the_crop(changed.layout(drill), fitted) }
  claim every changed in result { has_the_same_machines(changed, farm) }

  var found = List<Farm>()
  for changed in variations(farm) {
    if found.any(other => other.lane_spacing(drill) == changed.lane_spacing(drill)) { continue }
    proof needs_decide_the_verdict(changed.layout(drill), fitted, none)
    if pattern_of(changed.layout(drill), fitted).is_compatible() { found.push(changed) }
  }

  found
}

// Every way to work the field with the same machines. The farm's present choices come first, and
// the other side comes before another first pass, which may take a shutter that the drill lacks.
fn variations(farm: Farm) -> List<Farm> {
  claim every changed in result { has_the_same_machines(changed, farm) }

  var found = List<Farm>()
  for spacing in farm.spacings().sorted_by(it => it != farm.spacing_in_use()) {
    for opening in Opening.all.sorted_by(it => it != farm.opening) {
      for edge in [farm.edge, farm.edge.opposite()] {
        found.push(Farm { ..copy farm, spacing, opening, edge })
      }
    }
  }

  found
}

// The harm that must never happen: one member takes a remedy, the page places the shut-offs afresh,
// and another member's farm no longer fits.
pub proof fn a_remedy_costs_no_other_farm(before: Coop, after: Coop, mended: Int, index: Int) {
  require after == Coop { ..before, farms: after.farms } and after.farms.size == before.farms.size
  require 0 <= mended < before.farms.size and 0 <= index < before.farms.size
  require every i, farm in before.farms { i == mended or after.farms[i] == farm }
  require not before.suits(before.farms[mended])
  require changes_that_fit(before.farms[mended], before.drill(), before.fitted_rows())
    .has(after.farms[mended])
  claim after.suits(after.farms[index]) == (index == mended or before.suits(before.farms[index]))

  (was, now) = (before.fitted_rows(), after.fitted_rows())
  prove after.drill() == before.drill()
  prove has_all(was, after.needs()[mended])
  prove every i, need in before.needs() {
    if i != mended { after.needs()[i] == need }
  }

  if before.shut_offs is :up_to(limit) {
    a_farm_that_joins_displaces_none(before.needs(), after.needs(), mended, limit)
  }

  prove after.suits(after.farms[index]) == has_all(now, after.needs()[index])
  prove before.suits(before.farms[index]) == has_all(was, before.needs()[index])
}
