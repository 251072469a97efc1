// Ways for an incompatible farm to become compatible with the machines that it has.
import ./farm { Farm, Opening }
import ./pattern { pattern_of }
import ./placing { Placing }
import ./plan { Plan }
import ./rows { has_all, union }
import ./shut_offs {
  a_farm_that_joins_displaces_none, meets, needed_by, needs_decide_the_verdict, spares_the_crop,
}

part proofs/remedies

// A farm that's reworked has other lanes, another first pass or another starting edge.
pub type Change = fit_more(rows: List<Int>) | rework(farm: Farm)

// `count_in_all` is how many shut-offs there will be, if the change takes more than there are.
pub data Remedy { change: Change, count_in_all: Int? = none }

// The plan once the farm at `index` has taken this remedy. The farm keeps its name, so that the
// remedy can be one that was found for `plan.unnamed()`.
pub fn Remedy.applied_to(self, plan: Plan, index: Int) -> Plan {
  match @change {
    :fit_more(rows) => {
      var after = copy plan
      after.add_shut_offs(rows)
      after
    }
    :rework(farm) => plan.with_farm(index, Farm { ..copy farm, name: plan.farms[index].name })
  }
}

pub fn Remedy.reworked_farm(self) -> Farm? {
  if @change is :rework(farm) { farm } else { none }
}

// Only its lanes and its first pass differ.
pub spec fn has_the_same_machines(changed: Farm, farm: Farm) -> Bool {
  farm == Farm { ..changed, spacing: farm.spacing, opening: farm.opening, edge: farm.edge }
}

// Once it's taken, the shut-offs are as many as it said, and meet the needs of just one farm more.
spec fn keeps_its_promise(remedy: Remedy, before: Plan, mended: Int) -> Bool {
  opaque

  if before.needs() returns needs
      and before.fitted_rows() returns fitted
      and remedy.applied_to(before, mended) returns after
      and after.needs() returns new_needs
      and after.fitted_rows() returns placed {
    placed.size == (remedy.count_in_all else fitted.size)
      and suits_one_more(mended, needs, fitted, new_needs, placed)
  }
}

spec fn suits_one_more(
  mended: Int,
  needs: [List<Int>],
  fitted: [Int],
  new_needs: [List<Int>],
  placed: [Int],
) -> Bool {
  new_needs.size == needs.size and every i, need in new_needs {
    has_all(placed, need) == (i == mended or has_all(fitted, needs[i]))
  }
}

// Fitting the shut-offs that the farm lacks comes first. It's the one remedy that may go over the
// limit, or suit another farm too.
pub fn remedies(plan: Plan, index: Int) -> List<Remedy> {
  require 0 <= index < plan.farms.size
  claim every remedy in result {
    if remedy.change is :rework(farm) {
      has_the_same_machines(farm, plan.farms[index]) and keeps_its_promise(remedy, plan, index)
    }
  }

  placing = plan.placing()
  if placing.suits(index) { return [] }
  missing = placing.needs[index].filter(row => not placing.fitted.has(row))
  more = Remedy { count_in_all: placing.fitted.size + missing.size, change: :fit_more(missing) }
  [more] + reworkings(plan, placing, index)
}

// A way to work the field, and the rows that it needs.
data Trial { farm: Farm, need: List<Int> }

// For each distance between lanes that can be made to work, the smallest change that does it. Those
// that make do with the present shut-offs come first.
fn reworkings(plan: Plan, placing: Placing, index: Int) -> List<Remedy> {
  proved require plan.has_placing(placing) and 0 <= index < plan.farms.size
  claim every remedy in result {
    remedy.change is :rework(farm) and has_the_same_machines(farm, plan.farms[index])
  }

  claim every remedy in result {
    placing.suits(index) or keeps_its_promise(remedy, plan, index)
  }

  drill = placing.drill
  trials =
    variations(plan.farms[index]).map(farm => Trial { farm, need: needed_by(farm.layout(drill)) })
  var found = List<Remedy>(), distances = List<Int>()
  for trial in trials.sorted_by(it => not meets(placing.fitted, it.need)) {
    distance = trial.farm.lane_spacing(drill)
    if distances.has(distance) { continue }
    found.push(remedy_from(trial, plan, placing, index) else continue)
    distances.push(distance)
  }

  found
}

// It's none unless the trial leaves this farm compatible, and every other verdict as it is.
fn remedy_from(trial: Trial, plan: Plan, before: Placing, index: Int) -> Remedy? {
  proved require plan.has_placing(before) and 0 <= index < plan.farms.size
  proved require has_the_same_machines(trial.farm, plan.farms[index])
  proved require needed_by(trial.farm.layout(plan.drill())) returns _
  proved require trial.need == needed_by(trial.farm.layout(plan.drill()))
  claim if result is some(remedy) {
    remedy.change == :rework(trial.farm)
      and (before.suits(index) or keeps_its_promise(remedy, plan, index))
  }

  spec layout = trial.farm.layout(plan.drill())
  claim if result is some(remedy) and remedy.count_in_all is none {
    pattern_of(layout, before.fitted).is_compatible() and spares_the_crop(layout, before.fitted)
  }

  if meets(before.fitted, trial.need) {
    proof needs_decide_the_verdict(layout, before.fitted, none)
    proof a_change_that_fits_is_a_remedy(plan, index, trial.farm)
    return Remedy { change: :rework(trial.farm) }
  }

  // Only the page's own shut-offs are placed afresh. Each of those is there for a compatible farm,
  // so none can be spared, and going over the limit with them all saves a search.
  :up_to(limit) = plan.shut_offs else return none
  if union(before.fitted, trial.need).size > limit { return none }
  var needs = copy before.needs
  needs[index] = copy trial.need
  changed = plan.with_farm(index, trial.farm)
  after = changed.placing_from(needs)
  if not mends_only(index, before, after) { return none }
  Remedy { change: :rework(trial.farm), count_in_all: after.fitted.size }
}

// Whether one farm more is suited, and that's the only difference.
fn mends_only(index: Int, before: Placing, after: Placing) -> Bool {
  require after.farms.size == before.farms.size
  claim result == suits_one_more(index, before.needs, before.fitted, after.needs, after.fitted)

  for i in 0..after.farms.size {
    if after.suits(i) != (i == index or before.suits(i)) { return false }
  }

  true
}

// Every way to work the field with the same machines. The farm's present choices come first, and
// the other side comes before another first pass, which may take a shutter that the drill lacks.
fn variations(farm: Farm) -> List<Farm> {
  claim every changed in result { has_the_same_machines(changed, farm) }

  var found = List<Farm>()
  for spacing in farm.spacings().sorted_by(it => it != farm.spacing_in_use()) {
    for opening in Opening.all.sorted_by(it => it != farm.opening) {
      for edge in [farm.edge, farm.edge.opposite()] {
        found.push(Farm { ..copy farm, spacing, opening, edge })
      }
    }
  }

  found
}

// The harm that must never happen: one member reworks a farm, the page places the shut-offs afresh,
// and their farm still doesn't fit, another's no longer does, or the number to buy is wrong.
pub proof fn a_remedy_costs_no_other_farm(before: Plan, remedy: Remedy, mended: Int, index: Int) {
  require 0 <= mended < before.farms.size and 0 <= index < before.farms.size
  require remedies(before, mended).has(remedy) and remedy.change is :rework(_)

  spec after = remedy.applied_to(before, mended)

  require before.needs() returns _ and before.fitted_rows() returns _
  require after.needs() returns _ and after.fitted_rows() returns _

  claim after.suits(after.farms[index]) == (index == mended or before.suits(before.farms[index]))
  claim after.fitted_rows().size == (remedy.count_in_all else before.fitted_rows().size)

  prove keeps_its_promise(remedy, before, mended)
  prove after.suits(after.farms[index]) == has_all(after.fitted_rows(), after.needs()[index])
  prove before.suits(before.farms[index]) == has_all(before.fitted_rows(), before.needs()[index])
}
