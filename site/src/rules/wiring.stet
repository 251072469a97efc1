// Which circuit each shut-off should be on, so that the compatible farms lose the least crop.
import ./circuits { Circuit, CircuitCount, Wiring, max_circuits, per_hectare }
import ./farm { Farm, Layout }
import ./latches { switched_at, switched_rows }
import ./machines { Drill }
import ./pattern { extra_rows, extra_up_to, is_circuit_hit, loss_at, rows_to_close }
import ./placing { Placing }
import ./repeat { is_under_a_wheel, repeat_of }
import ./rows { filtering_keeps_the_order, has_all, is_rising, the_same_rows_make_the_same_list }
import ./shut_offs { spares_the_crop }

part proofs/wiring

// The search for the best wiring can take four times as long with each group.
pub const max_searched_groups = 12

// The rows that a farm's wheels would hit, on each full pass of its repeat.
pub type Demand { pub readonly layout: Layout, pub readonly hits: List<List<Int>> }
  claim @hits.size == repeat_of(@layout).passes
  claim every i, hit in @hits {
    is_rising(hit) and every row: Int { hit.has(row) == is_under_a_wheel(@layout, i + 1, row) }
  }

pub fn demand_of(layout: Layout) -> Demand {
  claim result.layout == layout

  hits = List.filled_by(repeat_of(layout).passes, i => rows_to_close(layout, i + 1))
  Demand { layout, hits }
}

pub spec fn Demand.is_met_by(self, fitted: [Int]) -> Bool {
  every hit in @hits { has_all(fitted, hit) }
}

// Whether these are the demands of just those farms that are compatible.
pub spec fn are_of_the_suited(demands: [Demand], layouts: [Layout], fitted: [Int]) -> Bool {
  are_suited = every demand in demands {
    layouts.has(demand.layout)
      and spares_the_crop(demand.layout, fitted)
      and demand.is_met_by(fitted)
  }

  are_suited and every layout in layouts {
    if spares_the_crop(layout, fitted) {
      any demand in demands { demand.layout == layout }
    }
  }
}

pub fn demands_of(placing: Placing) -> List<Demand> {
  claim are_of_the_suited(result, placing.layouts, placing.fitted)

  var found = List<Demand>()
  for i, layout in placing.layouts {
    invariant are_of_the_suited(found, placing.layouts[..i], placing.fitted)

    if placing.suits(i) { found.push(demand_of(layout)) }
  }

  found
}

fn Demand.rows_sown(self) -> Int { @hits.size * @layout.sowing.drill.rows }

fn Demand.loss_of(self, extra_count: Int) -> Int { per_hectare(extra_count, @rows_sown()) }

// A compatible farm's loss, found without listing its pattern.
pub fn Demand.loss(self, fitted: [Int], wiring: Wiring) -> Int {
  proved require is_rising(fitted) and every row in fitted { 1 <= row <= @layout.sowing.drill.rows }
  proved require @is_met_by(fitted)
  claim result == loss_at(@layout, fitted, wiring)

  sizes = Circuit.all.map(circuit => wiring.rows_on(circuit, fitted).size)
  var extra_count = 0
  for at, hit in @hits {
    invariant extra_count == extra_up_to(@layout, fitted, wiring, at)

    proof counting_extra_rows(at + 1, @layout, fitted, wiring, hit, sizes)
    if hit.is_empty() { continue }
    extra_count += wiring.circuits_of(hit).sum(circuit => sizes[Int(circuit)]) - hit.size
  }

  @loss_of(extra_count)
}

// A farm's loss with its own latches, or none if it isn't compatible.
pub spec fn suited_loss(farm: Farm, drill: Drill, fitted: [Int], wiring: Wiring) -> Int? {
  if not spares_the_crop(farm.layout(drill), fitted) { return none }
  loss_at(farm.layout(drill), switched_at(farm, drill, fitted), wiring)
}

// The most that any compatible farm loses, or none if there's no such farm.
pub spec fn is_worst_loss(
  worst: Int?,
  farms: [Farm],
  drill: Drill,
  fitted: [Int],
  wiring: Wiring,
) -> Bool {
  most = worst else return every farm in farms { suited_loss(farm, drill, fitted, wiring) is none }
  is_reached = any farm in farms { suited_loss(farm, drill, fitted, wiring) == most }
  is_reached and every farm in farms {
    if suited_loss(farm, drill, fitted, wiring) is some(loss) { loss <= most }
  }
}

// It takes the demands, which are slow to find, since the caller has them already.
pub fn worst_loss_among(placing: Placing, demands: [Demand], wiring: Wiring) -> Int? {
  proved require are_of_the_suited(demands, placing.layouts, placing.fitted)
  claim is_worst_loss(result, placing.farms, placing.drill, placing.fitted, wiring)

  var worst: Int? = none
  for i in 0..placing.farms.size {
    invariant is_worst_loss(worst, placing.farms[..i], placing.drill, placing.fitted, wiring)

    loss = loss_if_suited(placing, demands, i, wiring) else continue
    worst = max(worst else loss, loss)
  }

  worst
}

fn loss_if_suited(placing: Placing, demands: [Demand], index: Int, wiring: Wiring) -> Int? {
  proved require are_of_the_suited(demands, placing.layouts, placing.fitted)
  proved require 0 <= index < placing.farms.size
  claim result == suited_loss(placing.farms[index], placing.drill, placing.fitted, wiring)

  (farm, layout) = (placing.farms[index], placing.layouts[index])
  demand = try demands.first_where(it => it.layout == layout)
  switched = switched_rows(farm, proof_only(placing.drill), placing.fitted, placing.needs[index])
  demand.loss(switched, wiring)
}

// Whether wheels need two rows on just the same full passes, at every one of the farms.
pub fn are_alike(demands: [Demand], row: Int, other: Int) -> Bool {
  demands.all(demand => demand.hits.all(hit => hit.has(row) == hit.has(other)))
}

// Shut-offs that are alike, and so lose nothing by sharing a circuit.
pub data Group { rows: List<Int> } where rows.size >= 1

// The groups come in order of their lowest rows.
pub fn groups_of(fitted: [Int], demands: [Demand]) -> List<Group> {
  claim every row: Int {
    fitted.has(row) == any group in result { group.rows.has(row) }
  }

  claim every group in result {
    every row in group.rows { are_alike(demands, group.rows[0], row) }
  }

  claim every later, group in result {
    every earlier in result[..later] { not are_alike(demands, earlier.rows[0], group.rows[0]) }
  }

  var groups = List<Group>()
  for row in fitted {
    if groups.find_where(group => are_alike(demands, group.rows[0], row)) is some(at) {
      groups[at].rows.push(row)
    } else {
      groups.push(Group { rows: [row] })
    }
  }

  groups
}

// Whether the wiring comes from the simple rule, and so may not be the best.
pub fn is_past_searching(group_count: Int, count: CircuitCount) -> Bool {
  group_count > max_searched_groups and count >= 2
}

pub fn wiring_for(groups: [Group], demands: [Demand], count: CircuitCount) -> Wiring {
  claim every row: Int { result.circuit_of(row).is_within(count) }

  places = if count == 1 or is_past_searching(groups.size, count) {
    List.filled_by(groups.size, i => i * count / groups.size)
  } else {
    best_places(groups, demands, count)
  }

  var wiring = Wiring {}
  for i, group in groups {
    for row in group.rows { wiring.circuits[row] = Circuit.all[places[i]] }
  }

  wiring
}

// Some of the groups, with a bit for each.
type GroupSet = u16

// `sets` has the groups on each circuit, and `loss` is the farms' total.
data Choice { sets: [GroupSet; max_circuits], loss: Int }

// For any set of groups on one circuit, `extras` has each farm's extra rows in a repeat. `floors`
// has the total loss that those come to at the least, in `parts` of a square meter.
type Problem {
  group_count: Int,
  count: CircuitCount,
  demands: [Demand],
  extras: List<List<Int>>,
  floors: List<Int>,
}

const parts = 1024

// For each group, the number of its circuit, where A is 0.
fn best_places(groups: [Group], demands: [Demand], count: CircuitCount) -> List<Int> {
  claim result.size == groups.size and every place in result { 0 <= place < count }

  var sizes: List<Int> = [0]
  for group in groups { sizes.append(sizes.map(size => size + group.rows.size)) }
  extras = demands.map(demand => extra_rows_by_set(demand, groups, sizes))
  var floors = List.filled(sizes.size, 0)
  for i, demand in demands {
    sown = demand.rows_sown()
    for set, extra in extras[i] { floors[set] += parts * 10_000 * extra / sown }
  }

  problem = Problem { group_count: groups.size, count, demands, extras, floors }
  var sets = [GroupSet(0); max_circuits], best = Choice { sets, loss: 10_000 * demands.size + 1 }
  search(problem, 0, 0, edit sets, edit best)
  List.filled_by(groups.size, i => {
    best.sets[..count].find_where(set => (set >> i) % 2 == 1) else panic("every group is placed")
  })
}

// `sizes` has the number of rows in each set.
fn extra_rows_by_set(demand: Demand, groups: [Group], sizes: [Int]) -> List<Int> {
  var passes_needing = Map<GroupSet, Int>()
  for hit in demand.hits {
    if hit.is_empty() { continue }
    var needed: GroupSet = 0
    for i, group in groups {
      if hit.has(group.rows[0]) { needed |= GroupSet(1) << i }
    }

    passes_needing.get_or_insert(needed, 0) += 1
  }

  var extras = List.filled(sizes.size, 0)
  for needed, passes in passes_needing {
    for set in 0..GroupSet(sizes.size) {
      if (set & needed) != 0 { extras[set] += passes * sizes[set & ~needed] }
    }
  }

  extras
}

// Tries the next group on each circuit, earliest letter first, so that the first to be found wins a
// tie. `floor` is that of the groups placed so far, and no further group can lessen it.
fn search(
  problem: Problem,
  group: Int,
  floor: Int,
  edit sets: [GroupSet; max_circuits],
  edit best: Choice,
) {
  if floor > parts * (best.loss - 1) { return }
  if group == problem.group_count {
    var loss = 0
    for i, extras in problem.extras {
      loss += problem.demands[i].loss_of(sets.sum(set => extras[set]))
    }

    if loss < best.loss { best = Choice { sets, loss } }
    return
  }

  for circuit in 0..problem.count {
    before = sets[circuit]
    sets[circuit] = before | (GroupSet(1) << group)
    added = problem.floors[sets[circuit]] - problem.floors[before]
    search(problem, group + 1, floor + added, edit sets, edit best)
    sets[circuit] = before

    // Letters go in order of their lowest rows, so only the first empty circuit is tried.
    if before == 0 { return }
  }
}
