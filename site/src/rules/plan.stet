// The *plan* is all that the members have chosen, for every farm. It's what the browser saves and a
// link carries. This file has what follows from it for the drill that they share.
import json { Json }
import ./circuits { Circuit, CircuitCount, Wiring }
import ./farm { Farm, Layout }
import ./machines { Drill, DrillWidth, RowSpacing }
import ./rows { has_all, is_rising, the_same_rows_make_the_same_list, union }
import ./shut_offs { best_fit, is_needed, needed_by, spares_the_crop }
import ./wiring { demands_of, groups_of, is_worst_loss, wiring_for, worst_loss_among }

// The search for the best shut-offs can take twice as long with each farm.
pub const max_farms = 16

pub type ShutOffCount = Int where 0 <= it <= 120

// Either the page places them, or the members have picked the rows by hand.
pub type ShutOffs = up_to(ShutOffCount) | on_rows(List<Int>)

pub data Plan {
  drill_width: DrillWidth,
  row_spacing: RowSpacing,
  shut_offs: ShutOffs,
  farms: List<Farm>,
  // The most circuits that there may be, or none if each row switches by itself.
  circuits: CircuitCount? = none,
  // The page chooses the wiring, unless the members have kept one.
  kept_wiring: Wiring? = none,
  // While the shut-offs are placed by hand, this is the limit that they had before. Older plans
  // don't have it.
  remembered_limit: ShutOffCount? = none,
} where 1 <= farms.size <= max_farms and can_keep(kept_wiring, shut_offs, circuits)

// A kept wiring joins shut-offs that were picked by hand to circuits that are allowed.
fn can_keep(kept: Wiring?, shut_offs: ShutOffs, circuits: CircuitCount?) -> Bool {
  wired = kept else return true
  (:on_rows(rows), some(count)) = (shut_offs, circuits) else return false
  wired.circuits.all((row, circuit) => rows.has(row) and circuit.is_within(count))
}

Plan is Json
ShutOffs is Json

pub fn Plan.drill(self) -> Drill {
  claim result.width == @drill_width
  claim 2 * (result.rows * @row_spacing - @drill_width).abs() <= @row_spacing

  Drill.spaced(@drill_width, @row_spacing)
}

pub fn Plan.name_of(self, index: Int) -> Text {
  if @farms.get(index) is some(farm) and not farm.name.is_blank() { return farm.name.trim() }
  "Farm {index + 1}"
}

// No figure depends on a name, so what's worked out from this stays put while one is typed.
pub fn Plan.unnamed(self) -> Plan {
  claim result == Plan { ..self, farms: result.farms } and result.farms.size == @farms.size
  claim every i, farm in @farms { farm == Farm { ..result.farms[i], name: farm.name } }

  Plan { ..copy self, farms: @farms.map(farm => Farm { ..farm, name: "" }) }
}

pub fn Plan.with_farm(self, index: Int, farm: Farm) -> Plan {
  claim result == Plan { ..self, farms: result.farms } and result.farms.size == @farms.size
  claim every i, was in @farms {
    result.farms[i] == if i == index { farm } else { was }
  }

  var changed = copy self
  changed.farms[index] = farm
  changed
}

// The rows that each farm needs a shut-off on.
pub fn Plan.needs(self) -> List<List<Int>> {
  claim result.size == @farms.size
  claim every i, need in result {
    every row: Int { need.has(row) == is_needed(@farms[i].layout(@drill()), row) }
  }

  claim every need in result { is_rising(need) and has_all(@drill().row_numbers(), need) }

  drill = @drill()
  @farms.map(farm => needed_by(farm.layout(drill)))
}

// The rows that have a shut-off. Any that were picked on a wider drill wait until it's wide again.
pub fn Plan.fitted_rows(self) -> List<Int> {
  claim is_rising(result) and every row in result { 1 <= row <= @drill().rows }
  claim match @shut_offs {
    :up_to(limit) => result == best_fit(@needs(), limit)
    :on_rows(rows) => every row in 1..=@drill().rows { result.has(row) == rows.has(row) }
  }

  match @shut_offs {
    :up_to(limit) => best_fit(@needs(), limit)
    :on_rows(rows) => @drill().row_numbers().filter(row => rows.has(row))
  }
}

// The verdict that a farm gets, with this drill and its shut-offs.
pub spec fn Plan.suits(self, farm: Farm) -> Bool {
  spares_the_crop(farm.layout(@drill()), @fitted_rows())
}

pub fn Plan.layouts(self) -> List<Layout> {
  claim result.size == @farms.size
    and every i, farm in @farms { result[i] == farm.layout(@drill()) }

  drill = @drill()
  @farms.map(farm => farm.layout(drill))
}

// How the shut-offs are switched. `groups` is how many circuits would lose the compatible farms
// nothing, and `worst_loss` is the most that one of them loses, if there are circuits and such
// farms.
pub data Switching { groups: Int, wiring: Wiring? = none, worst_loss: Int? = none }

pub fn Plan.switching(self) -> Switching {
  claim (result.wiring is none) == (@circuits is none)
  claim if @kept_wiring is not none { result.wiring == @kept_wiring }
  claim if (result.wiring, @circuits) is (some(wired), some(count)) {
    every row: Int { wired.circuit_of(row).is_within(count) }
  }

  claim if result.wiring is some(wired) {
    is_worst_loss(result.worst_loss, @farms, @drill(), @fitted_rows(), wired)
  } else {
    result.worst_loss is none
  }

  // A layout knows nothing of latches, so they change only the worst loss.
  spec wheels = demands_of(@layouts(), @needs(), @fitted_rows())
  claim result.groups == groups_of(@fitted_rows(), wheels).size
  claim if @kept_wiring is none and @circuits is some(count) {
    result.wiring == wiring_for(groups_of(@fitted_rows(), wheels), wheels, count)
  }

  (layouts, needs) = (@layouts(), @needs())
  fitted = if @shut_offs is :up_to(limit) { best_fit(needs, limit) } else { @fitted_rows() }
  demands = demands_of(layouts, needs, fitted)
  groups = groups_of(fitted, demands)
  count = @circuits else return Switching { groups: groups.size }
  wired = @kept_wiring else wiring_for(groups, demands, count)
  Switching {
    groups: groups.size,
    wiring: wired,
    worst_loss: worst_loss_among(demands, @farms, needs, @drill(), fitted, wired),
  }
}

// This is none if each row switches by itself.
pub fn Plan.wiring(self) -> Wiring? {
  claim (result is none) == (@circuits is none)
  claim if @kept_wiring is not none { result == @kept_wiring }

  if @circuits is none { none } else { @switching().wiring }
}

pub fn Plan.worst_loss(self) -> Int? {
  if @circuits is none { none } else { @switching().worst_loss }
}

// What "Shut-offs, at most" says, or last said.
fn Plan.chosen_limit(self) -> ShutOffCount? {
  if @shut_offs is :up_to(limit) { limit } else { @remembered_limit }
}

// How many shut-offs the members are prepared to buy.
pub fn Plan.shut_off_limit(self) -> ShutOffCount {
  claim result == max(@chosen_limit() else 0, @fitted_rows().size)

  if @shut_offs is :up_to(limit) { return limit }
  max(@remembered_limit else 0, @fitted_rows().size)
}

// The same farms with another drill, and the same limit on shut-offs, which the page places and
// wires.
pub fn Plan.trying(self, drill_width: DrillWidth) -> Plan {
  claim result.drill_width == drill_width and result.row_spacing == @row_spacing
  claim result.farms == @farms and result.circuits == @circuits and result.kept_wiring is none
  claim result.shut_offs == :up_to(@shut_off_limit())

  shut_offs: ShutOffs = :up_to(@shut_off_limit())
  Plan { ..copy self, drill_width, shut_offs, kept_wiring: none, remembered_limit: none }
}

// Every farm on "Automatic" changes to "Always full width".
pub fn Plan.opening_full_width(self) -> Plan {
  claim result == Plan { ..self, farms: result.farms } and result.farms.size == @farms.size
  claim every i, farm in @farms {
    result.farms[i] == Farm { ..farm, opening: if farm.opening == :half { :half } else { :full } }
  }

  farms =
    @farms.map(it => if it.opening == :automatic { Farm { ..it, opening: :full } } else { it })
  Plan { ..copy self, farms }
}

// Whether a row has a shut-off, or was picked for one that waits for a wider drill.
spec fn Plan.has_picked(self, row: Int) -> Bool {
  if @shut_offs is :on_rows(rows) { rows.has(row) } else { @fitted_rows().has(row) }
}

spec fn Plan.kept_circuit(self, row: Int) -> Circuit {
  if @kept_wiring is some(kept) { kept.circuit_of(row) } else { :a }
}

fn Plan.picked_rows(self) -> List<Int> {
  if @shut_offs is :on_rows(rows) { rows } else { @fitted_rows() }
}

fn Plan.place_by_hand(edit self, take rows: List<Int>, take kept_wiring: Wiring?) {
  self = Plan { ..self, shut_offs: :on_rows(rows), kept_wiring, remembered_limit: @chosen_limit() }
}

// Only the shut-offs and their wiring differ, and the limit hasn't been forgotten.
spec fn Plan.is_only_rearranged(self, before: Plan) -> Bool {
  @chosen_limit() == before.chosen_limit() and identical(self, Plan {
    ..before,
    shut_offs: @shut_offs,
    kept_wiring: @kept_wiring,
    remembered_limit: @remembered_limit,
  })
}

pub fn Plan.toggle_shut_off(edit self, row: Int) {
  claim @is_only_rearranged(old self)
  claim every other: Int {
    @has_picked(other) == ((old self).has_picked(other) != (other == row))
  }

  claim every other in 1..=@drill().rows {
    @fitted_rows().has(other) == ((old self).fitted_rows().has(other) != (other == row))
  }

  // A shut-off that's added to a kept wiring joins A, and no other moves.
  claim (@kept_wiring is none) == ((old self).kept_wiring is none)
  claim every other: Int {
    @kept_circuit(other) == if other == row { Circuit.a } else { (old self).kept_circuit(other) }
  }

  var rows = @picked_rows()
  if rows.has(row) { rows.retain(other => other != row) } else { rows.push(row) }
  @place_by_hand(rows, @kept_wiring.map(kept => kept.without(row)))
}

pub fn Plan.add_shut_offs(edit self, rows: [Int]) {
  claim @is_only_rearranged(old self) and identical(@kept_wiring, old @kept_wiring)
  claim every row: Int {
    @has_picked(row) == ((old self).has_picked(row) or rows.has(row))
  }

  claim every row in rows { (old self).has_picked(row) or @kept_circuit(row) == :a }

  @place_by_hand(union(@picked_rows(), rows), copy @kept_wiring)
}

pub fn Plan.set_circuits(edit self, circuits: CircuitCount?) {
  claim identical(self, Plan { ..old self, circuits, kept_wiring: @kept_wiring })
  claim @fitted_rows() == (old self).fitted_rows()
  claim (@kept_wiring is none) == (circuits is none or (old self).kept_wiring is none)
  claim every row: Int {
    was = (old self).kept_circuit(row)
    @kept_circuit(row)
      == if circuits is some(count) and was.is_within(count) { was } else { Circuit.a }
  }

  kept_wiring = if circuits is some(count) {
    @kept_wiring.map(kept => kept.within(count))
  } else {
    none
  }

  self = Plan { ..self, circuits, kept_wiring }
}

pub fn Plan.keep_wiring(edit self) {
  require @circuits is not none
  claim @is_only_rearranged(old self)
  claim @kept_wiring is not none and @kept_wiring == (old self).wiring()
  claim every row: Int { @has_picked(row) == (old self).has_picked(row) }
  claim @fitted_rows() == (old self).fitted_rows()

  spec before = @fitted_rows()
  @place_by_hand(@picked_rows(), @wiring())
  proof the_same_rows_make_the_same_list(before, @fitted_rows())
}

pub fn Plan.move_shut_off(edit self, row: Int, circuit: Circuit) {
  require @circuits is some(count) and circuit.is_within(count) and @fitted_rows().has(row)
  claim @is_only_rearranged(old self)
  claim @fitted_rows() == (old self).fitted_rows()
  claim @kept_wiring is some(kept) and (old self).wiring() is some(was) and every other: Int {
    kept.circuit_of(other) == if other == row { circuit } else { was.circuit_of(other) }
  }

  @keep_wiring()
  @kept_wiring = @kept_wiring.map(kept => kept.moving(row, circuit))
}
