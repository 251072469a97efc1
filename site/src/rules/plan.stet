// The *plan* is all that the members have chosen, for every farm. It's what the browser saves and a
// link carries. This file has what follows from it for the shared drill, plan_edits.stet has the
// ways to change it, and pairing.stet has what it comes to for one farm.
import json { Json }
import ./circuits { Circuit, CircuitCount, Wiring }
import ./farm { Farm }
import ./machines { Drill, DrillWidth, RowSpacing }
import ./placing { Placing, are_needs_of }
import ./rows { has_all, is_rising, the_same_rows_make_the_same_list, union }
import ./shut_offs { best_fit, needed_by, spares_the_crop }
import ./wiring { demands_of, groups_of, is_worst_loss, wiring_for, worst_loss_among }

part plan_edits

// The search for the best shut-offs can take twice as long with each farm.
pub const max_farms = 16

pub type ShutOffCount = Int where 0 <= it <= 120

// Either the page places them, or the members have picked the rows by hand.
pub type ShutOffs = up_to(ShutOffCount) | on_rows(List<Int>)

pub data Plan {
  drill_width: DrillWidth,
  row_spacing: RowSpacing,
  shut_offs: ShutOffs,
  farms: List<Farm>,
  // The most circuits that there may be, or none if each row switches by itself.
  circuits: CircuitCount? = none,
  // The page chooses the wiring, unless the members have kept one.
  kept_wiring: Wiring? = none,
  // While the shut-offs are placed by hand, this is the limit that they had before. Older plans
  // don't have it.
  remembered_limit: ShutOffCount? = none,
} where 1 <= farms.size <= max_farms and can_keep(kept_wiring, shut_offs, circuits)

// A kept wiring joins shut-offs that were picked by hand to circuits that are allowed.
fn can_keep(kept: Wiring?, shut_offs: ShutOffs, circuits: CircuitCount?) -> Bool {
  wired = kept else return true
  (:on_rows(rows), some(count)) = (shut_offs, circuits) else return false
  wired.circuits.all((row, circuit) => rows.has(row) and circuit.is_within(count))
}

Plan is Json
ShutOffs is Json

pub fn Plan.drill(self) -> Drill {
  claim result.width == @drill_width
  claim 2 * (result.rows * @row_spacing - @drill_width).abs() <= @row_spacing

  Drill.spaced(@drill_width, @row_spacing)
}

pub fn Plan.name_of(self, index: Int) -> Text {
  if @farms.get(index) is some(farm) and not farm.name.is_blank() { return farm.name.trim() }
  "Farm {index + 1}"
}

// No figure depends on a name, so what's worked out from this stays put while one is typed.
pub fn Plan.unnamed(self) -> Plan {
  claim result == Plan { ..self, farms: result.farms } and result.farms.size == @farms.size
  claim every i, farm in @farms { farm == Farm { ..result.farms[i], name: farm.name } }

  Plan { ..copy self, farms: @farms.map(farm => Farm { ..farm, name: "" }) }
}

// The rows that each farm needs a shut-off on.
pub fn Plan.needs(self) -> List<List<Int>> {
  claim are_needs_of(result, @farms, @drill())
  claim every need in result { is_rising(need) and has_all(@drill().row_numbers(), need) }

  drill = @drill()
  @farms.map(farm => needed_by(farm.layout(drill)))
}

// The rows that have a shut-off. Any that were picked on a wider drill wait until it's wide again.
pub fn Plan.fitted_rows(self) -> List<Int> {
  claim is_rising(result) and every row in result { 1 <= row <= @drill().rows }
  claim match @shut_offs {
    :up_to(limit) => result == best_fit(@needs(), limit)
    :on_rows(rows) => every row in 1..=@drill().rows { result.has(row) == rows.has(row) }
  }

  // The needs are slow to find, and rows that were picked by hand don't depend on them.
  @rows_to_fit(if @shut_offs is :up_to(_) { @needs() } else { [] })
}

fn Plan.rows_to_fit(self, needs: [List<Int>]) -> List<Int> {
  proved require every need in needs { is_rising(need) }

  match @shut_offs {
    :up_to(limit) => best_fit(needs, limit)
    :on_rows(rows) => @drill().row_numbers().filter(row => rows.has(row))
  }
}

// Whether a placing is this plan's. A proof can't use what a call gives until it knows that the
// call returns, so this says that too.
pub spec fn Plan.has_placing(self, placing: Placing) -> Bool {
  placing.drill == @drill()
    and placing.farms == @farms
    and @needs() returns _
    and placing.needs == @needs()
    and @fitted_rows() returns _
    and placing.fitted == @fitted_rows()
}

pub fn Plan.placing(self) -> Placing {
  claim @has_placing(result)

  @placing_from(@needs())
}

// The same, for a caller that has a quicker way to find the needs.
pub fn Plan.placing_from(self, take needs: List<List<Int>>) -> Placing {
  proved require needs == @needs()
  claim result.drill == @drill() and result.farms == @farms
  claim result.needs == @needs() and result.fitted == @fitted_rows()

  fitted = @rows_to_fit(needs)
  Placing(@drill(), @farms, needs, fitted)
}

// The verdict that a farm gets, with this drill and its shut-offs.
pub spec fn Plan.suits(self, farm: Farm) -> Bool {
  spares_the_crop(farm.layout(@drill()), @fitted_rows())
}

// How the shut-offs are switched. `groups` is how many circuits would lose the compatible farms
// nothing, and `worst_loss` is the most that one of them loses, if there are circuits and such
// farms.
pub data Switching { groups: Int, wiring: Wiring? = none, worst_loss: Int? = none }

pub fn Plan.switching(self) -> Switching {
  claim (result.wiring is none) == (@circuits is none)
  claim if @kept_wiring is not none { result.wiring == @kept_wiring }
  claim if (result.wiring, @circuits) is (some(wired), some(count)) {
    every row: Int { wired.circuit_of(row).is_within(count) }
  }

  claim if result.wiring is some(wired) {
    is_worst_loss(result.worst_loss, @farms, @drill(), @fitted_rows(), wired)
  } else {
    result.worst_loss is none
  }

  // A demand knows nothing of latches, so they change only the worst loss.
  spec wheels = demands_of(@placing())
  claim result.groups == groups_of(@fitted_rows(), wheels).size
  claim if @kept_wiring is none and @circuits is some(count) {
    result.wiring == wiring_for(groups_of(@fitted_rows(), wheels), wheels, count)
  }

  placing = @placing()
  demands = demands_of(placing)
  groups = groups_of(placing.fitted, demands)
  count = @circuits else return Switching { groups: groups.size }
  wired = @kept_wiring else wiring_for(groups, demands, count)
  Switching {
    groups: groups.size,
    wiring: wired,
    worst_loss: worst_loss_among(placing, demands, wired),
  }
}

// This is none if each row switches by itself.
pub fn Plan.wiring(self) -> Wiring? {
  claim (result is none) == (@circuits is none)
  claim if @kept_wiring is not none { result == @kept_wiring }

  if @circuits is none { none } else { @switching().wiring }
}

pub fn Plan.worst_loss(self) -> Int? {
  if @circuits is none { none } else { @switching().worst_loss }
}

// What "Shut-offs, at most" says, or last said. It's none if an older plan doesn't remember it.
fn Plan.entered_limit(self) -> ShutOffCount? {
  if @shut_offs is :up_to(limit) { limit } else { @remembered_limit }
}

// The limit that any drill is compared or tried with. Members who have placed more by hand than the
// limit that they entered are evidently prepared to buy that many.
pub fn Plan.limit_or_number_placed(self) -> ShutOffCount {
  claim result == max(@entered_limit() else 0, @fitted_rows().size)

  if @shut_offs is :up_to(limit) { return limit }
  max(@remembered_limit else 0, @fitted_rows().size)
}
