// All that the members have chosen, and what follows from it for each farm.
import json { Json }
import ./farm { Farm, Layout }
import ./machines { Drill, DrillWidth, RowSpacing }
import ./pattern { Pattern, pattern_of }
import ./rows { is_rising }
import ./shut_offs { best_fit, is_needed, needed_by, needs_decide_the_verdict }

// The search for the best shut-offs can take twice as long with each farm.
pub const max_farms = 16

pub type ShutOffCount = Int where 0 <= it <= 120

// Either the page places them, or the members have picked the rows by hand.
pub type ShutOffs = up_to(ShutOffCount) | on_rows(List<Int>)

pub data Coop {
  drill_width: DrillWidth,
  row_spacing: RowSpacing,
  shut_offs: ShutOffs,
  farms: List<Farm>,
} where 1 <= farms.size <= max_farms

Coop is Json
ShutOffs is Json

pub fn Coop.drill(self) -> Drill { Drill.spaced(@drill_width, @row_spacing) }

pub fn Coop.name_of(self, index: Int) -> Text {
  if @farms.get(index) is some(farm) and not farm.name.is_blank() { return farm.name.trim() }
  "Farm {index + 1}"
}

// The rows that have a shut-off. Any that were picked on a wider drill wait until it's wide again.
pub fn Coop.fitted_rows(self) -> List<Int> {
  drill = @drill()
  match @shut_offs {
    :up_to(limit) => best_fit(@farms.map(farm => needed_by(farm.layout(drill))), limit)
    :on_rows(rows) => drill.row_numbers().filter(row => rows.has(row))
  }
}

// How many shut-offs the members are prepared to buy.
pub fn Coop.shut_off_limit(self) -> ShutOffCount {
  if @shut_offs is :up_to(limit) { limit } else { @fitted_rows().size }
}

pub fn Coop.toggle_shut_off(edit self, row: Int) {
  var rows = @fitted_rows()
  if rows.has(row) { rows.retain(other => other != row) } else { rows.push(row) }
  @shut_offs = :on_rows(rows)
}

// One farm paired with the drill. `missing` has the rows that it needs and that have no shut-off.
pub data Plan {
  farm: Farm,
  layout: Layout,
  pattern: Pattern,
  needed: List<Int>,
  missing: List<Int>,
}

pub fn plan_for(farm: Farm, drill: Drill, fitted: [Int]) -> Plan {
  claim result.farm == farm and result.layout == farm.layout(drill)
  claim result.pattern == pattern_of(farm.layout(drill), fitted)
  claim result.needed == needed_by(result.layout) and is_rising(result.missing)
  claim every row: Int {
    result.missing.has(row) == (is_needed(result.layout, row) and not fitted.has(row))
  }

  claim result.missing.is_empty() == result.pattern.is_compatible()

  layout = farm.layout(drill)
  needed = needed_by(layout)
  missing = needed.filter(row => not fitted.has(row))
  proof needs_decide_the_verdict(layout, fitted)
  Plan { farm, pattern: pattern_of(layout, fitted), layout, needed, missing }
}
