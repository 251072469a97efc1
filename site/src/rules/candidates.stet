// How drills of the usual widths would suit the same farms.
import fields
import ./coop { Coop }
import ./machines { Drill, DrillWidth }
import ./repeat { repeat_of }
import ./shut_offs { best_fit, needed_by }

const usual_widths: List<DrillWidth> = [3000, 3500, 4000, 4500, 5000, 6000, 8000, 9000]

// `suits` has an answer for each farm, and `to_suit_all` is a number of shut-offs.
pub data Candidate {
  width: DrillWidth,
  rows: Int,
  suits: List<Bool>,
  suited: Int,
  to_suit_all: Int,
  longest_repeat: Int,
}

pub Candidate is fields.Fields

pub fn candidates(coop: Coop) -> List<Candidate> {
  var widths = usual_widths
  if not widths.has(coop.drill_width) { widths.push(coop.drill_width) }
  widths.sorted().map(width => candidate(coop, Drill.spaced(width, coop.row_spacing)))
}

fn candidate(coop: Coop, drill: Drill) -> Candidate {
  layouts = coop.farms.map(farm => farm.layout(drill))
  needs = layouts.map(needed_by)
  fitted = best_fit(needs, coop.shut_off_limit())
  suits = needs.map(need => need.all(row => fitted.has(row)))
  Candidate {
    width: drill.width,
    rows: drill.rows,
    suited: suits.count(it => it),
    suits,
    to_suit_all: drill.row_numbers().count(row => needs.any(need => need.has(row))),
    longest_repeat: layouts.map(layout => repeat_of(layout).passes).max()
      else panic("there's always a farm"),
  }
}
