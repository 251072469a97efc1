// How drills of the usual widths would suit the same farms.
import fields
import ./coop { Coop }
import ./machines { DrillWidth }
import ./repeat { repeat_of }
import ./shut_offs { best_fit }

const usual_widths: List<DrillWidth> = [3000, 3500, 4000, 4500, 5000, 6000, 8000, 9000]

// `suits` has an answer for each farm, and `to_suit_all` is a number of shut-offs.
pub data Candidate {
  width: DrillWidth,
  rows: Int,
  suits: List<Bool>,
  suited: Int,
  to_suit_all: Int,
  longest_repeat: Int,
}

pub Candidate is fields.Fields

pub fn candidates(coop: Coop) -> List<Candidate> {
  claim every found in result { found == candidate(coop.trying(found.width)) }
  claim any found in result { found.width == coop.drill_width }

  var widths = usual_widths
  if not widths.has(coop.drill_width) { widths.push(coop.drill_width) }
  widths.sorted().map(width => candidate(coop.trying(width)))
}

// What the table promises of a drill is what the members get if they try it.
pub fn candidate(coop: Coop) -> Candidate {
  require coop.shut_offs is :up_to(_)
  claim result.width == coop.drill_width and result.rows == coop.drill().rows
  claim result.suits.size == coop.farms.size and result.suited == result.suits.count(it => it)
  claim every i, farm in coop.farms { result.suits[i] == coop.suits(farm) }
  claim result.to_suit_all
    == coop.drill().row_numbers().count(row => coop.needs().any(need => need.has(row)))

  (drill, needs) = (coop.drill(), coop.needs())
  fitted = best_fit(needs, coop.shut_off_limit())
  suits = needs.map(need => need.all(row => fitted.has(row)))
  Candidate {
    width: drill.width,
    rows: drill.rows,
    suited: suits.count(it => it),
    suits,
    to_suit_all: drill.row_numbers().count(row => needs.any(need => need.has(row))),
    longest_repeat: coop.farms.map(farm => repeat_of(farm.layout(drill)).passes).max()
      else panic("there's always a farm"),
  }
}
