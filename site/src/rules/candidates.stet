// How drills of the usual widths would suit the same farms.
import fields
import ./coop { Coop }
import ./farm { Farm }
import ./machines { DrillWidth }
import ./repeat { repeat_of }
import ./shut_offs { best_fit, needed_by }

const usual_widths: List<DrillWidth> = [3000, 3500, 4000, 4500, 5000, 6000, 8000, 9000]

// `suits` has an answer for each farm, and `to_suit_all` is a number of shut-offs.
// `suited_full_width` is the count after `opening_full_width`, if that's more than `suited`, and
// `worst_loss_full_width` goes with it.
pub data Candidate {
  width: DrillWidth,
  rows: Int,
  suits: List<Bool>,
  suited: Int,
  suited_full_width: Int?,
  worst_loss: Int?,
  worst_loss_full_width: Int?,
  to_suit_all: Int,
  longest_repeat: Int,
}

pub Candidate is fields.Fields

pub fn candidates(coop: Coop) -> List<Candidate> {
  claim every found in result { found == candidate(coop.trying(found.width)) }
  claim any found in result { found.width == coop.drill_width }

  var widths = usual_widths
  if not widths.has(coop.drill_width) { widths.push(coop.drill_width) }
  widths.sorted().map(width => candidate(coop.trying(width)))
}

// What the table promises of a drill is what the members get if they try it.
pub fn candidate(coop: Coop) -> Candidate {
  require coop.shut_offs is :up_to(_)
  claim result.width == coop.drill_width and result.rows == coop.drill().rows
  claim result.suits.size == coop.farms.size and result.suited == result.suits.count(it => it)
  claim every i, farm in coop.farms { result.suits[i] == coop.suits(farm) }
  claim result.to_suit_all
    == coop.drill().row_numbers().count(row => coop.needs().any(need => need.has(row)))

  claim result.worst_loss == coop.worst_loss()

  spec widened = coop.opening_full_width()
  spec count = widened.farms.count(farm => widened.suits(farm))
  claim if count > result.suited {
    result.suited_full_width == count and result.worst_loss_full_width == widened.worst_loss()
  } else {
    result.suited_full_width is none
  }

  (drill, needs) = (coop.drill(), coop.needs())
  suits = verdicts(coop, needs)
  suited = suits.count(it => it)
  suited_then = if suited < suits.size { suited_at_full_width(coop, needs) } else { suited }
  Candidate {
    width: drill.width,
    rows: drill.rows,
    suited,
    suited_full_width: if suited_then > suited { suited_then } else { none },
    worst_loss: coop.worst_loss(),
    worst_loss_full_width: if suited_then > suited {
      coop.opening_full_width().worst_loss()
    } else {
      none
    },
    suits,
    to_suit_all: drill.row_numbers().count(row => needs.any(need => need.has(row))),
    longest_repeat: coop.farms.map(farm => repeat_of(farm.layout(drill)).passes).max()
      else panic("there's always a farm"),
  }
}

fn verdicts(coop: Coop, needs: [List<Int>]) -> List<Bool> {
  proved require coop.shut_offs is :up_to(_) and needs == coop.needs()
  claim result.size == coop.farms.size
  claim every i, farm in coop.farms { result[i] == coop.suits(farm) }

  fitted = best_fit(needs, coop.shut_off_limit())
  needs.map(need => need.all(row => fitted.has(row)))
}

// Finding a farm's needs is the slow part, so it's only done again if its first pass changes.
fn suited_at_full_width(coop: Coop, needs: [List<Int>]) -> Int {
  proved require coop.shut_offs is :up_to(_) and needs == coop.needs()

  spec after = coop.opening_full_width()
  claim result == after.farms.count(farm => after.suits(farm))

  (drill, widened) = (coop.drill(), coop.opening_full_width())
  new_needs = List.filled_by(needs.size, i => {
    layout = widened.farms[i].layout(drill)
    if layout == coop.farms[i].layout(drill) { copy needs[i] } else { needed_by(layout) }
  })

  suits = verdicts(widened, new_needs)
  prove every i, farm in after.farms { suits[i] == after.suits(farm) }
  proof counting_verdicts(after, after.farms, suits)
  suits.count(it => it)
}

proof fn counting_verdicts(coop: Coop, farms: [Farm], suits: [Bool]) {
  require suits.size == farms.size and every i, farm in farms { suits[i] == coop.suits(farm) }
  claim suits.count(it => it) == farms.count(farm => coop.suits(farm))

  if farms.size > 0 { counting_verdicts(coop, farms[1..], suits[1..]) }
}
