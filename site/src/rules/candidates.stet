// How drills of the usual widths would suit the same farms.
import fields
import ./farm { Farm }
import ./machines { DrillWidth }
import ./plan { Plan }
import ./repeat { repeat_of }
import ./shut_offs { needed_by }

const usual_widths: List<DrillWidth> = [3000, 3500, 4000, 4500, 5000, 6000, 8000, 9000]

// `suits` has an answer for each farm, and `to_suit_all` is a number of shut-offs.
// `suited_full_width` is the count after `opening_full_width`, if that's more than `suited`, and
// `worst_loss_full_width` goes with it.
pub data Candidate {
  width: DrillWidth,
  rows: Int,
  suits: List<Bool>,
  suited: Int,
  suited_full_width: Int?,
  worst_loss: Int?,
  worst_loss_full_width: Int?,
  to_suit_all: Int,
  longest_repeat: Int,
}

pub Candidate is fields.Fields

pub fn candidates(plan: Plan) -> List<Candidate> {
  claim every found in result { found == candidate(plan.trying(found.width)) }
  claim any found in result { found.width == plan.drill_width }

  var widths = usual_widths
  if not widths.has(plan.drill_width) { widths.push(plan.drill_width) }
  widths.sorted().map(width => candidate(plan.trying(width)))
}

// What the table promises of a drill is what the members get if they try it.
pub fn candidate(plan: Plan) -> Candidate {
  require plan.shut_offs is :up_to(_)
  claim result.width == plan.drill_width and result.rows == plan.drill().rows
  claim result.suits.size == plan.farms.size and result.suited == result.suits.count(it => it)
  claim every i, farm in plan.farms { result.suits[i] == plan.suits(farm) }
  claim result.to_suit_all
    == plan.drill().row_numbers().count(row => plan.needs().any(need => need.has(row)))

  claim result.worst_loss == plan.worst_loss()

  spec widened = plan.opening_full_width()
  spec count = widened.farms.count(farm => widened.suits(farm))
  claim if count > result.suited {
    result.suited_full_width == count and result.worst_loss_full_width == widened.worst_loss()
  } else {
    result.suited_full_width is none
  }

  placing = plan.placing()
  (drill, needs, suits) = (placing.drill, placing.needs, placing.verdicts())
  suited = suits.count(it => it)
  suited_then = if suited < suits.size { suited_at_full_width(plan, needs) } else { suited }
  Candidate {
    width: drill.width,
    rows: drill.rows,
    suited,
    suited_full_width: if suited_then > suited { suited_then } else { none },
    worst_loss: plan.worst_loss(),
    worst_loss_full_width: if suited_then > suited {
      plan.opening_full_width().worst_loss()
    } else {
      none
    },
    suits,
    to_suit_all: drill.row_numbers().count(row => needs.any(need => need.has(row))),
    longest_repeat: plan.farms.map(farm => repeat_of(farm.layout(drill)).passes).max()
      else panic("there's always a farm"),
  }
}

// Finding a farm's needs is the slow part, so it's only done again if its first pass changes.
fn suited_at_full_width(plan: Plan, needs: [List<Int>]) -> Int {
  proved require needs == plan.needs()

  spec after = plan.opening_full_width()
  claim result == after.farms.count(farm => after.suits(farm))

  (drill, widened) = (plan.drill(), plan.opening_full_width())
  new_needs = List.filled_by(needs.size, i => {
    layout = widened.farms[i].layout(drill)
    if layout == plan.farms[i].layout(drill) { copy needs[i] } else { needed_by(layout) }
  })

  suits = widened.placing_from(new_needs).verdicts()
  prove every i, farm in after.farms { suits[i] == after.suits(farm) }
  proof counting_verdicts(after, after.farms, suits)
  suits.count(it => it)
}

proof fn counting_verdicts(plan: Plan, farms: [Farm], suits: [Bool]) {
  require suits.size == farms.size and every i, farm in farms { suits[i] == plan.suits(farm) }
  claim suits.count(it => it) == farms.count(farm => plan.suits(farm))

  if farms.size > 0 { counting_verdicts(plan, farms[1..], suits[1..]) }
}
