import json
import ./circuits { allowed_circuits }
import ./example { example_plan }
import ./helpers { DrawnPlan, losses, verdicts_by_pattern, wired_example, wires_of }
import ./model { Wire }

test "the example's 4 m drill suits every sprayer but the 21 m one" {
  expect example_plan().fitted_rows() == [7, 8, 9, 10, 11, 22, 23, 24, 25, 26]
  expect verdicts_by_pattern(example_plan()) == [true, true, false, true, true]
}

test "rows picked by hand are put in order, without repeats or rows that the drill lacks" {
  plan = Plan { ..example_plan(), shut_offs: :on_rows([9, 40, 2, 9, 0, -3]) }
  expect plan.fitted_rows() == [2, 9]
}

fn circuits_of(plan: Plan) -> List<List<Int>> {
  (some(count), some(wired)) = (plan.circuits, plan.wiring()) else return []
  allowed_circuits(count).map(circuit => wired.rows_on(circuit, plan.fitted_rows()))
}

test "the example is wired for its compatible farms" {
  expect example_plan().wiring() is none and example_plan().switching().groups == 4
  expect circuits_of(wired_example(4)) == [[7, 26], [8, 25], [9, 10, 23, 24], [11, 22]]
  expect circuits_of(wired_example(2)) == [[7, 11, 22, 26], [8, 9, 10, 23, 24, 25]]
  expect losses(wired_example(4)) == [0, 0, 0, 0]
  expect losses(wired_example(2)) == [0, 105, 105, 70]
  expect losses(wired_example(1)) == [179, 105, 521, 70]
}

test "past 12 groups, a wiring by hand can lose far less than the page's, as README.md warns" {
  var plan = wired_example(2)
  plan.add_shut_offs(plan.needs()[2])
  expect plan.switching().groups == 13 and losses(plan).sum() == 3351
  for row in plan.fitted_rows() {
    plan.move_shut_off(row, if row is 7..=11 | 22..=26 { :b } else { :a })
  }

  expect losses(plan).sum() == 2066
}

test "a shut-off that's removed forgets its circuit, and one that waits for a wider drill doesn't" {
  var plan = wired_example(2)
  plan.keep_wiring()
  plan.toggle_shut_off(8)
  plan.add_shut_offs([8, 9])
  plan.drill_width = 3000
  plan.move_shut_off(7, :b)
  expect circuits_of(plan) == [[8, 11, 22], [7, 9, 10, 23, 24]]
  plan.drill_width = 4000
  expect circuits_of(plan) == [[8, 11, 22, 26], [7, 9, 10, 23, 24, 25]]
}

type Row = Int where 1 <= it <= 18
type Step = press(Row) | add(Row) | move(u8, u8) | allow(CircuitCount) | narrow | widen | turn_farm

// Rows 13 to 18 are past the end of the narrow drill.
test "a kept wiring changes only as it's told to" (drawn: DrawnPlan, steps: [Step; 12]) {
  var plan = Plan { ..drawn.plan(), drill_width: 3000, circuits: 4 }, count: CircuitCount = 4
  var wires = wires_of(plan)
  plan.keep_wiring()
  for step in steps {
    match step {
      :press(row) | :add(row) => {
        if step is :press(_) { plan.toggle_shut_off(row) } else { plan.add_shut_offs([row]) }
        if not wires.any(it => it.row == row) {
          wires.push(Wire { row, circuit: :a })
        } else if step is :press(_) {
          wires.retain(it => it.row != row)
        }
      }
      :move(pick, letter) => if plan.fitted_rows().get(pick % 8) is some(row) {
        circuit = Circuit.all[Int(letter) % count]
        plan.move_shut_off(row, circuit)
        wires = wires.map(it => if it.row == row { Wire { row, circuit } } else { it })
      }
      :allow(allowed) => {
        count = allowed
        plan.set_circuits(count)
        wires =
          wires.map(it => if Int(it.circuit) < allowed { it } else { Wire { ..it, circuit: :a } })
      }
      :narrow => plan.drill_width = 2000
      :widen => plan.drill_width = 3000
      :turn_farm => plan.farms[0].edge = plan.farms[0].edge.opposite()
    }

    shown = wires.filter(it => it.row <= plan.drill().rows).sorted_by(it => it.row)
    expect circuits_of(plan)
      == Circuit.all[..count].map(on => shown.filter(it => it.circuit == on).map(it => it.row))
    expect plan.worst_loss() == losses(plan).max()
    expect json.decode<Plan>(json.encode(plan)) == plan
  }
}

test "a plan whose kept wiring doesn't go with the rest can't be read" {
  var plan = wired_example(2)
  plan.keep_wiring()
  (good, bad) = each(
    (`"circuits":2`, `"circuits":1`),
    (`"circuits":2`, `"circuits":5`),
    (`"circuits":2,`, ""),
    (`[8,"b"]`, `[1,"b"]`),
    (`{"on_rows":[7,8,9,10,11,22,23,24,25,26]}`, `{"up_to":12}`),
  )

  expect json.try_decode<Plan>(json.encode(plan).replace(good, bad)) is none
}

test "names change no wiring or loss" {
  expect wired_example(2).unnamed().switching() == wired_example(2).switching()
}

test "it takes just as many circuits as there are groups to lose nothing" (
  drawn: DrawnPlan,
  circuits: CircuitCount,
  is_by_hand: Bool,
) {
  var plan = Plan { ..drawn.plan(), circuits }
  if is_by_hand { plan.toggle_shut_off(1) }
  (drill, fitted, groups) = (plan.drill(), plan.fitted_rows(), plan.switching().groups)
  suited = plan.farms.filter(farm => model.is_suited(farm, drill, fitted))
  fields = suited.map(farm => model.full_trips(farm, drill))
  expect groups == Set.of(model.group_numbers(fitted, fields)).size
  expect losses(plan).all(loss => loss == 0) == (circuits >= groups)
}

type Edit = press(Row) | fit_more(u8) | keep | move(u8) | allow(CircuitCount?) | narrow | hand_back

test "only handing the shut-offs back changes the limit, however they're placed by hand" (
  drawn: DrawnPlan,
  edits: [Edit; 8],
) {
  var plan = Plan { ..drawn.plan(), circuits: 2 }, limit: Int = plan.limit_or_number_placed()
  for step in edits {
    match step {
      :press(row) => plan.toggle_shut_off(row)
      :fit_more(pick) => plan.add_shut_offs(plan.needs()[Int(pick) % plan.farms.size])
      :keep => if plan.circuits is not none { plan.keep_wiring() }
      :move(pick) => if plan.circuits is not none
          and plan.fitted_rows().get(pick % 8) is some(row) {
        plan.move_shut_off(row, :a)
      }
      :allow(circuits) => plan.set_circuits(circuits)
      :narrow => plan.drill_width = 2000
      :hand_back => {
        limit = max(limit, plan.fitted_rows().size)
        plan = plan.trying(4000)
      }
    }

    plan = json.decode<Plan>(json.encode(plan))
    wanted = max(limit, plan.fitted_rows().size)
    expect plan.trying(3000) == Plan {
      drill_width: 3000,
      row_spacing: plan.row_spacing,
      shut_offs: :up_to(wanted),
      farms: plan.farms,
      circuits: plan.circuits,
    }

    expect plan.limit_or_number_placed() == wanted
  }
}
