import json
import ./circuits { allowed_circuits }
import ./example { example_coop }
import ./helpers { DrawnCoop, losses, verdicts_by_pattern, wired_example, wires_of }
import ./model { Wire }

test "the example's 4 m drill suits every sprayer but the 21 m one" {
  expect example_coop().fitted_rows() == [7, 8, 9, 10, 11, 22, 23, 24, 25, 26]
  expect verdicts_by_pattern(example_coop()) == [true, true, false, true, true]
}

test "rows picked by hand are put in order, without repeats or rows that the drill lacks" {
  coop = Coop { ..example_coop(), shut_offs: :on_rows([9, 40, 2, 9, 0, -3]) }
  expect coop.fitted_rows() == [2, 9]
}

fn circuits_of(coop: Coop) -> List<List<Int>> {
  (some(count), some(wired)) = (coop.circuits, coop.wiring()) else return []
  allowed_circuits(count).map(circuit => wired.rows_on(circuit, coop.fitted_rows()))
}

test "the example is wired for its compatible farms" {
  expect example_coop().wiring() is none and example_coop().switching().groups == 4
  expect circuits_of(wired_example(4)) == [[7, 26], [8, 25], [9, 10, 23, 24], [11, 22]]
  expect circuits_of(wired_example(2)) == [[7, 11, 22, 26], [8, 9, 10, 23, 24, 25]]
  expect losses(wired_example(4)) == [0, 0, 0, 0]
  expect losses(wired_example(2)) == [0, 105, 105, 70]
  expect losses(wired_example(1)) == [179, 105, 521, 70]
}

test "a shut-off that's removed forgets its circuit, and one that waits for a wider drill doesn't" {
  var coop = wired_example(2)
  coop.keep_wiring()
  coop.toggle_shut_off(8)
  coop.add_shut_offs([8, 9])
  coop.drill_width = 3000
  coop.move_shut_off(7, :b)
  expect circuits_of(coop) == [[8, 11, 22], [7, 9, 10, 23, 24]]
  coop.drill_width = 4000
  expect circuits_of(coop) == [[8, 11, 22, 26], [7, 9, 10, 23, 24, 25]]
}

type Row = Int where 1 <= it <= 18
type Step = press(Row) | add(Row) | move(u8, u8) | allow(CircuitCount) | narrow | widen | turn_farm

// Rows 13 to 18 are past the end of the narrow drill.
test "a kept wiring changes only as it's told to" (drawn: DrawnCoop, steps: [Step; 12]) {
  var coop = Coop { ..drawn.coop(), drill_width: 3000, circuits: 4 }, count: CircuitCount = 4
  var wires = wires_of(coop)
  coop.keep_wiring()
  for step in steps {
    match step {
      :press(row) | :add(row) => {
        if step is :press(_) { coop.toggle_shut_off(row) } else { coop.add_shut_offs([row]) }
        if not wires.any(it => it.row == row) {
          wires.push(Wire { row, circuit: :a })
        } else if step is :press(_) {
          wires.retain(it => it.row != row)
        }
      }
      :move(pick, letter) => if coop.fitted_rows().get(pick % 8) is some(row) {
        circuit = Circuit.all[Int(letter) % count]
        coop.move_shut_off(row, circuit)
        wires = wires.map(it => if it.row == row { Wire { row, circuit } } else { it })
      }
      :allow(allowed) => {
        count = allowed
        coop.set_circuits(count)
        wires =
          wires.map(it => if Int(it.circuit) < allowed { it } else { Wire { ..it, circuit: :a } })
      }
      :narrow => coop.drill_width = 2000
      :widen => coop.drill_width = 3000
      :turn_farm => coop.farms[0].edge = coop.farms[0].edge.opposite()
    }

    shown = wires.filter(it => it.row <= coop.drill().rows).sorted_by(it => it.row)
    expect circuits_of(coop)
      == Circuit.all[..count].map(on => shown.filter(it => it.circuit == on).map(it => it.row))
    expect coop.worst_loss() == losses(coop).max()
    expect json.decode<Coop>(json.encode(coop)) == coop
  }
}

test "a plan whose kept wiring doesn't go with the rest can't be read" {
  var coop = wired_example(2)
  coop.keep_wiring()
  (good, bad) = each(
    (`"circuits":2`, `"circuits":1`),
    (`"circuits":2`, `"circuits":5`),
    (`"circuits":2,`, ""),
    (`[8,"b"]`, `[1,"b"]`),
    (`{"on_rows":[7,8,9,10,11,22,23,24,25,26]}`, `{"up_to":12}`),
  )

  expect json.try_decode<Coop>(json.encode(coop).replace(good, bad)) is none
}

test "names change no wiring or loss" {
  expect wired_example(2).unnamed().switching() == wired_example(2).switching()
}

test "it takes just as many circuits as there are groups to lose nothing" (
  drawn: DrawnCoop,
  circuits: CircuitCount,
  is_by_hand: Bool,
) {
  var coop = Coop { ..drawn.coop(), circuits }
  if is_by_hand { coop.toggle_shut_off(1) }
  (drill, fitted, groups) = (coop.drill(), coop.fitted_rows(), coop.switching().groups)
  suited = coop.farms.filter(farm => model.is_suited(farm, drill, fitted))
  fields = suited.map(farm => model.full_trips(farm, drill))
  expect groups == Set.of(model.group_numbers(fitted, fields)).size
  expect losses(coop).all(loss => loss == 0) == (circuits >= groups)
}

type Edit = press(Row) | fit_more(u8) | keep | move(u8) | allow(CircuitCount?) | narrow | hand_back

test "only handing the shut-offs back changes the limit, however they're placed by hand" (
  drawn: DrawnCoop,
  edits: [Edit; 8],
) {
  var coop = Coop { ..drawn.coop(), circuits: 2 }, limit: Int = coop.shut_off_limit()
  for step in edits {
    match step {
      :press(row) => coop.toggle_shut_off(row)
      :fit_more(pick) => coop.add_shut_offs(coop.needs()[Int(pick) % coop.farms.size])
      :keep => if coop.circuits is not none { coop.keep_wiring() }
      :move(pick) => if coop.circuits is not none
          and coop.fitted_rows().get(pick % 8) is some(row) {
        coop.move_shut_off(row, :a)
      }
      :allow(circuits) => coop.set_circuits(circuits)
      :narrow => coop.drill_width = 2000
      :hand_back => {
        limit = max(limit, coop.fitted_rows().size)
        coop = coop.trying(4000)
      }
    }

    coop = json.decode<Coop>(json.encode(coop))
    wanted = max(limit, coop.fitted_rows().size)
    expect coop.trying(3000) == Coop {
      drill_width: 3000,
      row_spacing: coop.row_spacing,
      shut_offs: :up_to(wanted),
      farms: coop.farms,
      circuits: coop.circuits,
    }

    expect coop.shut_off_limit() == wanted
  }
}
