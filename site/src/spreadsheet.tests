import ./rules/circuits { CircuitCount }
import ./rules/example { example_coop }
import ./rules/helpers { DrawnCoop, wired_example }
import ./rules/model { Wire }

fn listed(rows: [Int]) -> Text { rows.sorted().map(row => "{row}").join(", ") }

test "the file has every pass of every farm, in order, as the fields are driven" (
  drawn: DrawnCoop,
) {
  coop = drawn.coop()
  (drill, fitted) = (coop.drill(), coop.fitted_rows())
  var expected = List<List<Text>>()
  for index, farm in coop.farms {
    fits = model.needs(farm, drill).all(row => fitted.has(row))
    for count, trip in model.drive_a_repeat(farm, drill) {
      number = if model.has_half_pass(farm, drill) { count } else { count + 1 }
      expected.push([
        "Farm {index + 1}",
        if fits { "yes" } else { "no" },
        if number == 0 { "½" } else { "{number}" },
        if trip.is_edge_left { "left" } else { "right" },
        listed(trip.idle + trip.rows_hit().filter(row => fitted.has(row))),
        listed(trip.rows_hit().filter(row => not fitted.has(row))),
      ])
    }
  }

  expect csv.rows(patterns_csv(coop), ';')[1..] == expected
}

test "the file begins with a byte-order mark and the headings" {
  expect patterns_csv(example_coop()).cut('\r').0
    == "\u{feff}Farm;Compatible;Pass;Starting edge;Rows to close;Rows that lack a shut-off"
}

test "a farm's name can't shift the columns, run as a formula or turn into a date" {
  (name, shown) = each(("Pré; \"bas\"", "Pré; \"bas\""), ("=1+1", "'=1+1"), ("3-4", "'3-4"))
  var coop = example_coop()
  coop.farms[0].name = name
  expect csv.rows(patterns_csv(coop), ';')[4]
    == [shown, "yes", "4", "right", "8, 9, 10, 23, 24, 25", ""]
}

test "with circuits, two last columns give them and the extra rows" {
  lines = csv.rows(patterns_csv(wired_example(2)), ';')
  expect lines[0][4..] == ["Rows to close", "Rows that lack a shut-off", "Circuits", "Extra rows"]
  expect lines[18] == [
    "Bois Joli",
    "yes",
    "3",
    "right",
    "7, 8, 9, 10, 11, 22, 23, 24, 25, 26",
    "",
    "A, B",
    "7, 26",
  ]
}

test "every farm's circuits close in the file as they do when its field is driven" (
  drawn: DrawnCoop,
  circuits: CircuitCount,
) {
  coop = Coop { ..drawn.coop(), circuits }
  wired = coop.wiring() else panic("there are circuits")
  wires = coop.fitted_rows().map(row => Wire { row, circuit: wired.circuit_of(row) })
  unwired = csv.rows(patterns_csv(drawn.coop()), ';')[1..]
  var expected = List<List<Text>>()
  for i, trip in coop.farms.flat_map(farm => model.drive_a_repeat(farm, coop.drill())) {
    closing = trip.closing(wires)
    var line = copy unwired[i]
    line[4] = listed(trip.idle + closing.closed)
    line.push(closing.circuits.map(circuit => circuit.letter).join(", "))
    line.push(listed(closing.extra))
    expected.push(line)
  }

  expect csv.rows(patterns_csv(coop), ';')[1..] == expected
}
