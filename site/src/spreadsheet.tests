import ./rules/circuits { CircuitCount }
import ./rules/example { example_plan }
import ./rules/helpers { DrawnPlan, latching, wired_example, wires_of, with_all_latches }
import ./rules/model

fn as_cell(rows: [Int]) -> Text { rows.sorted().map(row => "{row}").join(", ") }

test "the CSV has every pass of every farm, in order, as the fields are driven" (drawn: DrawnPlan) {
  plan = drawn.plan()
  (drill, fitted) = (plan.drill(), plan.fitted_rows())
  var expected = List<List<Text>>()
  for index, farm in plan.farms {
    fits = model.is_suited(farm, drill, fitted)
    for count, trip in model.drive_a_repeat(farm, drill) {
      number = if model.has_half_pass(farm, drill) { count } else { count + 1 }
      expected.push([
        "Farm {index + 1}",
        if fits { "yes" } else { "no" },
        if number == 0 { "½" } else { "{number}" },
        if trip.is_edge_left { "left" } else { "right" },
        as_cell(trip.idle + trip.rows_hit().filter(row => fitted.has(row))),
        as_cell(trip.rows_hit().filter(row => not fitted.has(row))),
      ])
    }
  }

  expect csv.rows(patterns_csv(plan), ';')[1..] == expected
}

test "the CSV begins with a byte-order mark and the headings" {
  expect patterns_csv(example_plan()).cut('\r').0
    == "\u{feff}Farm;Compatible;Pass;Starting edge;Rows to close;Rows that lack a shut-off"
}

test "a farm's name can't shift the columns, run as a formula or turn into a date" {
  (name, shown) = each(("Pré; \"bas\"", "Pré; \"bas\""), ("=1+1", "'=1+1"), ("3-4", "'3-4"))
  var plan = example_plan()
  plan.farms[0].name = name
  expect csv.rows(patterns_csv(plan), ';')[4]
    == [shown, "yes", "4", "right", "8, 9, 10, 23, 24, 25", ""]
}

test "with circuits, the CSV's last two columns give them and the extra rows" {
  lines = csv.rows(patterns_csv(wired_example(2)), ';')
  expect lines[0][4..] == ["Rows to close", "Rows that lack a shut-off", "Circuits", "Extra rows"]
  expect lines[18] == [
    "Bois Joli",
    "yes",
    "3",
    "right",
    "7, 8, 9, 10, 11, 22, 23, 24, 25, 26",
    "",
    "A, B",
    "7, 26",
  ]
}

test "every farm's circuits close in the CSV as they do when its field is driven" (
  drawn: DrawnPlan,
  circuits: CircuitCount,
) {
  plan = Plan { ..drawn.plan(), circuits }
  wires = wires_of(plan)
  unwired = csv.rows(patterns_csv(drawn.plan()), ';')[1..]
  var expected = List<List<Text>>()
  for i, trip in plan.farms.flat_map(farm => model.drive_a_repeat(farm, plan.drill())) {
    closing = trip.closing(wires)
    var line = copy unwired[i]
    line[4] = as_cell(trip.idle + closing.closed)
    line.push(closing.circuits.map(circuit => circuit.letter).join(", "))
    line.push(as_cell(closing.extra))
    expected.push(line)
  }

  expect csv.rows(patterns_csv(plan), ';')[1..] == expected
}

test "a latch in use adds a last column to the CSV, and changes only its own farm's lines" {
  plan = latching(wired_example(2), 1, [7])
  (lines, before) =
    (csv.rows(patterns_csv(plan), ';'), csv.rows(patterns_csv(wired_example(2)), ';'))
  expect lines[0][6..] == ["Circuits", "Extra rows", "Latched open"] and lines.size == before.size
  expect lines[18]
    == ["Bois Joli", "yes", "3", "right", "8, 9, 10, 11, 22, 23, 24, 25, 26", "", "A, B", "26", "7"]
  for i in 1..lines.size {
    expect lines[i][8] == if lines[i][0] == "Bois Joli" { "7" } else { "" }
    expect i == 18 or lines[i][..8] == before[i]
  }

  expect lines.any(line => line[0] == "Grand Champ" and line[4].starts_with("7, "))
  expect patterns_csv(latching(plan, 1, [7])) == patterns_csv(wired_example(2))
}

// Row 1 has no shut-off, and Bois Joli's wheels need row 8.
test "latches that wait leave the CSV as it was" {
  expect patterns_csv(latching(example_plan(), 1, [7])) == patterns_csv(example_plan())
  expect patterns_csv(latching(wired_example(2), 1, [1, 8])) == patterns_csv(wired_example(2))
}

test "each farm's CSV lines go by its own latches, as they do when its field is driven" (
  drawn: DrawnPlan,
  bits: [u16; 6],
  circuits: CircuitCount,
) {
  plain = Plan { ..drawn.plan(), circuits }
  (plan, drill) = (with_all_latches(plain, bits), plain.drill())
  wires = wires_of(plain)
  has_latches = plan.farms.any(farm => not model.latched(farm, drill, wires).is_empty())
  var expected = csv.rows(patterns_csv(plain), ';'), at = 1
  if has_latches { expected[0].push("Latched open") }
  for farm in plan.farms {
    (latched, left) = (model.latched(farm, drill, wires), model.wires_at(farm, drill, wires))
    for trip in model.drive_a_repeat(farm, drill) {
      closing = trip.closing(left)
      expected[at][4] = as_cell(trip.idle + closing.closed)
      expected[at][7] = as_cell(closing.extra)
      if has_latches { expected[at].push(as_cell(latched)) }
      at += 1
    }
  }

  expect csv.rows(patterns_csv(plan), ';') == expected
}
