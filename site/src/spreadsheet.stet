// Every farm's pattern as CSV, with a line for each pass.
import csv
import ./rules/circuits { letters }
import ./rules/plan { Plan }
import ./rules/instructions { Instruction }
import ./rules/latches { is_latched }
import ./rules/pairing { Pairing, pairing_for }
import ./rules/pattern { Pass }
import ./rules/sowing { Sowing, is_idle }
import ./words

const headings: List<Text> = [
  "Farm",
  "Compatible",
  "Pass",
  "Starting edge",
  "Rows to close",
  "Rows that lack a shut-off",
]

const circuit_headings: List<Text> = ["Circuits", "Extra rows"]

spec fn column_count(plan: Plan) -> Int {
  if plan.circuits is none { return headings.size }
  has_latches = any farm in plan.farms {
    any row in plan.fitted_rows() { is_latched(farm, plan.drill(), plan.fitted_rows(), row) }
  }

  headings.size + circuit_headings.size + Int(has_latches)
}

// It has semicolons and a byte-order mark, which is what a French Excel expects.
pub fn patterns_csv(plan: Plan) -> Text {
  claim result.strip_prefix("\u{feff}") is some(text)
    and csv.is_written_table(text, all_lines(plan), ';', true)

  "\u{feff}{written(all_lines(plan))}"
}

fn written(lines: [List<Text>]) -> Text {
  proved require every line in lines { line.size == lines[0].size >= headings.size }
  claim csv.is_written_table(result, lines, ';', true)

  // A farm's name can come from anyone's link.
  claim csv.is_formula_free(result)

  var sheet = csv.Writer.for_people(';', [:words])
  for at, line in lines {
    spec before = sheet.pending_text()
    sheet.write_row(line)
    proof csv.written_table_grows(sheet.pending_text(), before, lines, at, sheet)
  }

  sheet.take_text()
}

pub fn all_lines(plan: Plan) -> List<List<Text>> {
  claim every line in result { line.size == column_count(plan) }

  (fitted, wiring, has_circuits) = (plan.fitted_rows(), plan.wiring(), plan.circuits is not none)
  var pairings = List<Pairing>()
  for at, farm in plan.farms {
    invariant pairings.size == at and every i, pairing in pairings {
      every row: Int {
        pairing.latched.has(row)
          == (has_circuits and is_latched(plan.farms[i], plan.drill(), fitted, row))
      }
    }

    pairings.push(pairing_for(farm, plan.drill(), fitted, wiring: wiring))
  }

  has_latches = pairings.any(pairing => not pairing.latched.is_empty())
  var lines: List<List<Text>> = [if has_circuits { headings + circuit_headings } else { headings }]
  if has_latches { lines[0].push("Latched open") }
  prove every i, farm in plan.farms {
    pairings[i].latched.is_empty()
      == (not has_circuits
        or every row in fitted { not is_latched(farm, plan.drill(), fitted, row) })
  } by {
    if pairings[i].latched.first() is some(row) {
      prove pairings[i].latched.has(row) and fitted.has(row)
    }
  }

  prove lines[0].size == column_count(plan)
  for index, pairing in pairings {
    is_compatible = pairing.pattern.is_compatible()
    for pass in pairing.pattern.passes {
      var line = line_for(plan.name_of(index), is_compatible, pairing.layout.sowing, pass)
      if has_circuits { line += circuit_cells(pass) }
      if has_latches { line.push(words.spelled_out(pairing.latched)) }
      lines.push(line)
    }
  }

  lines
}

fn line_for(name: Str, is_compatible: Bool, sowing: Sowing, pass: Pass) -> List<Text> {
  require pass.number >= sowing.first_pass()
  claim result.size == headings.size and result[0] == name and (result[1] == "yes") == is_compatible
  claim if pass.number == 0 { result[2] == "½" } else { result[2].to_int() == pass.number }
  claim result[3] == sowing.edge_on(pass.number).name
  claim every row: Int {
    words.as_read(result[4]).has(row) == (pass.closed.has(row) or is_idle(sowing, pass.number, row))
  }

  claim words.as_read(result[5]) == pass.run_over

  step = Instruction(sowing, pass)
  [
    name,
    if is_compatible { "yes" } else { "no" },
    words.pass_name(pass.number),
    step.edge.name,
    words.spelled_out(step.rows_off()),
    words.spelled_out(step.run_over),
  ]
}

fn circuit_cells(pass: Pass) -> List<Text> {
  claim result.size == circuit_headings.size and words.as_read(result[1]) == pass.extra

  [letters(pass.circuits), words.spelled_out(pass.extra)]
}
