// Every farm's pattern as CSV, with a line for each pass.
import csv
import ./rules/circuits { letters }
import ./rules/instructions { Instruction }
import ./rules/latches { has_a_latch_in_use }
import ./rules/pairing { any_latched, pairings_for }
import ./rules/pattern { Pass }
import ./rules/plan { Plan }
import ./rules/sowing { Sowing, is_idle }
import ./words

// They're in the file's order. `is_in_file` says which of them a file has.
table Column    | heading: Str {
  farm          | "Farm"
  compatible    | "Compatible"
  pass          | "Pass"
  edge          | "Starting edge"
  rows_to_close | "Rows to close"
  lacking       | "Rows that lack a shut-off"
  circuits      | "Circuits"
  extra_rows    | "Extra rows"
  latched       | "Latched open"
}

fn Column.is_in_file(self, has_circuits: Bool, has_latches: Bool) -> Bool {
  match self {
    :farm | :compatible | :pass | :edge | :rows_to_close | :lacking => true
    :circuits | :extra_rows => has_circuits
    :latched => has_latches
  }
}

// Circuits add two columns to the first six, and a latch in use adds one more.
spec fn column_count(plan: Plan) -> Int {
  if plan.circuits is none { return 6 }
  if has_a_latch_in_use(plan.farms, plan.drill(), plan.fitted_rows()) { 9 } else { 8 }
}

// It has semicolons and a byte-order mark, which is what a French Excel expects.
pub fn patterns_csv(plan: Plan) -> Text {
  claim result.strip_prefix("\u{feff}") is some(text)
    and csv.is_written_table(text, all_lines(plan), ';', true)

  "\u{feff}{written(all_lines(plan))}"
}

fn written(lines: [List<Text>]) -> Text {
  proved require every line in lines { line.size == lines[0].size >= 2 }
  claim csv.is_written_table(result, lines, ';', true)

  // A farm's name can come from anyone's link.
  claim csv.is_formula_free(result)

  var sheet = csv.Writer.for_people(';', [:words])
  for at, line in lines {
    spec before = sheet.pending_text()
    sheet.write_row(line)
    proof csv.written_table_grows(sheet.pending_text(), before, lines, at, sheet)
  }

  sheet.take_text()
}

pub fn all_lines(plan: Plan) -> List<List<Text>> {
  claim every line in result { line.size == column_count(plan) }

  pairings = pairings_for(plan.farms, plan.drill(), plan.fitted_rows(), plan.wiring())
  (has_circuits, has_latches) = (plan.circuits is not none, any_latched(pairings))
  columns = Column.all.filter(column => column.is_in_file(has_circuits, has_latches))
  var lines: List<List<Text>> = [columns.map(column => "{column.heading}")]
  prove columns.size == column_count(plan)
  for index, pairing in pairings {
    farm = FarmFacts {
      name: plan.name_of(index),
      is_compatible: pairing.pattern.is_compatible(),
      latched: pairing.latched,
    }

    for pass in pairing.pattern.passes {
      lines.push(line_for(columns, farm, pairing.layout.sowing, pass))
    }
  }

  lines
}

// What's the same on all of a farm's lines.
data FarmFacts { name: Text, is_compatible: Bool, latched: [Int] }

fn line_for(columns: [Column], farm: FarmFacts, sowing: Sowing, pass: Pass) -> List<Text> {
  require pass.number >= sowing.first_pass()
  claim result.size == columns.size
  claim every i, column in columns { column.reads_back(result[i], farm, sowing, pass) }

  step = Instruction(sowing, pass)
  columns.map(column => column.cell(farm, step))
}

fn Column.cell(self, farm: FarmFacts, step: Instruction) -> Text {
  match self {
    :farm => farm.name
    :compatible => if farm.is_compatible { "yes" } else { "no" }
    :pass => words.pass_name(step.first)
    :edge => step.edge.name
    :rows_to_close => words.spelled_out(step.rows_off())
    :lacking => words.spelled_out(step.run_over)
    :circuits => letters(step.circuits)
    :extra_rows => words.spelled_out(step.extra)
    :latched => words.spelled_out(farm.latched)
  }
}

// Whether a reader of this cell learns what's true of the farm and the pass.
spec fn Column.reads_back(self, cell: Text, farm: FarmFacts, sowing: Sowing, pass: Pass) -> Bool {
  match self {
    :farm => cell == farm.name
    :compatible => (cell == "yes") == farm.is_compatible
    :pass => if pass.number == 0 { cell == "½" } else { cell.to_int() == pass.number }
    :edge => cell == sowing.edge_on(pass.number).name
    :rows_to_close => every row: Int {
      words.as_read(cell).has(row) == (pass.closed.has(row) or is_idle(sowing, pass.number, row))
    }
    :lacking => words.as_read(cell) == pass.run_over
    :circuits => true  // The letters are only tested.
    :extra_rows => words.as_read(cell) == pass.extra
    :latched => words.as_read(cell) == farm.latched
  }
}
