// Every farm's pattern as CSV, with a line for each pass.
import csv
import ./rules/coop { Coop, plan_for }
import ./rules/instructions { Instruction }
import ./words

const headings: List<Text> = [
  "Farm",
  "Compatible",
  "Pass",
  "Starting edge",
  "Rows to close",
  "Rows that lack a shut-off",
]

// It has semicolons and a byte-order mark, which is what a French Excel expects.
pub fn patterns_csv(choices: Coop) -> Text {
  var sheet = csv.Writer.for_people(';', [:words])
  sheet.write_row(headings)
  fitted = choices.fitted_rows()
  for index, farm in choices.farms {
    plan = plan_for(farm, choices.drill(), fitted)
    verdict = if plan.pattern.is_compatible() { "yes" } else { "no" }
    for pass in plan.pattern.passes {
      step = Instruction(plan.layout.sowing, pass)
      sheet.write_row([
        choices.name_of(index),
        verdict,
        words.pass_name(pass.number),
        step.edge.name,
        spelled_out(step.rows_off()),
        spelled_out(step.run_over),
      ])
    }
  }

  "\u{feff}{sheet.take_text()}"
}

// A spreadsheet would take a range such as 8-10 for a date.
fn spelled_out(rows: [Int]) -> Text { rows.map(row => "{row}").join(", ") }
