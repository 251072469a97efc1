// The numbers that members enter: their units, their limits, and how typed text is read.
import ./words

// `per_unit` is how many of the rules' units make one of the units that's shown.
pub table Measure | unit: Str | per_unit: Int | low: Int | high: Int | step: Int
    | slider_step: Int {
  drill_width   | "m"    | 1000 | 2000 | 12_000 | 100 | 500
  row_spacing   | "cm"   | 10   | 100  | 500    | 1   | 5
  shut_offs     | "rows" | 1    | 0    | 120    | 1   | 1
  working_width | "m"    | 1000 | 9000 | 54_000 | 100 | 1000
  wheel_spacing | "m"    | 1000 | 1200 | 3200   | 10  | 50
  tire          | "mm"   | 1    | 180  | 1050   | 1   | 10
  margin        | "cm"   | 10   | 0    | 100    | 1   | 5
}

type Typed = Decimal(3)

pub fn Measure.show(self, amount: Int) -> Text { words.decimal(amount, @per_unit) }

// A decimal comma is as good as a point.
pub fn Measure.parse(self, text: Str) -> Int? {
  typed = try Typed.read(text.trim().replace(",", "."))
  thousandths = try typed.units.checked_mul(@per_unit)
  amount = thousandths / 1000
  if thousandths % (1000 * @step) == 0 and @low <= amount <= @high { amount } else { none }
}

pub fn Measure.advice(self) -> Text {
  "Enter {@show(@low)} to {@show(@high)} {@unit}, in steps of {@show(@step)}."
}
