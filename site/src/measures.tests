import ./rules/machines { DrillWidth, Margin, RowSpacing, TireWidth, WheelSpacing, WorkingWidth }
import ./rules/plan { ShutOffCount }

test "a typed number reads with a decimal point or a comma" {
  expect Measure.drill_width.parse(each("4.5", "4,5", " 4,50 ")) == 4500
  expect Measure.row_spacing.parse("16,7") == 167
}

test "what's out of range, too fine or not a number doesn't read" {
  expect Measure.drill_width.parse(
    each("", "four", "1.9", "12.1", "4.55", "-4", "9000000000000000")
  ) is none
}

test "whatever number a field shows reads back the same" {
  for measure in Measure.all {
    for steps in 0..=(measure.high - measure.low) / measure.step {
      amount = measure.low + steps * measure.step
      expect measure.parse(measure.show(amount)) == amount
    }
  }
}

fn the_rules_take(measure: Measure, amount: Int) -> Bool {
  match measure {
    :drill_width => DrillWidth.of(amount) is not none
    :row_spacing => RowSpacing.of(amount) is not none
    :shut_offs => ShutOffCount.of(amount) is not none
    :working_width => WorkingWidth.of(amount) is not none
    :wheel_spacing => WheelSpacing.of(amount) is not none
    :tire => TireWidth.of(amount) is not none
    :margin => Margin.of(amount) is not none
  }
}

test "each field's limits are those of the rules" {
  for measure in Measure.all {
    for steps in -1..=(measure.high - measure.low) / measure.step + 1 {
      amount = measure.low + steps * measure.step
      expect the_rules_take(measure, amount) == (measure.low <= amount <= measure.high)
    }
  }
}
