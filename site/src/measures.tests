test "a point and a comma both read" {
  expect Measure.drill_width.parse(each("4.5", "4,5", " 4,50 ")) == 4500
  expect Measure.row_spacing.parse("16,7") == 167
}

test "what's out of range, too fine or not a number doesn't read" {
  expect Measure.drill_width.parse(
    each("", "four", "1.9", "12.1", "4.55", "-4", "9000000000000000")
  ) is none
}

test "whatever is shown reads back the same" {
  for measure in Measure.all {
    for steps in 0..=(measure.high - measure.low) / measure.step {
      amount = measure.low + steps * measure.step
      expect measure.parse(measure.show(amount)) == amount
    }
  }
}
