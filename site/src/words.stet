// How lengths and rows are written for people.

// Writes `value / unit` to at most two decimals, without trailing zeros.
pub fn decimal(value: Int, unit: Int) -> Text {
  hundredths = (200 * value + unit) / (2 * unit)
  (whole, part) = (hundredths / 100, hundredths % 100)
  if part == 0 { return "{whole}" }
  if part % 10 == 0 { "{whole}.{part / 10}" } else { "{whole}.{part.zero_pad(2)}" }
}

pub fn meters(millimeters: Int) -> Text { "{decimal(millimeters, 1000)} m" }

pub fn pass_name(pass: Int) -> Text {
  if pass == 0 { "½" } else { "{pass}" }
}

// The first and last number of each unbroken run in a rising list.
pub fn runs(numbers: [Int]) -> List<(Int, Int)> {
  var found = List<(Int, Int)>()
  for number in numbers {
    if found.last() is some((_, last)) and last + 1 == number {
      found[found.size - 1].1 = number
    } else {
      found.push((number, number))
    }
  }

  found
}

pub fn range(first: Int, last: Int) -> Text {
  if first == last { "{first}" } else { "{first}–{last}" }
}

pub fn ranges(numbers: [Int]) -> Text {
  runs(numbers).map(((first, last)) => range(first, last)).join(", ")
}

pub fn rows(numbers: [Int]) -> Text {
  if numbers.size == 1 { "row {ranges(numbers)}" } else { "rows {ranges(numbers)}" }
}

expect [meters(24_000), meters(4500), meters(1050), meters(0)] == ["24 m", "4.5 m", "1.05 m", "0 m"]
expect decimal(3000, 180) == "16.67"
expect rows([1, 2, 3, 7, 9, 10]) == "rows 1–3, 7, 9–10" and rows([4]) == "row 4"
