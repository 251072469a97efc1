// How lengths and rows are written for people.

// Writes `value / unit` to at most two decimals, without trailing zeros.
pub fn decimal(value: Int, unit: Int) -> Text {
  hundredths = (200 * value + unit) / (2 * unit)
  (whole, part) = (hundredths / 100, hundredths % 100)
  if part == 0 { return "{whole}" }
  if part % 10 == 0 { "{whole}.{part / 10}" } else { "{whole}.{part.zero_pad(2)}" }
}

pub fn meters(millimeters: Int) -> Text {
  if millimeters % 10 == 0 { return "{decimal(millimeters, 1000)} m" }
  "{millimeters / 1000}.{(millimeters % 1000).zero_pad(3)} m"
}

pub fn loss(per_hectare: Int) -> Text { "{per_hectare.with_commas()} m² per hectare" }

pub fn pass_name(pass: Int) -> Text {
  if pass == 0 { "½" } else { "{pass}" }
}

pub spec fn numbers_in(spans: [(Int, Int)]) -> [Int] {
  spans.flat_map(span => range_list(span.0, span.1 + 1))
}

// The numbers that a reader takes a text such as "1–3, 7" to mean.
pub spec fn as_read(text: [u8]) -> [Int] {
  text.text_parts(", ").flat_map(part => range_as_read(part))
}

pub spec fn range_as_read(text: [u8]) -> [Int] {
  ends = text.text_parts("–")
  first = parsed_int(ends[0]) else return []
  last = parsed_int(ends[ends.size - 1]) else return []
  range_list(first, last + 1)
}

// The first and last number of each unbroken run in a rising list.
pub fn runs(numbers: [Int]) -> List<(Int, Int)> {
  claim numbers_in(result) == numbers
  claim every run in result { run.0 <= run.1 }

  var found = List<(Int, Int)>()
  for number in numbers {
    invariant every run in found { run.0 <= run.1 }

    proof the_last_span_comes_last(found)
    if found.last() is some((_, last)) and last + 1 == number {
      found[found.size - 1].1 = number
    } else {
      found.push((number, number))
    }
  }

  found
}

proof fn the_last_span_comes_last(spans: [(Int, Int)]) {
  claim if spans.last() is some((first, last)) {
    numbers_in(spans) == numbers_in(spans[..spans.size - 1]) + range_list(first, last + 1)
  }
}

pub fn range(first: Int, last: Int) -> Text {
  claim range_as_read(result) == range_list(first, last + 1)
  claim not result.has(',') and not result.has(' ')

  prove "{first}".text_parts("–") == [signed_decimal(first)]
  prove "{last}".text_parts("–") == [signed_decimal(last)]
  if first == last { "{first}" } else { "{first}–{last}" }
}

pub fn ranges(numbers: [Int]) -> Text {
  claim as_read(result) == numbers

  joined(runs(numbers))
}

// The same without any range, since a spreadsheet would take one such as 8-10 for a date.
pub fn spelled_out(numbers: [Int]) -> Text {
  claim as_read(result) == numbers

  joined(numbers.map(number => (number, number)))
}

fn joined(spans: [(Int, Int)]) -> Text {
  claim as_read(result) == numbers_in(spans)

  var text = ""
  for at, span in spans {
    invariant as_read(text) == numbers_in(spans[..at])
    invariant if at == 0 {
      text == ""
    } else {
      text.size > 0 and text[text.size - 1] != ',' and text[text.size - 1] != ' '
    }

    next = range(span.0, span.1)
    prove next.text_parts(", ") == [next.bytes]
    if at > 0 { text.add(", ") }
    text.add(next)
  }

  text
}

pub fn rows(numbers: [Int]) -> Text {
  claim result.cut(' ').1 is some(after_noun) and as_read(after_noun) == numbers

  if numbers.size == 1 { "row {ranges(numbers)}" } else { "rows {ranges(numbers)}" }
}

expect [meters(24_000), meters(4500), meters(1050), meters(0)] == ["24 m", "4.5 m", "1.05 m", "0 m"]
expect [meters(11_939), meters(61), meters(6005)] == ["11.939 m", "0.061 m", "6.005 m"]
expect decimal(3000, 180) == "16.67"
expect rows([1, 2, 3, 7, 9, 10]) == "rows 1–3, 7, 9–10" and rows([4]) == "row 4"
expect spelled_out([8, 9, 10]) == "8, 9, 10" and spelled_out([]) == ""
