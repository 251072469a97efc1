// Lists of the drill's rows, which are kept in order and without repeats.

pub spec fn is_rising(rows: [Int]) -> Bool {
  every later in 0..rows.size {
    every earlier in 0..later { rows[earlier] < rows[later] }
  }
}

pub spec fn has_all(rows: [Int], wanted: [Int]) -> Bool {
  every row in wanted { rows.has(row) }
}

// The rows that are in either list, in order.
pub fn union(rows: [Int], more: [Int]) -> List<Int> {
  claim every row: Int { result.has(row) == (rows.has(row) or more.has(row)) }
  claim if is_rising(rows) and is_rising(more) { is_rising(result) }
  claim (result.size == rows.size) == has_all(rows, more)

  (rows + more.filter(row => not rows.has(row))).sorted()
}

pub proof fn a_part_is_no_larger(part: [Int], whole: [Int]) {
  require is_rising(part) and has_all(whole, part)
  claim part.size <= whole.size

  pigeonhole(part, row => row, whole)
}

pub proof fn the_same_rows_make_the_same_list(rows: [Int], other: [Int]) {
  require is_rising(rows) and is_rising(other)
  require has_all(rows, other) and has_all(other, rows)
  claim rows == other
}

pub proof fn filtering_keeps_the_order(rows: [Int], is_kept: fn(Int) -> Bool) {
  require is_rising(rows)
  claim is_rising(rows.filter(is_kept))
}
