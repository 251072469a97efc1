// Lists of the drill's rows, which are kept in order and without repeats.

pub spec fn is_rising(rows: [Int]) -> Bool {
  every later in 0..rows.size {
    every earlier in 0..later { rows[earlier] < rows[later] }
  }
}

pub spec fn has_all(rows: [Int], wanted: [Int]) -> Bool {
  every row in wanted { rows.has(row) }
}
