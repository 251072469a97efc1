// Which rows close on each pass, and whether that leaves every wheel an unsown lane.
//
// A row can only be closed if it has a shut-off, so `shut_offs` lists the rows that do.
import ./farm { Layout }
import ./repeat { Repeat, every_pass_is_a_copy, is_under_a_wheel, must_close, repeat_of }
import ./rows { is_rising }

// `run_over` has the rows that ought to close too, but have no shut-off.
pub type Pass {
  pub readonly number: Int,
  pub readonly closed: List<Int>,
  pub readonly run_over: List<Int>,
}
  claim is_rising(@closed) and is_rising(@run_over)

// `passes` has the half pass if there is one, and then one full repeat.
pub type Pattern { pub readonly repeat: Repeat, pub readonly passes: List<Pass> }
  claim @repeat.passes >= 2 and @repeat.passes % 2 == 0
  claim @repeat.passes <= @passes.size <= @repeat.passes + 1
  claim every i, pass in @passes { pass.number == @repeat.passes + 1 - @passes.size + i }

pub fn Pattern.first_pass(self) -> Int { @repeat.passes + 1 - @passes.size }

pub fn Pattern.pass(self, number: Int) -> read Pass {
  require @first_pass() <= number <= @repeat.passes
  claim result.number == number

  @passes[number - @first_pass()]
}

pub spec fn is_exact(pass: Pass, layout: Layout, shut_offs: [Int]) -> Bool {
  every row: Int {
    is_hit = is_under_a_wheel(layout, pass.number, row)
    pass.closed.has(row) == (is_hit and shut_offs.has(row))
      and pass.run_over.has(row) == (is_hit and not shut_offs.has(row))
  }
}

pub fn pass_of(layout: Layout, shut_offs: [Int], number: Int) -> Pass {
  require number >= layout.sowing.first_pass()
  claim result.number == number and is_exact(result, layout, shut_offs)

  rows = rows_to_close(layout, number)
  closed = rows.filter(row => shut_offs.has(row))
  Pass { number, closed, run_over: rows.filter(row => not shut_offs.has(row)) }
}

pub fn rows_to_close(layout: Layout, pass: Int) -> List<Int> {
  require pass >= layout.sowing.first_pass()
  claim is_rising(result)
  claim every row: Int { result.has(row) == is_under_a_wheel(layout, pass, row) }

  var rows = List<Int>()
  for row in 1..=layout.sowing.drill.rows {
    invariant every seen: Int {
      rows.has(seen) == (seen < row and is_under_a_wheel(layout, pass, seen))
    }

    if must_close(layout, pass, row) { rows.push(row) }
  }

  rows
}

pub fn pattern_of(layout: Layout, shut_offs: [Int]) -> Pattern {
  spec first = layout.sowing.first_pass()
  claim result.repeat == repeat_of(layout)
  claim result.passes.size == result.repeat.passes + 1 - first
  claim every i, pass in result.passes { pass.number == first + i }
  claim every pass in result.passes { is_exact(pass, layout, shut_offs) }

  repeat = repeat_of(layout)
  var passes = List<Pass>()
  for number in layout.sowing.first_pass()..=repeat.passes {
    passes.push(pass_of(layout, shut_offs, number))
  }

  Pattern { repeat, passes }
}

pub fn Pattern.is_compatible(self) -> Bool { @passes.all(pass => pass.run_over.is_empty()) }

// The harm that must never happen: a farmer is told "compatible", follows the pattern over and
// over across a field of any width, and then drives on the crop.
pub proof fn compatible_spares_the_crop(layout: Layout, shut_offs: [Int], pass: Int, row: Int) {
  require pattern_of(layout, shut_offs).is_compatible()
  require is_under_a_wheel(layout, pass, row)

  spec pattern = pattern_of(layout, shut_offs)
  claim any listed in pattern.passes {
    listed.number == pattern.repeat.place_of(pass) and listed.closed.has(row)
  }

  every_pass_is_a_copy(layout, pass, row)
  listed = pattern.passes[pattern.repeat.place_of(pass) - layout.sowing.first_pass()]
  prove is_under_a_wheel(layout, listed.number, row) and listed.run_over.is_empty()
  prove listed.closed.has(row)
}

// Nor is a farm ever turned away unless a wheel really would hit a row that can't be closed.
pub proof fn incompatible_has_a_cause(layout: Layout, shut_offs: [Int]) {
  require not pattern_of(layout, shut_offs).is_compatible()
  claim any pass in pattern_of(layout, shut_offs).passes {
    pass.run_over.first() is some(row)
      and is_under_a_wheel(layout, pass.number, row)
      and not shut_offs.has(row)
  }
}
