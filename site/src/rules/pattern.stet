// Which rows close on each pass, and whether that leaves every wheel an unsown lane.
//
// `switched` lists the rows that can close at this farm, which are those that have a shut-off and
// aren't latched open. A latch is only in use on a row that no wheel needs, so a row that's under a
// wheel is missing from the list only if it has no shut-off. Where there's no `wiring`, each row
// switches by itself.
import ./circuits { Circuit, Wiring, per_hectare }
import ./farm { Layout }
import ./machines { RowCount }
import ./repeat { Repeat, every_pass_is_a_copy, is_under_a_wheel, repeat_of, rows_clear_from }
import ./rows { is_rising, the_same_rows_make_the_same_list }
import ./sowing { is_idle }

// `extra` has those of the closed rows that no wheel would hit. `run_over` has the rows that ought
// to close too, but have no shut-off.
pub type Pass {
  pub readonly number: Int,
  pub readonly circuits: List<Circuit>,
  pub readonly closed: List<Int>,
  pub readonly extra: List<Int>,
  pub readonly run_over: List<Int>,
}
  claim is_rising(@closed) and is_rising(@extra) and is_rising(@run_over)

// `passes` has the half pass if there is one, and then one full repeat.
pub type Pattern { pub readonly repeat: Repeat, pub readonly passes: List<Pass> }
  claim @repeat.passes >= 2 and @repeat.passes % 2 == 0
  claim @repeat.passes <= @passes.size <= @repeat.passes + 1
  claim every i, pass in @passes { pass.number == @repeat.passes + 1 - @passes.size + i }

pub fn Pattern.first_pass(self) -> Int { @repeat.passes + 1 - @passes.size }

pub fn Pattern.pass(self, number: Int) -> read Pass {
  require @first_pass() <= number <= @repeat.passes
  claim result.number == number

  @passes[number - @first_pass()]
}

// Whether a wheel would hit one of a circuit's rows on this pass.
pub spec fn is_circuit_hit(
  layout: Layout,
  switched: [Int],
  wiring: Wiring?,
  pass: Int,
  circuit: Circuit,
) -> Bool {
  wiring is some(wired) and any row in switched {
    wired.circuit_of(row) == circuit and is_under_a_wheel(layout, pass, row)
  }
}

// Whether a row's shut-off is to stop it from sowing on this pass.
pub spec fn closes(layout: Layout, switched: [Int], wiring: Wiring?, pass: Int, row: Int) -> Bool {
  wired = wiring else return switched.has(row) and is_under_a_wheel(layout, pass, row)
  switched.has(row)
    and 1 <= row <= layout.sowing.drill.rows
    and not is_idle(layout.sowing, pass, row)
    and is_circuit_hit(layout, switched, wiring, pass, wired.circuit_of(row))
}

pub spec fn is_exact(pass: Pass, layout: Layout, switched: [Int], wiring: Wiring?) -> Bool {
  are_circuits_right = every circuit: Circuit {
    pass.circuits.has(circuit) == is_circuit_hit(layout, switched, wiring, pass.number, circuit)
  }

  are_circuits_right and every row: Int {
    is_hit = is_under_a_wheel(layout, pass.number, row)
    pass.closed.has(row) == closes(layout, switched, wiring, pass.number, row)
      and pass.extra.has(row) == (pass.closed.has(row) and not is_hit)
      and pass.run_over.has(row) == (is_hit and not switched.has(row))
  }
}

pub fn pass_of(layout: Layout, switched: [Int], wiring: Wiring?, number: Int) -> Pass {
  require number >= layout.sowing.first_pass()
  claim result.number == number and is_exact(result, layout, switched, wiring)

  hit = rows_to_close(layout, number)
  needed = hit.filter(row => switched.has(row))
  run_over = hit.filter(row => not switched.has(row))
  if wiring is some(wired) and not needed.is_empty() {
    circuits = wired.circuits_of(needed)
    closed = layout.sowing.drill.row_numbers().filter(row => {
      circuits.has(wired.circuit_of(row))
        and switched.has(row)
        and layout.sowing.line_of(number, row) is not none
    })

    return Pass {
      number,
      circuits,
      extra: closed.filter(row => not hit.has(row)),
      closed,
      run_over,
    }
  }

  Pass { number, circuits: [], closed: needed, extra: [], run_over }
}

pub fn rows_to_close(layout: Layout, pass: Int) -> List<Int> {
  require pass >= layout.sowing.first_pass()
  claim is_rising(result)
  claim every row: Int { result.has(row) == is_under_a_wheel(layout, pass, row) }

  // Most rows are far from any wheel, so those are skipped many at a time.
  var rows = List<Int>(), row = 1
  while row <= layout.sowing.drill.rows {
    invariant every seen: Int {
      rows.has(seen) == (seen < row and is_under_a_wheel(layout, pass, seen))
    }

    clear = rows_clear_from(layout, pass, row)
    if clear == 0 { rows.push(row) }
    row += max(clear, 1)
  }

  rows
}

pub fn pattern_of(layout: Layout, switched: [Int], wiring: Wiring? = none) -> Pattern {
  spec first = layout.sowing.first_pass()
  claim result.repeat == repeat_of(layout)
  claim result.passes.size == result.repeat.passes + 1 - first
  claim every i, pass in result.passes { pass.number == first + i }
  claim every pass in result.passes { is_exact(pass, layout, switched, wiring) }

  repeat = repeat_of(layout)
  var passes = List<Pass>()
  for number in layout.sowing.first_pass()..=repeat.passes {
    passes.push(pass_of(layout, switched, wiring, number))
  }

  Pattern { repeat, passes }
}

pub fn Pattern.is_compatible(self) -> Bool { @passes.all(pass => pass.run_over.is_empty()) }

pub spec fn is_extra(
  layout: Layout,
  switched: [Int],
  wiring: Wiring?,
  pass: u32,
  row: Int,
) -> Bool {
  opaque
  closes(layout, switched, wiring, pass, row) and not is_under_a_wheel(layout, pass, row)
}

pub spec fn extra_rows(layout: Layout, switched: [Int], wiring: Wiring?, pass: u32) -> [Int] {
  claim is_rising(result) and every row in result { 1 <= row <= layout.sowing.drill.rows }
  claim every row: Int {
    result.has(row)
      == (1 <= row <= layout.sowing.drill.rows and is_extra(layout, switched, wiring, pass, row))
  }

  rows = range_list(1, layout.sowing.drill.rows + 1)
  prove every row in 1..=layout.sowing.drill.rows { rows[row - 1] == row and rows.has(row) }
  rows.filter(row => is_extra(layout, switched, wiring, pass, row))
}

pub spec fn extra_up_to(layout: Layout, switched: [Int], wiring: Wiring?, last: Int) -> Int {
  require last <= u32.max_value()

  if last < 1 { return 0 }
  extra_up_to(layout, switched, wiring, last - 1)
    + extra_rows(layout, switched, wiring, u32(last)).size
}

// What a loss means, in square meters per hectare.
pub spec fn loss_at(layout: Layout, switched: [Int], wiring: Wiring?) -> Int {
  passes = repeat_of(layout).passes
  (10_000 * extra_up_to(layout, switched, wiring, passes)).ceil_div(
    passes * layout.sowing.drill.rows
  )
}

pub proof fn counting_extra(layout: Layout, switched: [Int], wiring: Wiring?, passes: [Pass]) {
  require passes.size <= u32.max_value()
  require every i, pass in passes {
    pass.number == i + 1 and is_exact(pass, layout, switched, wiring)
  }

  claim passes.sum(pass => pass.extra.size) == extra_up_to(layout, switched, wiring, passes.size)

  last = passes.last() else return
  counting_extra(layout, switched, wiring, passes[..passes.size - 1])
  prove is_exact(last, layout, switched, wiring) and last.number == passes.size
  the_same_rows_make_the_same_list(
    last.extra,
    extra_rows(layout, switched, wiring, u32(passes.size)),
  )
}

// The share of the repeat's rows that are extra. The half pass isn't part of the repeat.
pub fn Pattern.loss(self, rows: RowCount) -> Int {
  extra = @passes[1 - @first_pass()..].sum(pass => pass.extra.size)
  per_hectare(extra, @repeat.passes * rows)
}

// The harm that must never happen: a farmer is told "compatible", follows the pattern over and
// over across a field of any width, and then drives on the crop.
pub proof fn compatible_spares_the_crop(
  layout: Layout,
  switched: [Int],
  wiring: Wiring?,
  pass: Int,
  row: Int,
) {
  require pattern_of(layout, switched, wiring: wiring).is_compatible()
  require is_under_a_wheel(layout, pass, row)

  spec pattern = pattern_of(layout, switched, wiring: wiring)
  claim any listed in pattern.passes {
    listed.number == pattern.repeat.place_of(pass) and listed.closed.has(row)
  }

  every_pass_is_a_copy(layout, pass, row)
  listed = pattern.passes[pattern.repeat.place_of(pass) - layout.sowing.first_pass()]
  prove is_under_a_wheel(layout, listed.number, row) and listed.run_over.is_empty()
  prove listed.closed.has(row)
}

// Nor is a farm ever turned away unless a wheel really would hit a row that can't be closed.
pub proof fn incompatible_has_a_cause(layout: Layout, switched: [Int], wiring: Wiring?) {
  require not pattern_of(layout, switched, wiring: wiring).is_compatible()
  claim any pass in pattern_of(layout, switched, wiring: wiring).passes {
    pass.run_over.first() is some(row)
      and is_under_a_wheel(layout, pass.number, row)
      and not switched.has(row)
  }
}

// Nor does a pattern ever ask for what the kit can't do, which is to close part of a circuit, or
// leave crop unsown on a circuit that no wheel needs.
pub proof fn circuits_close_whole_and_only_for_a_wheel(
  layout: Layout,
  switched: [Int],
  wiring: Wiring,
  pass: Pass,
  row: Int,
) {
  require pattern_of(layout, switched, wiring: wiring).passes.has(pass) and pass.closed.has(row)
  claim every other in switched {
    if 1 <= other <= layout.sowing.drill.rows
        and wiring.circuit_of(other) == wiring.circuit_of(row) {
      pass.closed.has(other) != is_idle(layout.sowing, pass.number, other)
    }
  }

  claim any other in pass.closed {
    wiring.circuit_of(other) == wiring.circuit_of(row)
      and is_under_a_wheel(layout, pass.number, other)
  }

  prove is_exact(pass, layout, switched, wiring)
}

// A circuit depends on a pass's other rows, whose lines' numbers would overflow far enough out.
pub spec fn is_in_range(wiring: Wiring?, pass: Int) -> Bool {
  wiring is none or pass <= u32.max_value()
}

// What closes on a later pass is what closes on its counterpart in the first repeat.
pub proof fn closing_repeats(
  layout: Layout,
  switched: [Int],
  wiring: Wiring?,
  pass: Int,
  row: Int,
) {
  require pass >= layout.sowing.first_pass() and 1 <= row <= layout.sowing.drill.rows
  require is_in_range(wiring, pass)

  spec place = repeat_of(layout).place_of(pass)
  claim is_under_a_wheel(layout, pass, row) == is_under_a_wheel(layout, place, row)
  claim is_idle(layout.sowing, pass, row) == is_idle(layout.sowing, place, row)
  claim every circuit: Circuit {
    is_circuit_hit(layout, switched, wiring, pass, circuit)
      == is_circuit_hit(layout, switched, wiring, place, circuit)
  }

  claim closes(layout, switched, wiring, pass, row) == closes(layout, switched, wiring, place, row)

  every_pass_is_a_copy(layout, pass, row)
  if wiring is none { return }
  prove every other: Int {
    is_under_a_wheel(layout, pass, other) == is_under_a_wheel(layout, place, other)
  } by {
    // A circuit goes by the pass's other rows, and each of those repeats too.
    if 1 <= other <= layout.sowing.drill.rows { every_pass_is_a_copy(layout, pass, other) }
  }
}
