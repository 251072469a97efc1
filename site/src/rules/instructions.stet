// A pattern as the driver reads it.
import fields
import ./circuits { Circuit, Wiring }
import ./farm { Layout }
import ./pattern { Pass, Pattern, closes, closing_repeats, is_circuit_hit, is_in_range, pattern_of }
import ./repeat { is_under_a_wheel }
import ./rows { is_rising, union }
import ./sowing { Side, Sowing, is_idle }

// One pass that has something to say, or a run of passes on which every row sows. `idle` has the
// rows that are off for the half pass, and `edge` is for the first pass of the run.
pub data Instruction {
  first: Int,
  last: Int,
  edge: Side,
  circuits: List<Circuit>,
  closed: List<Int>,
  extra: List<Int>,
  idle: List<Int>,
  run_over: List<Int>,
}

pub Instruction is fields.Fields

pub spec fn Instruction.is_true_of(self, sowing: Sowing, pass: Pass) -> Bool {
  @circuits == pass.circuits
    and @closed == pass.closed
    and @extra == pass.extra
    and @run_over == pass.run_over
    and is_rising(@idle)
    and every row: Int { @idle.has(row) == is_idle(sowing, pass.number, row) }
}

pub fn Instruction.new(sowing: Sowing, pass: Pass) -> Instruction {
  require pass.number >= sowing.first_pass()
  claim result.first == pass.number and result.last == pass.number
  claim result.edge == sowing.edge_on(pass.number) and result.is_true_of(sowing, pass)

  Instruction {
    first: pass.number,
    last: pass.number,
    edge: sowing.edge_on(pass.number),
    circuits: pass.circuits,
    closed: pass.closed,
    extra: pass.extra,
    idle: sowing.drill.row_numbers().filter(row => sowing.line_of(pass.number, row) is none),
    run_over: pass.run_over,
  }
}

pub fn Instruction.is_plain(self) -> Bool {
  @circuits.is_empty()
    and @closed.is_empty()
    and @extra.is_empty()
    and @idle.is_empty()
    and @run_over.is_empty()
}

// Every row that doesn't sow, for whichever reason.
pub fn Instruction.rows_off(self) -> List<Int> {
  claim if is_rising(@closed) and is_rising(@idle) { is_rising(result) }
  claim every row: Int { result.has(row) == (@closed.has(row) or @idle.has(row)) }

  union(@closed, @idle)
}

pub fn instructions_for(sowing: Sowing, pattern: Pattern) -> List<Instruction> {
  require pattern.first_pass() == sowing.first_pass()

  // Each pass is on just one line, in order.
  claim result.first()?.first == sowing.first_pass()
    and result.last()?.last == pattern.repeat.passes
  claim every i in 1..result.size { result[i].first == result[i - 1].last + 1 }
  claim every step in result {
    step.first == step.last or (step.first < step.last and step.is_plain())
  }

  // A line is true of every pass that it stands for.
  claim every step in result { step.edge == sowing.edge_on(step.first) }
  claim every step in result {
    every pass in pattern.passes {
      if step.first <= pass.number <= step.last { step.is_true_of(sowing, pass) }
    }
  }

  var found = List<Instruction>()
  for at, pass in pattern.passes {
    invariant found.is_empty() == (at == 0)
    invariant if at > 0 {
      found[0].first == sowing.first_pass()
        and found[found.size - 1].last == sowing.first_pass() + at - 1
    }

    next = Instruction(sowing, pass)
    if next.is_plain() and found.last() is some(previous) and previous.is_plain() {
      found[found.size - 1].last = pass.number
    } else {
      found.push(next)
    }
  }

  found
}

// If the two halves of the repeat close the same rows, a control box only has to count to half.
pub fn short_count(pattern: Pattern) -> Int? {
  spec count = pattern.repeat.passes / 2
  spec are_alike = every number in 1..=count {
    pattern.pass(number).closed == pattern.pass(number + count).closed
  }

  claim if are_alike { result == count } else { result is none }

  half = pattern.repeat.passes / 2
  for number in 1..=half {
    if pattern.pass(number).closed != pattern.pass(number + half).closed { return none }
  }

  half
}

// The harm that must never happen: a driver goes round the sheet again and again, and leaves a row
// bare on a circuit that no wheel needs, or sows one in a wheel's way without a warning.
pub proof fn the_sheet_is_right_on_every_pass(
  layout: Layout,
  switched: [Int],
  wiring: Wiring?,
  step: Instruction,
  pass: Int,
  row: Int,
) {
  spec pattern = pattern_of(layout, switched, wiring: wiring)

  require pass >= layout.sowing.first_pass()
    and 1 <= row <= layout.sowing.drill.rows
    and is_in_range(wiring, pass)
  require instructions_for(layout.sowing, pattern).has(step)
  require step.first <= pattern.repeat.place_of(pass) <= step.last

  spec is_hit = is_under_a_wheel(layout, pass, row)
  spec is_closed = closes(layout, switched, wiring, pass, row)
  claim step.rows_off().has(row) == (is_idle(layout.sowing, pass, row) or is_closed)
  claim step.extra.has(row) == (is_closed and not is_hit)
  claim every circuit: Circuit {
    step.circuits.has(circuit) == is_circuit_hit(layout, switched, wiring, pass, circuit)
  }

  claim step.run_over.has(row) == (is_hit and not switched.has(row))
  claim if step.first == step.last { step.edge == layout.sowing.edge_on(pass) }

  closing_repeats(layout, switched, wiring, pass, row)
  prove step.is_true_of(layout.sowing, pattern.pass(pattern.repeat.place_of(pass)))
}

// Nor does a control box go wrong by starting again at the short count.
pub proof fn the_short_count_is_right_on_every_pass(
  layout: Layout,
  switched: [Int],
  wiring: Wiring?,
  pass: Int,
  row: Int,
) {
  require pass >= 1 and 1 <= row <= layout.sowing.drill.rows and is_in_range(wiring, pass)

  spec pattern = pattern_of(layout, switched, wiring: wiring)
  claim if short_count(pattern) is some(count) {
    pattern.pass((pass - 1) % count + 1).closed.has(row)
      == closes(layout, switched, wiring, pass, row)
  }

  count = short_count(pattern) else return
  counting_to_half(pass - 1, count)
  closing_repeats(layout, switched, wiring, pass, row)
}

proof fn counting_to_half(number: Int, half: Int) {
  require number >= 0 and half > 0
  claim number % (2 * half) == number % half or number % (2 * half) == number % half + half
}
