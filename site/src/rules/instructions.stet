// A pattern as the driver reads it.
import fields
import ./pattern { Pass, Pattern }
import ./sowing { Side, Sowing }

// One pass that has something to say, or a run of passes on which every row sows. `idle` has the
// rows that are off for the half pass, and `edge` is for the first pass of the run.
pub data Instruction {
  first: Int,
  last: Int,
  edge: Side,
  closed: List<Int>,
  idle: List<Int>,
  run_over: List<Int>,
}

pub Instruction is fields.Fields

pub fn Instruction.new(sowing: Sowing, pass: Pass) -> Instruction {
  Instruction {
    first: pass.number,
    last: pass.number,
    edge: sowing.edge_on(pass.number),
    closed: pass.closed,
    idle: sowing.drill.row_numbers().filter(row => sowing.line_of(pass.number, row) is none),
    run_over: pass.run_over,
  }
}

pub fn Instruction.is_plain(self) -> Bool {
  @closed.is_empty() and @idle.is_empty() and @run_over.is_empty()
}

// Every row that doesn't sow, for whichever reason.
pub fn Instruction.rows_off(self) -> List<Int> { (@closed + @idle).sorted() }

pub fn instructions_for(sowing: Sowing, pattern: Pattern) -> List<Instruction> {
  var found = List<Instruction>()
  for pass in pattern.passes {
    next = Instruction(sowing, pass)
    if next.is_plain() and found.last() is some(previous) and previous.is_plain() {
      found[found.size - 1].last = pass.number
    } else {
      found.push(next)
    }
  }

  found
}

// If the two halves of the repeat close the same rows, a control box only has to count to half.
pub fn short_count(pattern: Pattern) -> Int? {
  half = pattern.repeat.passes / 2
  full = pattern.passes.filter(pass => pass.number > 0).map(pass => pass.closed)
  if full[..half] == full[half..] { half } else { none }
}
