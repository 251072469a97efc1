// Many kits don't switch each shut-off by itself. They have a few *circuits*, each of which closes
// all of its rows together.
import json { Json }

pub table Circuit | letter: Str {
  a               | "A"
  b               | "B"
  c               | "C"
  d               | "D"
}

pub const max_circuits = 4
pub type CircuitCount = Int where 1 <= it <= max_circuits

pub fn Circuit.is_within(self, count: CircuitCount) -> Bool { Int(self) < count }

pub fn allowed_circuits(count: CircuitCount) -> List<Circuit> {
  Circuit.all.filter(circuit => circuit.is_within(count))
}

pub fn letters(circuits: [Circuit]) -> Text { circuits.map(circuit => circuit.letter).join(", ") }

// The circuit that each row's shut-off is on. Any that isn't listed is on A.
pub data Wiring { circuits: Map<Int, Circuit> = Map() }
Wiring is Json

pub fn Wiring.circuit_of(self, row: Int) -> Circuit { @circuits.get(row) else :a }

pub fn Wiring.rows_on(self, circuit: Circuit, fitted: [Int]) -> List<Int> {
  fitted.filter(row => @circuit_of(row) == circuit)
}

pub fn Wiring.moving(take self, row: Int, circuit: Circuit) -> Wiring {
  @circuits[row] = circuit
  self
}

pub fn Wiring.without(take self, row: Int) -> Wiring {
  @circuits.retain((other, _) => other != row)
  self
}

// The shut-offs of the circuits that go join A.
pub fn Wiring.within(take self, count: CircuitCount) -> Wiring {
  @circuits.retain((_, circuit) => circuit.is_within(count))
  self
}

// The circuits that any of these rows is on, in order.
pub fn Wiring.circuits_of(self, rows: [Int]) -> List<Circuit> {
  claim every circuit: Circuit {
    result.has(circuit) == any row in rows { @circuit_of(row) == circuit }
  }

  claim result == Circuit.all.filter(circuit => result.has(circuit))

  used = rows.map(row => @circuit_of(row))
  Circuit.all.filter(circuit => used.has(circuit))
}

// A share of the ground in whole square meters per hectare, rounded up.
pub fn per_hectare(part: Int, whole: Int) -> Int {
  require whole > 0
  claim (result - 1) * whole < 10_000 * part <= result * whole

  (10_000 * part).ceil_div(whole)
}
