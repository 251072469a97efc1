part of wiring

// On a compatible farm's full pass, the extra rows are all those on the circuits that close, less
// the ones that are hit.
proof fn counting_extra_rows(
  pass: Int,
  layout: Layout,
  fitted: [Int],
  wiring: Wiring,
  hit: [Int],
  sizes: [Int],
) {
  require 1 <= pass <= u32.max_value()
  require is_rising(fitted) and every row in fitted { 1 <= row <= layout.sowing.drill.rows }
  require is_rising(hit) and has_all(fitted, hit)
  require every row: Int { hit.has(row) == is_under_a_wheel(layout, pass, row) }
  require sizes.size == 4
    and every circuit: Circuit { sizes[Int(circuit)] == wiring.rows_on(circuit, fitted).size }

  spec extra = extra_rows(layout, fitted, wiring, u32(pass))
  claim extra.size == wiring.circuits_of(hit).sum(circuit => sizes[Int(circuit)]) - hit.size
  claim if hit.is_empty() { extra.is_empty() }

  circuits = wiring.circuits_of(hit)
  prove every circuit: Circuit {
    circuits.has(circuit) == is_circuit_hit(layout, fitted, wiring, pass, circuit)
  }

  closed = fitted.filter(row => circuits.has(wiring.circuit_of(row)))
  prove every row: Int { extra.has(row) == (closed.has(row) and not hit.has(row)) }
  filtering_keeps_the_order(closed, row => hit.has(row))
  filtering_keeps_the_order(closed, row => not hit.has(row))
  the_same_rows_make_the_same_list(hit, closed.filter(row => hit.has(row)))
  the_same_rows_make_the_same_list(extra, closed.filter(row => not hit.has(row)))
  adding_up_circuits(fitted, wiring, circuits, sizes)
}

proof fn adding_up_circuits(fitted: [Int], wiring: Wiring, circuits: [Circuit], sizes: [Int]) {
  require circuits == Circuit.all.filter(circuit => circuits.has(circuit))
  require sizes.size == 4
    and every circuit: Circuit { sizes[Int(circuit)] == wiring.rows_on(circuit, fitted).size }
  claim fitted.filter(row => circuits.has(wiring.circuit_of(row))).size
    == circuits.sum(circuit => sizes[Int(circuit)])

  counting_by_circuit(fitted, wiring, circuits)
  filter_sum(Circuit.all, circuit => circuits.has(circuit), circuit => sizes[Int(circuit)])
}

proof fn counting_by_circuit(fitted: [Int], wiring: Wiring, circuits: [Circuit]) {
  claim fitted.count(row => circuits.has(wiring.circuit_of(row)))
    == Circuit.all.sum(circuit => if circuits.has(circuit) {
      fitted.count(row => wiring.circuit_of(row) == circuit)
    } else {
      0
    })

  if fitted.size > 0 { counting_by_circuit(fitted[1..], wiring, circuits) }
}
