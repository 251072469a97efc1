// The changes that the page's buttons make to a plan. Each claims what it leaves alone, too.
part of plan

pub fn Plan.with_farm(self, index: Int, farm: Farm) -> Plan {
  claim result == Plan { ..self, farms: result.farms } and result.farms.size == @farms.size
  claim every i, was in @farms {
    result.farms[i] == if i == index { farm } else { was }
  }

  var changed = copy self
  changed.farms[index] = farm
  changed
}

// The same farms with another drill, and the same limit on shut-offs, which the page places and
// wires.
pub fn Plan.trying(self, drill_width: DrillWidth) -> Plan {
  claim result.drill_width == drill_width and result.row_spacing == @row_spacing
  claim result.farms == @farms and result.circuits == @circuits and result.kept_wiring is none
  claim result.shut_offs == :up_to(@limit_or_number_placed())

  shut_offs: ShutOffs = :up_to(@limit_or_number_placed())
  Plan { ..copy self, drill_width, shut_offs, kept_wiring: none, remembered_limit: none }
}

// Every farm on "Automatic" changes to "Always full width".
pub fn Plan.opening_full_width(self) -> Plan {
  claim result == Plan { ..self, farms: result.farms } and result.farms.size == @farms.size
  claim every i, farm in @farms {
    result.farms[i] == Farm { ..farm, opening: if farm.opening == :half { :half } else { :full } }
  }

  farms =
    @farms.map(it => if it.opening == :automatic { Farm { ..it, opening: :full } } else { it })
  Plan { ..copy self, farms }
}

// Whether a row has a shut-off, or was picked for one that waits for a wider drill.
spec fn Plan.has_picked(self, row: Int) -> Bool {
  if @shut_offs is :on_rows(rows) { rows.has(row) } else { @fitted_rows().has(row) }
}

spec fn Plan.kept_circuit(self, row: Int) -> Circuit {
  if @kept_wiring is some(kept) { kept.circuit_of(row) } else { :a }
}

fn Plan.picked_rows(self) -> List<Int> {
  if @shut_offs is :on_rows(rows) { rows } else { @fitted_rows() }
}

fn Plan.place_by_hand(edit self, take rows: List<Int>, take kept_wiring: Wiring?) {
  self = Plan { ..self, shut_offs: :on_rows(rows), kept_wiring, remembered_limit: @entered_limit() }
}

// Only the shut-offs and their wiring differ, and the limit hasn't been forgotten.
spec fn Plan.is_only_rearranged(self, before: Plan) -> Bool {
  @entered_limit() == before.entered_limit() and identical(self, Plan {
    ..before,
    shut_offs: @shut_offs,
    kept_wiring: @kept_wiring,
    remembered_limit: @remembered_limit,
  })
}

pub fn Plan.toggle_shut_off(edit self, row: Int) {
  claim @is_only_rearranged(old self)
  claim every other: Int {
    @has_picked(other) == ((old self).has_picked(other) != (other == row))
  }

  claim every other in 1..=@drill().rows {
    @fitted_rows().has(other) == ((old self).fitted_rows().has(other) != (other == row))
  }

  // A shut-off that's added to a kept wiring joins A, and no other moves.
  claim (@kept_wiring is none) == ((old self).kept_wiring is none)
  claim every other: Int {
    @kept_circuit(other) == if other == row { Circuit.a } else { (old self).kept_circuit(other) }
  }

  var rows = @picked_rows()
  if rows.has(row) { rows.retain(other => other != row) } else { rows.push(row) }
  @place_by_hand(rows, @kept_wiring.map(kept => kept.without(row)))
}

pub fn Plan.add_shut_offs(edit self, rows: [Int]) {
  claim @is_only_rearranged(old self) and identical(@kept_wiring, old @kept_wiring)
  claim every row: Int {
    @has_picked(row) == ((old self).has_picked(row) or rows.has(row))
  }

  claim every row in rows { (old self).has_picked(row) or @kept_circuit(row) == :a }

  @place_by_hand(union(@picked_rows(), rows), copy @kept_wiring)
}

pub fn Plan.set_circuits(edit self, circuits: CircuitCount?) {
  claim identical(self, Plan { ..old self, circuits, kept_wiring: @kept_wiring })
  claim @fitted_rows() == (old self).fitted_rows()
  claim (@kept_wiring is none) == (circuits is none or (old self).kept_wiring is none)
  claim every row: Int {
    was = (old self).kept_circuit(row)
    @kept_circuit(row)
      == if circuits is some(count) and was.is_within(count) { was } else { Circuit.a }
  }

  kept_wiring = if circuits is some(count) {
    @kept_wiring.map(kept => kept.within(count))
  } else {
    none
  }

  self = Plan { ..self, circuits, kept_wiring }
}

pub fn Plan.keep_wiring(edit self) {
  require @circuits is not none
  claim @is_only_rearranged(old self)
  claim @kept_wiring is not none and @kept_wiring == (old self).wiring()
  claim every row: Int { @has_picked(row) == (old self).has_picked(row) }
  claim @fitted_rows() == (old self).fitted_rows()

  spec before = @fitted_rows()
  @place_by_hand(@picked_rows(), @wiring())
  proof the_same_rows_make_the_same_list(before, @fitted_rows())
}

pub fn Plan.move_shut_off(edit self, row: Int, circuit: Circuit) {
  require @circuits is some(count) and circuit.is_within(count) and @fitted_rows().has(row)
  claim @is_only_rearranged(old self)
  claim @fitted_rows() == (old self).fitted_rows()
  claim @kept_wiring is some(kept) and (old self).wiring() is some(was) and every other: Int {
    kept.circuit_of(other) == if other == row { circuit } else { was.circuit_of(other) }
  }

  @keep_wiring()
  @kept_wiring = @kept_wiring.map(kept => kept.moving(row, circuit))
}
