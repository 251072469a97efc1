// One farm paired with the drill. Its verdict, its sheet and its pictures all come from this.
import ./circuits { Wiring }
import ./farm { Farm, Layout }
import ./latches { has_a_latch_in_use, is_latched, switched_at, switched_rows }
import ./machines { Drill }
import ./pattern { Pattern, counting_extra, is_exact, loss_at, pattern_of }
import ./repeat { repeat_of }
import ./rows { is_rising }
import ./shut_offs { is_needed, needed_by, needs_decide_the_verdict, spares_the_crop }

// `missing` has the rows that it needs and that have no shut-off.
// `latched` has those whose latch is in use, and `switched` the rest of the shut-offs.
pub type Pairing {
  pub readonly farm: Farm,
  pub readonly layout: Layout,
  pub readonly fitted: ProofOnly<List<Int>>,
  pub readonly latched: List<Int>,
  pub readonly switched: ProofOnly<List<Int>>,
  pub readonly wiring: Wiring?,
  pub readonly pattern: Pattern,
  pub readonly needed: List<Int>,
  pub readonly missing: List<Int>,
}
  claim @pattern.repeat == repeat_of(@layout)
  claim @pattern.passes.size == @pattern.repeat.passes + 1 - @layout.sowing.first_pass()
  claim every pass in @pattern.passes { is_exact(pass, @layout, @switched, @wiring) }
  claim every row: Int {
    @switched.has(row) == (@fitted.has(row) and not @latched.has(row))
  }
  // The harm that must never happen: a farm is told to latch a row open, and then drives on its
  // crop.
  claim every row in @latched { not is_needed(@layout, row) }

// The rows whose latch waits only because the farm's wheels need them.
pub fn Pairing.latches_under_wheels(self) -> List<Int> {
  if @wiring is none { return [] }
  @needed.filter(row => @farm.has_latch(row) and not @missing.has(row))
}

pub fn Pairing.loss(self) -> Int {
  claim result == loss_at(@layout, @switched, @wiring)

  proof counting_extra(@layout, @switched, @wiring, @pattern.passes[1 - @pattern.first_pass()..])
  @pattern.loss(@layout.sowing.drill.rows)
}

pub fn pairing_for(farm: Farm, drill: Drill, fitted: [Int], wiring: Wiring? = none) -> Pairing {
  claim result.farm == farm and result.layout == farm.layout(drill) and result.fitted == fitted
  claim result.wiring == wiring
  claim every row: Int {
    result.latched.has(row) == (wiring is not none and is_latched(farm, drill, fitted, row))
  }

  claim result.switched == if wiring is none { fitted } else { switched_at(farm, drill, fitted) }
  claim result.pattern == pattern_of(farm.layout(drill), result.switched, wiring: wiring)
  claim result.needed == needed_by(result.layout) and is_rising(result.missing)
  claim every row: Int {
    result.missing.has(row) == (is_needed(result.layout, row) and not fitted.has(row))
  }

  claim result.missing.is_empty() == result.pattern.is_compatible()
  claim result.pattern.is_compatible() == spares_the_crop(result.layout, fitted)

  layout = farm.layout(drill)
  needed = needed_by(layout)
  missing = needed.filter(row => not fitted.has(row))
  switched: List<Int> = if wiring is none {
    copy fitted
  } else {
    switched_rows(farm, proof_only(drill), fitted, needed)
  }

  prove spares_the_crop(layout, switched) == spares_the_crop(layout, fitted)
  proof needs_decide_the_verdict(layout, switched, wiring)
  Pairing {
    farm,
    fitted: proof_only(fitted),
    latched: fitted.filter(row => not switched.has(row)),
    switched: proof_only(switched),
    wiring,
    pattern: pattern_of(layout, switched, wiring: wiring),
    layout,
    needed,
    missing,
  }
}

pub fn pairings_for(farms: [Farm], drill: Drill, fitted: [Int], wiring: Wiring?) -> List<Pairing> {
  claim result.size == farms.size
  claim any_latched(result) == (wiring is not none and has_a_latch_in_use(farms, drill, fitted))

  farms.map(farm => pairing_for(farm, drill, fitted, wiring: wiring))
}

// Whether any farm has a latch in use.
pub fn any_latched(pairings: [Pairing]) -> Bool { pairings.any(it => not it.latched.is_empty()) }
