// Which of the drill's rows should have a shut-off. They cost money, and every farm has to make do
// with the same ones, so this is where the members' machines compete.
import ./circuits { Wiring }
import ./farm { Layout }
import ./pattern { compatible_spares_the_crop, incompatible_has_a_cause, pattern_of, rows_to_close }
import ./repeat { every_pass_is_a_copy, is_under_a_wheel, repeat_of }
import ./rows { a_part_is_no_larger, has_all, is_rising, union }

part proofs/shut_offs

// Whether a wheel would hit what this row sows on some pass, however far across the field.
pub spec fn is_needed(layout: Layout, row: Int) -> Bool {
  any pass: Int { is_under_a_wheel(layout, pass, row) }
}

pub spec fn spares_the_crop(layout: Layout, shut_offs: [Int]) -> Bool {
  every row: Int {
    if is_needed(layout, row) { shut_offs.has(row) }
  }
}

// The rows that a farm has to close on at least one pass, in order.
pub fn needed_by(layout: Layout) -> List<Int> {
  claim is_rising(result)
  claim every row: Int { result.has(row) == is_needed(layout, row) }

  prove every pass: Int {
    every row: Int {
      if is_under_a_wheel(layout, pass, row) {
        is_under_a_wheel(layout, repeat_of(layout).place_of(pass), row)
      }
    }
  } by {
    every_pass_is_a_copy(layout, pass, row)
  }

  var is_hit = List.filled(layout.sowing.drill.rows, false)
  for pass in layout.sowing.first_pass()..=repeat_of(layout).passes {
    invariant every row in 1..=is_hit.size {
      is_hit[row - 1] == any earlier in layout.sowing.first_pass()..pass {
        is_under_a_wheel(layout, earlier, row)
      }
    }

    spec before = is_hit
    hit = rows_to_close(layout, pass)
    for at, row in hit {
      invariant every other in 1..=is_hit.size {
        is_hit[other - 1] == (before[other - 1] or hit[..at].has(other))
      }

      is_hit[row - 1] = true
    }

    if not is_hit.has(false) { break }
  }

  layout.sowing.drill.row_numbers().filter(row => is_hit[row - 1])
}

// Whether shut-offs on these rows are all that a farm needs.
pub fn meets(fitted: [Int], need: [Int]) -> Bool {
  claim result == has_all(fitted, need)

  need.all(row => fitted.has(row))
}

// The drill is chosen by its farms' needs, and a farm's verdict by its pattern. The two agree,
// whatever the wiring.
pub proof fn needs_decide_the_verdict(layout: Layout, shut_offs: [Int], wiring: Wiring?) {
  claim pattern_of(layout, shut_offs, wiring: wiring).is_compatible()
    == spares_the_crop(layout, shut_offs)

  if pattern_of(layout, shut_offs, wiring: wiring).is_compatible() {
    prove every pass: Int {
      every row: Int {
        if is_under_a_wheel(layout, pass, row) { shut_offs.has(row) }
      }
    } by {
      compatible_spares_the_crop(layout, shut_offs, wiring, pass, row)
    }
  } else {
    incompatible_has_a_cause(layout, shut_offs, wiring)
  }
}

pub spec fn farms_suited(needs: [List<Int>], rows: [Int]) -> Int {
  needs.count(need => has_all(rows, need))
}

// Whether `rows` suits the first farm on which the two placings differ.
pub spec fn suits_an_earlier_farm(needs: [List<Int>], rows: [Int], other: [Int]) -> Bool {
  need = needs.first() else return false
  if has_all(rows, need) != has_all(other, need) { return has_all(rows, need) }
  suits_an_earlier_farm(needs[1..], rows, other)
}

pub spec fn is_better(needs: [List<Int>], rows: [Int], other: [Int]) -> Bool {
  (farms, other_farms) = (farms_suited(needs, rows), farms_suited(needs, other))
  if farms != other_farms { return farms > other_farms }
  if rows.size != other.size { return rows.size < other.size }
  suits_an_earlier_farm(needs, rows, other)
}

pub spec fn is_used(needs: [List<Int>], rows: [Int], row: Int) -> Bool {
  any need in needs { need.has(row) and has_all(rows, need) }
}

// Places up to `limit` shut-offs so as to meet the whole of as many farms' needs as possible. In a
// tie it takes the fewest shut-offs, and then the farms that are listed first.
pub fn best_fit(needs: [List<Int>], limit: Size) -> List<Int> {
  proved require every need in needs { is_rising(need) }
  claim result.size <= limit and is_rising(result)
  claim every other: List<Int> {
    if other.size <= limit { not is_better(needs, other, result) }
  }

  // Nobody pays for a shut-off that no suited farm uses.
  claim every row in result { is_used(needs, result, row) }

  var best = Fit {}
  search(needs, limit, Fit {}, edit best)
  best.rows
}

data Fit { rows: List<Int> = [], farms: Int = 0 }

spec fn Fit.loses_to(self, farms: Int, rows: [Int]) -> Bool {
  farms > @farms or (farms == @farms and rows.size < @rows.size)
}

// Tries with and without the first of the farms that are still to be decided.
fn search(undecided: [List<Int>], limit: Size, fit: Fit, edit best: Fit) {
  require fit.rows.size <= limit and best.rows.size <= limit
  proved require is_rising(fit.rows) and every need in undecided { is_rising(need) }
  claim best.rows.size <= limit

  // A new best is `fit`, with the needs of some of these farms added.
  claim if best != old best {
    (old best).loses_to(best.farms, best.rows)
      and is_rising(best.rows)
      and has_all(best.rows, fit.rows)
      and best.farms <= fit.farms + farms_suited(undecided, best.rows)
      and every row in best.rows { fit.rows.has(row) or is_used(undecided, best.rows, row) }
  }

  // No other way to go on from `fit` does better, or would win a tie with a new best.
  claim every other: List<Int> {
    farms = fit.farms + farms_suited(undecided, other)
    if other.size <= limit and has_all(other, fit.rows) { not best.loses_to(farms, other) }
  }

  claim every other: List<Int> {
    is_tie =
      fit.farms + farms_suited(undecided, other) == best.farms and other.size == best.rows.size
    if best != old best and is_tie and has_all(other, fit.rows) {
      not suits_an_earlier_farm(undecided, other, best.rows)
    }
  }

  prove every other: List<Int> {
    if has_all(other, fit.rows) { fit.rows.size <= other.size }
  } by {
    a_part_is_no_larger(fit.rows, other)
  }

  most_farms = fit.farms + undecided.size
  could_win =
    most_farms > best.farms or (most_farms == best.farms and fit.rows.size < best.rows.size)
  if not could_win { return }

  need = undecided.first() else {
    best = copy fit
    return
  }

  rows = union(fit.rows, need)

  // Any placing either suits this farm or doesn't, so one of the two searches below covers it.
  prove every other: List<Int> {
    farms_suited(undecided, other)
      == Int(has_all(other, need)) + farms_suited(undecided[1..], other)
  }

  prove every other: List<Int> {
    has_all(other, rows) == (has_all(other, fit.rows) and has_all(other, need))
  }

  prove every other: List<Int> {
    if has_all(other, rows) { rows.size <= other.size }
  } by {
    a_part_is_no_larger(rows, other)
  }

  is_free = rows.size == fit.rows.size
  if rows.size <= limit {
    search(undecided[1..], limit, Fit { rows, farms: fit.farms + 1 }, edit best)
  }

  if not is_free { search(undecided[1..], limit, fit, edit best) }
}

// If a farm that was left out comes to need only rows that are fitted, placing the shut-offs afresh
// takes as many, and suits just the farms that the old placing now does.
pub proof fn a_farm_that_joins_displaces_none(
  before: [List<Int>],
  after: [List<Int>],
  joiner: Int,
  limit: Size,
) {
  require 0 <= joiner < before.size and after.size == before.size
  require every i, need in before { is_rising(need) and (i == joiner or after[i] == need) }
  require every need in after { is_rising(need) }
  require not has_all(best_fit(before, limit), before[joiner])
  require has_all(best_fit(before, limit), after[joiner])
  claim best_fit(after, limit).size == best_fit(before, limit).size
  claim every need in after {
    has_all(best_fit(after, limit), need) == has_all(best_fit(before, limit), need)
  }

  (was, now) = (best_fit(before, limit), best_fit(after, limit))
  one_farm_changes(before, after, joiner, was)
  one_farm_changes(before, after, joiner, now)

  // Each placing is the best for its own farms, so they tie, and the order of the farms decides.
  neither_is_earlier(before, after, was, now)
}
