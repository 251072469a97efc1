// Which of the drill's rows should have a shut-off. They cost money, and every farm has to make do
// with the same ones, so this is where the members' machines compete.
import ./farm { Layout }
import ./pattern { compatible_spares_the_crop, incompatible_has_a_cause, pattern_of }
import ./repeat { every_pass_is_a_copy, is_under_a_wheel, must_close, repeat_of }
import ./rows { has_all, is_rising }

// Whether a wheel would hit what this row sows on some pass, however far across the field.
pub spec fn is_needed(layout: Layout, row: Int) -> Bool {
  any pass: Int { is_under_a_wheel(layout, pass, row) }
}

// The rows that a farm has to close on at least one pass, in order.
pub fn needed_by(layout: Layout) -> List<Int> {
  claim is_rising(result)
  claim every row: Int { result.has(row) == is_needed(layout, row) }

  prove every pass: Int {
    every row: Int {
      if is_under_a_wheel(layout, pass, row) {
        is_under_a_wheel(layout, repeat_of(layout).place_of(pass), row)
      }
    }
  } by {
    every_pass_is_a_copy(layout, pass, row)
  }

  last_pass = repeat_of(layout).passes
  layout.sowing.drill.row_numbers().filter(row => ever_closes(layout, row, last_pass))
}

fn ever_closes(layout: Layout, row: Int, last_pass: Int) -> Bool {
  require 1 <= row <= layout.sowing.drill.rows
  claim result
    == any pass in layout.sowing.first_pass()..=last_pass { is_under_a_wheel(layout, pass, row) }

  for pass in layout.sowing.first_pass()..=last_pass {
    if must_close(layout, pass, row) { return true }
  }

  false
}

// The drill is chosen by its farms' needs, and a farm's verdict by its pattern. The two agree.
pub proof fn needs_decide_the_verdict(layout: Layout, shut_offs: [Int]) {
  claim pattern_of(layout, shut_offs).is_compatible() == has_all(shut_offs, needed_by(layout))

  if pattern_of(layout, shut_offs).is_compatible() {
    prove every pass: Int {
      every row: Int {
        if is_under_a_wheel(layout, pass, row) { shut_offs.has(row) }
      }
    } by {
      compatible_spares_the_crop(layout, shut_offs, pass, row)
    }
  } else {
    incompatible_has_a_cause(layout, shut_offs)
  }
}

// The rows that are in either list, in order.
pub fn union(rows: [Int], more: [Int]) -> List<Int> {
  (rows + more.filter(row => not rows.has(row))).sorted()
}

// Places up to `limit` shut-offs so as to meet the whole of as many farms' needs as possible. In a
// tie it takes the fewest shut-offs, and then the farms that are listed first.
pub fn best_fit(needs: [List<Int>], limit: Size) -> List<Int> {
  claim result.size <= limit

  var best = Fit {}
  search(needs, limit, Fit {}, edit best)
  best.rows
}

data Fit { rows: List<Int> = [], farms: Int = 0 }

// Tries with and without the first of the farms that are still to be decided.
fn search(undecided: [List<Int>], limit: Size, fit: Fit, edit best: Fit) {
  require fit.rows.size <= limit and best.rows.size <= limit
  claim best.rows.size <= limit

  most_farms = fit.farms + undecided.size
  could_win =
    most_farms > best.farms or (most_farms == best.farms and fit.rows.size < best.rows.size)
  if not could_win { return }

  need = undecided.first() else {
    best = copy fit
    return
  }

  rows = union(fit.rows, need)
  is_free = rows.size == fit.rows.size
  if rows.size <= limit {
    search(undecided[1..], limit, Fit { rows, farms: fit.farms + 1 }, edit best)
  }

  if not is_free { search(undecided[1..], limit, fit, edit best) }
}
