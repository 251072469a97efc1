// Which of the drill's rows should have a shut-off. They cost money, and every farm has to make do
// with the same ones, so this is where the members' machines compete.
import ./farm { Layout }
import ./repeat { is_under_a_wheel, must_close, repeat_of }

// The rows that a farm has to close on at least one pass, in order.
pub fn needed_by(layout: Layout) -> List<Int> {
  last_pass = repeat_of(layout).passes
  layout.sowing.drill.row_numbers().filter(row => ever_closes(layout, row, last_pass))
}

fn ever_closes(layout: Layout, row: Int, last_pass: Int) -> Bool {
  require 1 <= row <= layout.sowing.drill.rows
  claim result
    == any pass in layout.sowing.first_pass()..=last_pass { is_under_a_wheel(layout, pass, row) }

  for pass in layout.sowing.first_pass()..=last_pass {
    if must_close(layout, pass, row) { return true }
  }

  false
}

// The rows that are in either list, in order.
pub fn union(rows: [Int], more: [Int]) -> List<Int> {
  (rows + more.filter(row => not rows.has(row))).sorted()
}

// Places up to `limit` shut-offs so as to meet the whole of as many farms' needs as possible. In a
// tie it takes the fewest shut-offs, and then the farms that are listed first.
pub fn best_fit(needs: [List<Int>], limit: Size) -> List<Int> {
  claim result.size <= limit

  var best = Fit {}
  search(needs, limit, Fit {}, edit best)
  best.rows
}

data Fit { rows: List<Int> = [], farms: Int = 0 }

// Tries with and without the first of the farms that are still to be decided.
fn search(undecided: [List<Int>], limit: Size, fit: Fit, edit best: Fit) {
  require fit.rows.size <= limit and best.rows.size <= limit
  claim best.rows.size <= limit

  most_farms = fit.farms + undecided.size
  could_win =
    most_farms > best.farms or (most_farms == best.farms and fit.rows.size < best.rows.size)
  if not could_win { return }

  need = undecided.first() else {
    best = copy fit
    return
  }

  rows = union(fit.rows, need)
  is_free = rows.size == fit.rows.size
  if rows.size <= limit {
    search(undecided[1..], limit, Fit { rows, farms: fit.farms + 1 }, edit best)
  }

  if not is_free { search(undecided[1..], limit, fit, edit best) }
}
