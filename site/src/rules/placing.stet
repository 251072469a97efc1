// The drill with its shut-offs in place, beside the farms and the rows that each of them needs.
// Finding those needs is the slow part, so they're found once and handed on in a `Placing`.
import ./farm { Farm, Layout }
import ./machines { Drill }
import ./rows { has_all, is_rising }
import ./shut_offs { is_needed, meets, spares_the_crop }

// `fitted` has the rows with a shut-off, and `layouts` and `needs` have an item for each farm.
pub type Placing {
  pub readonly drill: Drill,
  pub readonly farms: [Farm],
  pub readonly layouts: List<Layout>,
  pub readonly needs: List<List<Int>>,
  pub readonly fitted: List<Int>,
}
  claim is_rising(@fitted) and every row in @fitted { 1 <= row <= @drill.rows }
  claim @layouts.size == @farms.size
    and every i, farm in @farms { @layouts[i] == farm.layout(@drill) }
  claim are_needs_of(@needs, @farms, @drill)

pub spec fn are_needs_of(needs: [List<Int>], farms: [Farm], drill: Drill) -> Bool {
  needs.size == farms.size and every i, need in needs {
    every row: Int { need.has(row) == is_needed(farms[i].layout(drill), row) }
  }
}

pub fn Placing.new(
  drill: Drill,
  farms: [Farm],
  take needs: List<List<Int>>,
  take fitted: List<Int>,
) -> Placing {
  proved require is_rising(fitted) and every row in fitted { 1 <= row <= drill.rows }
  proved require are_needs_of(needs, farms, drill)

  Placing { drill, farms, layouts: farms.map(farm => farm.layout(drill)), needs, fitted }
}

pub fn Placing.suits(self, index: Int) -> Bool {
  require 0 <= index < @needs.size
  claim result == has_all(@fitted, @needs[index])
  claim result == spares_the_crop(@layouts[index], @fitted)

  meets(@fitted, @needs[index])
}

pub fn Placing.verdicts(self) -> List<Bool> {
  claim result.size == @farms.size
  claim every i, farm in @farms { result[i] == spares_the_crop(farm.layout(@drill), @fitted) }

  List.filled_by(@farms.size, i => @suits(i))
}
