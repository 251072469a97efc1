// Ways for an incompatible farm to become compatible without anyone buying anything.
import ./farm { Farm, Opening }
import ./machines { Drill }
import ./pattern { pattern_of }

// For each distance between lanes that can be made to work, the smallest change that does it.
pub fn remedies(farm: Farm, drill: Drill, fitted: [Int]) -> List<Farm> {
  claim every changed in result { pattern_of(changed.layout(drill), fitted).is_compatible() }

  var found = List<Farm>()
  for changed in variations(farm) {
    if found.any(other => other.lane_spacing(drill) == changed.lane_spacing(drill)) { continue }
    if pattern_of(changed.layout(drill), fitted).is_compatible() { found.push(changed) }
  }

  found
}

// Every way to work the field with the same machines. The farm's present choices come first.
fn variations(farm: Farm) -> List<Farm> {
  var found = List<Farm>()
  for spacing in farm.spacings().sorted_by(it => it != farm.spacing_in_use()) {
    for edge in [farm.edge, farm.edge.opposite()] {
      for opening in Opening.all.sorted_by(it => it != farm.opening) {
        found.push(Farm { ..copy farm, spacing, opening, edge })
      }
    }
  }

  found
}
