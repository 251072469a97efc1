// A stretch of the field from above. Its units are decimeters from the left of that stretch, and
// the starting edge is always toward the left.
import ../rules/pairing { Pairing }
import ../words
import ./crop { Growth, Line }

pub data Band { x: F64, width: F64 }

pub fn Band.middle(self) -> F64 { @x + @width / 2.0 }

// `place` is the pass's number in the pattern.
pub data Strip { key pass: Int, place: Int, band: Band, heads_up: Bool }
pub data Lane { key number: Int, x: F64, is_clear: Bool }

// The part of the field that's drawn, in millimeters from the starting edge.
pub data Stretch { from: Int, to: Int }

// The field is shown a few lanes at a time, and this is the stretch that has `lane` among them.
pub fn Stretch.showing(pairing: Pairing, lane: Int, width: Int) -> Stretch {
  lanes_at_a_time = max(1, width / pairing.layout.spacing)
  from = (lane - lane % lanes_at_a_time) * pairing.layout.spacing
  Stretch { from, to: from + width }
}

pub fn units(millimeters: Int) -> F64 { F64(millimeters) / 100.0 }

pub fn Stretch.x(self, from_edge: Int) -> F64 { units(from_edge - @from) }

pub data FieldMap {
  strips: List<Strip>,
  unsown: List<Band>,
  extra: List<Band>,
  run_over: List<Band>,
  lanes: List<Lane>,
}

pub fn FieldMap.new(pairing: Pairing, stretch: Stretch) -> FieldMap {
  lines = crop.lines_between(pairing, stretch.from, stretch.to)
  (first, last) = (lines[0].pass, lines[lines.size - 1].pass)
  FieldMap {
    strips: List.filled_by(last - first + 1, i => strip(pairing, stretch, first + i)),
    unsown: bands_of(pairing, stretch, lines, :closed),
    extra: bands_of(pairing, stretch, lines, :extra),
    run_over: bands_of(pairing, stretch, lines, :run_over),
    lanes: lanes_in(pairing, stretch),
  }
}

fn band_of_lines(pairing: Pairing, stretch: Stretch, first: Int, end: Int) -> Band {
  gap = crop.line_gap(pairing) / 100.0
  Band { x: F64(first) * gap - units(stretch.from), width: F64(end - first) * gap }
}

fn strip(pairing: Pairing, stretch: Stretch, pass: Int) -> Strip {
  sowing = pairing.layout.sowing
  Strip {
    pass,
    place: pairing.pattern.repeat.place_of(pass),
    band: band_of_lines(pairing, stretch, sowing.first_line(pass), sowing.first_line(pass + 1)),
    heads_up: sowing.edge_on(pass) == :left,
  }
}

fn bands_of(pairing: Pairing, stretch: Stretch, lines: [Line], growth: Growth) -> List<Band> {
  numbers = lines.filter(line => line.growth == growth).map(line => line.number)
  words.runs(numbers).map(((first, last)) => band_of_lines(pairing, stretch, first, last + 1))
}

fn lanes_in(pairing: Pairing, stretch: Stretch) -> List<Lane> {
  claim every lane in result { lane.is_clear == not crop.is_blocked(pairing, lane.number) }

  var lanes = List<Lane>(), number = stretch.from / pairing.layout.spacing
  while crop.lane_middle(pairing, number) < stretch.to {
    x = stretch.x(crop.lane_middle(pairing, number))
    lanes.push(Lane { number, x, is_clear: crop.is_lane_clear(pairing, number) })
    number += 1
  }

  lanes
}
