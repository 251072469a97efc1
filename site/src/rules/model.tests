// A slow model that drives the field, written from README.md's rules. It reads only what a member
// has entered, and calls nothing in the rules, so that it can't share their mistakes.
import ./circuits { Circuit }
import ./farm { Farm }
import ./machines { Drill, Machine }

pub fn lane_spacing(farm: Farm, drill: Drill) -> Int {
  var passes = 1
  match farm.spacing {
    :spreader if farm.has_spreader => return farm.spreader.width
    :sprayer | :spreader => return farm.sprayer.width
    :passes_under => while (passes + 1) * drill.width <= farm.sprayer.width { passes += 1 }
    :passes_over => while passes * drill.width < farm.sprayer.width { passes += 1 }
  }

  passes * drill.width
}

// A drill is at most 120 steps of 10 cm wide, so 120 lanes show every place that one can fall.
pub fn has_half_pass(farm: Farm, drill: Drill) -> Bool {
  if farm.opening != :automatic { return farm.opening == :half }
  spacing = lane_spacing(farm, drill)
  List.filled_by(120, lane => spacing / 2 + lane * spacing).any(at => at % drill.width == 0)
}

// In millimeters from the edge.
pub fn lane_middle(farm: Farm, drill: Drill, lane: Int) -> F64 {
  is_moved = drill.rows % 2 == 1 and has_half_pass(farm, drill)
  nearer_by = if is_moved { F64(drill.width) / F64(drill.rows) / 2.0 } else { 0.0 }
  (F64(lane) + 0.5) * F64(lane_spacing(farm, drill)) - nearer_by
}

// Each machine, and how many lanes it moves over between one trip and the next.
fn strides(farm: Farm, spacing: Int) -> List<(Machine, Int)> {
  if not farm.has_spreader { return [(farm.sprayer, 1)] }
  (leader, other) = if farm.spacing == :spreader {
    (farm.spreader, farm.sprayer)
  } else {
    (farm.sprayer, farm.spreader)
  }

  var stride = 1
  while ((stride + 1) * spacing - other.width).abs() < (stride * spacing - other.width).abs() {
    stride += 1
  }

  [(leader, 1), (other, stride)]
}

// The ground that a wheel needs, in millimeters from the edge.
data Mark { lane: Int, from: F64, to: F64 }

fn wheel_marks(farm: Farm, drill: Drill, field_width: Int) -> List<Mark> {
  (spacing, first_middle) = (lane_spacing(farm, drill), lane_middle(farm, drill, 0))
  var marks = List<Mark>()
  for (machine, stride) in strides(farm, spacing) {
    // The extra is far less than any true gap, and only settles ties against rounding.
    reach = F64(machine.tire) / 2.0 + F64(farm.margin) + 0.0001

    // It starts in the last lane from which its share of the field still reaches the edge.
    var lane = 0
    while spacing / 2 + (lane + 1) * spacing <= stride * spacing / 2 { lane += 1 }

    while lane * spacing < field_width {
      for sign in [-1.0, 1.0] {
        wheel = first_middle + F64(lane * spacing) + sign * F64(machine.wheel_spacing) / 2.0
        marks.push(Mark { lane, from: wheel - reach, to: wheel + reach })
      }

      lane += stride
    }
  }

  marks
}

pub data Hit { row: Int, lane: Int }

// One trip of the drill. `hits` has the rows that run over a wheel's mark, from the driver's left.
pub data Trip { is_edge_left: Bool, idle: List<Int> = [], hits: List<Hit> = [] }

pub fn Trip.rows_hit(self) -> List<Int> { @hits.map(hit => hit.row) }

pub fn drive(farm: Farm, drill: Drill, trip_count: Int) -> List<Trip> {
  width = F64(drill.width)
  gap = width / F64(drill.rows)
  marks = wheel_marks(farm, drill, drill.width * trip_count)
  var trips = List<Trip>(), sown_to = 0.0, is_edge_left = farm.edge == :left
  for count in 0..trip_count {
    sows = if count == 0 and has_half_pass(farm, drill) { F64(drill.rows / 2) * gap } else { width }
    nearby = marks.filter(mark => mark.to > sown_to and mark.from < sown_to + sows)
    var trip = Trip { is_edge_left }
    for row in 1..=drill.rows {
      from_left = (F64(row) - 0.5) * gap
      at = sown_to + if is_edge_left { from_left } else { width - from_left }
      if at > sown_to + sows {
        trip.idle.push(row)
      } else if nearby.first_where(it => it.from <= at <= it.to) is some(mark) {
        trip.hits.push(Hit { row, lane: mark.lane })
      }
    }

    trips.push(trip)
    sown_to += sows
    is_edge_left = not is_edge_left
  }

  trips
}

// The fewest full passes that bring round the drill's direction and every machine's trips.
pub fn repeat_passes(farm: Farm, drill: Drill) -> Int {
  spacing = lane_spacing(farm, drill)
  trip_widths = strides(farm, spacing).map(((_, stride)) => stride * spacing)
  var passes = 2
  while trip_widths.any(width => passes * drill.width % width != 0) { passes += 2 }
  passes
}

// The half pass if there is one, and then one repeat.
pub fn drive_a_repeat(farm: Farm, drill: Drill) -> List<Trip> {
  drive(farm, drill, Int(has_half_pass(farm, drill)) + repeat_passes(farm, drill))
}

pub fn needs(farm: Farm, drill: Drill) -> List<Int> {
  hit = Set.of(drive_a_repeat(farm, drill).flat_map(trip => trip.rows_hit()))
  List.filled_by(drill.rows, i => i + 1).filter(row => hit.has(row))
}

pub fn is_suited(farm: Farm, drill: Drill, fitted: [Int]) -> Bool {
  needs(farm, drill).all(row => fitted.has(row))
}

// A shut-off and the circuit that it's on.
pub data Wire { row: Int, circuit: Circuit }

// The farm's latches that are in use, on a drill with these circuits.
pub fn latched(farm: Farm, drill: Drill, wires: [Wire]) -> List<Int> {
  (wanted, under_wheels) = (farm.latches else [], needs(farm, drill))
  wires.map(it => it.row).filter(row => wanted.has(row) and not under_wheels.has(row))
}

// A latched row is no part of its circuit.
pub fn wires_at(farm: Farm, drill: Drill, wires: [Wire]) -> List<Wire> {
  open = latched(farm, drill, wires)
  wires.filter(it => not open.has(it.row))
}

pub data Closing { circuits: List<Circuit> = [], closed: List<Int> = [], extra: List<Int> = [] }

// What happens on a trip when the driver throws the switch of each circuit that a wheel needs.
pub fn Trip.closing(self, wires: [Wire]) -> Closing {
  hit = @rows_hit()
  var found = Closing {}
  for circuit in Circuit.all {
    rows = wires.filter(it => it.circuit == circuit and not @idle.has(it.row)).map(it => it.row)
    if not rows.any(row => hit.has(row)) { continue }
    found.circuits.push(circuit)
    found.closed = (found.closed + rows).sorted()
  }

  found.extra = found.closed.filter(row => not hit.has(row))
  found
}

pub fn full_trips(farm: Farm, drill: Drill) -> List<Trip> {
  drive_a_repeat(farm, drill).filter(trip => trip.idle.is_empty())
}

// In square meters per hectare, over one repeat's full trips.
pub fn loss(trips: [Trip], drill: Drill, wires: [Wire]) -> Int {
  bare = 10_000 * trips.sum(trip => trip.closing(wires).extra.size)
  rows = trips.size * drill.rows
  bare / rows + Int(bare % rows != 0)
}

// For each shut-off, the number of its group. `fields` has each compatible farm's full trips.
pub fn group_numbers(fitted: [Int], fields: [List<Trip>]) -> List<Int> {
  trips = fields.flat_map(field => field).map(trip => trip.rows_hit())
  var numbers = Map<List<Bool>, Int>(), found = List<Int>()
  for row in fitted {
    (needed_on, next) = (trips.map(hit => hit.has(row)), numbers.size)
    found.push(numbers.get_or_insert(needed_on, next))
  }

  found
}

// Counts through every way to put the groups on the circuits.
pub fn wiring(fitted: [Int], fields: [List<Trip>], drill: Drill, count: Int) -> List<Wire> {
  numbers = group_numbers(fitted, fields)
  groups = Set.of(numbers).size
  if groups > 12 {
    return wires_on(fitted, numbers.map(number => number * count / groups))
  }

  var tried = List<(Int, List<Int>)>()
  for way in 0..count.pow(groups) {
    letters = numbers.map(number => way / count.pow(number) % count)
    if not is_lettered_in_order(letters) { continue }
    wires = wires_on(fitted, letters)
    tried.push((fields.sum(trips => loss(trips, drill, wires)), letters))
  }

  wires_on(fitted, tried.sorted()[0].1)
}

fn is_lettered_in_order(letters: [Int]) -> Bool {
  var next = 0
  for letter in letters {
    if letter > next { return false }
    if letter == next { next += 1 }
  }

  true
}

fn wires_on(fitted: [Int], letters: [Int]) -> List<Wire> {
  List.filled_by(fitted.size, i => Wire { row: fitted[i], circuit: Circuit.all[letters[i]] })
}
