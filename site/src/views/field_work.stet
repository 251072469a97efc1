// One machine's work, drawn across a band of the field: the machine on each of its trips, the
// ground that it has treated behind it, and where that's missed or overlapped.
import ../drawing/field_map { Stretch, units }
import ../rules/coverage
import ../rules/lanes { Route }
import ../rules/machines { Machine }
import ../rules/sowing { Sowing }

pub view Work(sowing: Sowing, route: Route, stretch: Stretch, top: F64, depth: F64) {
  <g class="work work-{route.kind.name}" transform="translate(0 {top})">
    trips = coverage.trips_near(route, stretch.from, stretch.to)
    reach = units(route.machine.width) / 2.0
    for trip in trips {
      middle = stretch.x(coverage.trip_middle(sowing, route, trip))
      <rect class="treated" x={middle - reach} width={2.0 * reach} height={depth}/>
    }
    for i, seam in coverage.seams(sowing, route, stretch.from, stretch.to) key i {
      <rect
        class="seam-{seam.fault.name}"
        x={stretch.x(seam.from)}
        width={units(seam.to - seam.from)}
        height={depth}
      />
    }
    for trip in trips {
      <g transform="translate({stretch.x(coverage.trip_middle(sowing, route, trip))} 0)">
        match route.kind {
          :sprayer => <Boom reach={reach}/>
          :spreader => <Fan reach={reach}/>
        }
        <Tractor machine={route.machine}/>
      </g>
    }
  </g>
}

// Misses and overlaps differ in their hatching as well as in their color.
pub view Hatching() {
  <pattern
    id="miss"
    patternUnits="userSpaceOnUse"
    width="7"
    height="7"
    patternTransform="rotate(45)"
  >
    <rect class="miss-ground" width="7" height="7"/>
    <path class="miss-hatch" d="M 3 0 v 7"/>
  </pattern>
  <pattern
    id="overlap"
    patternUnits="userSpaceOnUse"
    width="6"
    height="6"
    patternTransform="rotate(45)"
  >
    <rect class="overlap-ground" width="6" height="6"/>
    <path class="overlap-hatch" d="M 3 0 v 6 M 0 3 h 6"/>
  </pattern>
}

view Boom(reach: F64) {
  <path class="spray" d="M {-reach} 5 H {reach}"/>
  <path class="boom" d="M {-reach} 0 H {reach} M {-reach * 0.6} 0 L 0 -5 L {reach * 0.6} 0"/>
}

view Fan(reach: F64) {
  for ring in 1..=5 {
    radius = reach * F64(ring) / 5.0
    <path class="granules" d="M {-radius} 0 A {radius} {ring * 9} 0 0 0 {radius} 0"/>
  }
}

// Its wheels are to scale.
view Tractor(machine: Machine) {
  tire = units(machine.tire)

  for side in [-1, 1] {
    x = (F64(side) * units(machine.wheel_spacing) - tire) / 2.0
    <rect class="wheel" x={x} y="-25" width={tire} height="16" rx="1"/>
    <rect class="wheel" x={x} y="-43" width={tire} height="11" rx="1"/>
  }

  half_axle = units(machine.wheel_spacing) / 2.0

  <path class="boom" d="M {-half_axle} -17 H {half_axle} M {-half_axle} -37.5 H {half_axle}"/>
  <rect class="body" x="-4" y="-46" width="8" height="24" rx="3"/>
  <rect class="cab" x="-6" y="-27" width="12" height="14" rx="2.5"/>
  <rect class="body" x="-9" y="-9" width="18" height="10" rx="3"/>
}
