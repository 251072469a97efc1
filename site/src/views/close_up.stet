// One lane from ground level, with the tires among the lines of crop. Widths are to scale.
import ../drawing/crop { Line }
import ../rules/lanes { Route, exact_middle }
import ../rules/pairing { Pairing }
import ../words

// The picture's origin is on the ground in the middle of the lane, and a unit is 5 mm.
fn units(millimeters: Int) -> F64 { F64(millimeters) / 5.0 }

fn x_of(line: Line, lane_middle: F64) -> F64 { (line.at - lane_middle) / 5.0 }

// A cropped picture ends a little beyond the tires.
pub view CloseUp(pairing: Pairing, lane: Int, is_cropped: Bool) {
  live axle_widths = pairing.layout.routes.map(it => it.machine.wheel_spacing + it.machine.tire)
  live width = if is_cropped and @axle_widths.max() is some(widest) {
    units(widest + 340)
  } else {
    920.0
  }

  live lines = crop.lines_around(pairing, lane)
  live sowing = pairing.layout.sowing
  live middle =
    F64(exact_middle(@sowing, pairing.layout.spacing, lane)) / F64(2 * @sowing.drill.rows)

  <svg
    class="close-up"
    viewBox="{-@width / 2.0} -172 {@width} 240"
    role="img"
    aria-label="The tires in lane {lane + 1}, from ground level"
  >
    <rect class="sky" x="-460" y="-172" width="920" height="172"/>
    <path class="hills" d="M -460 0 V -44 Q -330 -92 -170 -52 T 130 -50 T 460 -66 V 0 Z"/>
    <rect class="earth" x="-460" width="920" height="68"/>
    for route in pairing.layout.routes if route.takes(lane) key route.kind.name {
      <Axle route={route}/>
    }
    for line in @lines { <Plant line={line} x={x_of(line, @middle)}/> }
    for pass in @lines[0].pass..=@lines[@lines.size - 1].pass {
      <PassBracket
        pairing={pairing}
        pass={pass}
        xs={@lines.filter(line => line.pass == pass).map(line => x_of(line, @middle))}
      />
    }
  </svg>
}

// The spreader's is drawn as an outline, so that both show when they run in the same marks.
view Axle(route: Route) {
  (half_axle, tire) = (units(route.machine.wheel_spacing) / 2.0, units(route.machine.tire))
  height = if route.kind == :sprayer { 164 } else { 126 }

  <g class="axle-{route.kind.name}">
    inner = half_axle - tire / 2.0
    <path class="axle" d="M {-inner} {30 - height} H {inner}"/>
    for side in [-1, 1] {
      x = F64(side) * half_axle
      <rect class="tire" x={x - tire / 2.0} y={-height} width={tire} height={height} rx="9"/>
      if route.kind == :sprayer {
        for lug in 0..7 {
          <path
            class="lug"
            d="M {x - tire / 2.0 + 5.0} {-10 - 22 * lug} l {tire / 2.0 - 5.0} -13 l {tire / 2.0 - 5.0} 13"
          />
        }
      }
    }
    <text class="axle-name" y={21 - height}>{route.kind.label}</text>
  </g>
}

view Plant(line: Line, x: F64) {
  <g class="line-{line.growth.name}" transform="translate({x} 0)">
    if line.growth is :sown | :run_over {
      // No two neighbors lean quite the same way.
      <g class="plant" transform="rotate({line.number * 5 % 7 - 3})">
        <path d="M 0 0 V -46 M 0 -4 Q -2 -24 -10 -32 M 0 -10 Q 2 -28 10 -38"/>
        <ellipse cy={-52 - line.number % 3} rx="3" ry="10"/>
      </g>
    }
    if line.growth != :sown {
      <rect class="tag" x="-10" y="7" width="20" height="19" rx="4"/>
    }
    <text y="21">{line.row}</text>
  </g>
}

view PassBracket(pairing: Pairing, pass: Int, xs: [F64]) {
  (some(from), some(to)) = (xs.first(), xs.last()) else return

  <path class="bracket" d="M {from - 8.0} 31 v 6 H {to + 8.0} v -6"/>
  if to - from > 90.0 {
    <text class="bracket-name" x={(from + to) / 2.0} y="56">
      "Rows of pass {words.pass_name(pairing.pattern.repeat.place_of(pass))}"
    </text>
  }
}
