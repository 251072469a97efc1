// The field from above: the drill's passes, the tramlines, and the machines at work in them.
import ../drawing/crop
import ../drawing/field_map { Band, FieldMap, Lane, Stretch, Strip, units }
import ../rules/pairing { Pairing }
import ../words
import ./clicks { PointerHolder }
import ./field_work { Hatching, Work }

const crop_top = 46.0
const work_top = 82.0
const crop_bottom = 316.0

pub view Field(pairing: Pairing, stretch: Stretch, chosen_lane: Int, on.choose: Int) {
  live map = FieldMap(pairing, stretch)
  live width = stretch.x(stretch.to)

  <svg
    class="field"
    viewBox="-14 0 {@width + 14.0} 368"
    role="img"
    aria-label="The field from above"
  >
    <rect class="soil" x="-14" width={@width + 14.0} height="368"/>
    for strip in @map.strips {
      <Turn strip={strip} drill_width={units(pairing.layout.sowing.drill.width)}/>
    }
    for strip in @map.strips {
      <Stripe band={strip.band} class={if strip.heads_up { "strip up" } else { "strip down" }}/>
    }
    <RowTexture gap={crop.line_gap(pairing) / 100.0} offset={units(stretch.from)} width={@width}/>
    for i, band in @map.unsown key i { <Stripe band={band} class="unsown"/> }
    for i, band in @map.extra key i { <Stripe band={band} class="extra"/> }
    for i, band in @map.run_over key i { <Stripe band={band} class="run-over"/> }
    for strip in @map.strips { <PassLabel strip={strip}/> }
    if stretch.from == 0 { <Hedge/> }
    <Hatching/>
    share = (crop_bottom - work_top) / F64(pairing.layout.routes.size)
    for i, route in pairing.layout.routes key i {
      <Work
        sowing={pairing.layout.sowing}
        route={route}
        stretch={stretch}
        top={work_top + F64(i) * share + 50.0}
        depth={share - 58.0}
      />
    }
    for lane in @map.lanes {
      <Pin
        lane={lane}
        picture_width={@width}
        class.chosen={lane.number == chosen_lane}
        on.click={on.choose(lane.number)}
      />
    }
    <Ruler stretch={stretch}/>
  </svg>
}

view Stripe(band: Band, ...rect) {
  <rect x={band.x} y={crop_top} width={band.width} height={crop_bottom - crop_top} .../>
}

// A fine furrow between each line of crop and the next.
view RowTexture(gap: F64, offset: F64, width: F64) {
  <pattern
    id="furrows"
    patternUnits="userSpaceOnUse"
    x={-offset - gap * 0.15}
    width={gap}
    height="40"
  >
    <rect class="furrow" width={gap * 0.3} height="40"/>
  </pattern>
  <Stripe band={Band { x: 0.0, width }} fill="url(#furrows)"/>
}

// The drill's turn on the headland, from this pass into the next.
view Turn(strip: Strip, drill_width: F64) {
  across = (strip.band.width + drill_width) / 2.0
  (y, sweep) = if strip.heads_up { (crop_top, 1) } else { (crop_bottom, 0) }

  <path class="turn" d="M {strip.band.middle()} {y} a {across / 2.0} 15 0 0 {sweep} {across} 0"/>
}

view PassLabel(strip: Strip) {
  <g transform="translate({strip.band.middle()} {crop_top + 17.0})">
    <rect class="pass-plate" x="-8" y="-12" width="16" height="27" rx="5"/>
    <text class="pass-number">{words.pass_name(strip.place)}</text>
    <path
      class="heading"
      d="M -3.5 2 L 0 -2 L 3.5 2"
      transform="translate(0 8) rotate({if strip.heads_up { 0 } else { 180 }})"
    />
  </g>
}

// A pin is a shortcut for the pointer. The keyboard chooses a lane with the close-up's buttons.
view Pin(lane: Lane, picture_width: F64, ...g) {
  <PointerHolder class="pin" role="presentation" class.blocked={not lane.is_clear} ...>
    <path class="point" d="M {lane.x - 6.0} 26 h 12 l -6 11 Z"/>
    <g transform="translate({min(lane.x, picture_width - 40.0)} 16)">
      <rect class="plate" x="-37" y="-11" width="74" height="22" rx="6"/>
      <path
        class="mark"
        d={if lane.is_clear { "M -31 0 l 3 3 l 5 -7" } else { "M -31 -3.5 l 7 7 m 0 -7 l -7 7" }}
      />
      <text x="7" y="4">"Lane {lane.number + 1}"</text>
    </g>
  </PointerHolder>
}

view Hedge() {
  for bush in 0..25 {
    <circle class="hedge" cx={-13 + bush % 2} cy={bush * 14} r={9 + bush % 3}/>
  }
}

view Ruler(stretch: Stretch) {
  <rect class="ruler" x="-14" y="342" width={stretch.x(stretch.to) + 14.0} height="26"/>
  for ten in stretch.from.ceil_div(10_000)..(stretch.to - 4000).ceil_div(10_000) {
    x = stretch.x(ten * 10_000)
    <path class="tick" d="M {x} 342 v 18"/>
    <text class="distance" x={x + 4.0} y="360">{words.meters(ten * 10_000)}</text>
  }
}
