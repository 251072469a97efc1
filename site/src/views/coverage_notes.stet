// The misses and overlaps in figures, and a key to the field's colors.
import ../rules/coverage
import ../rules/farm { Layout }
import ../rules/lanes { Route }
import ../words { meters }

pub view CoverageNotes(layout: Layout) {
  <dl class="coverage">
    for route in layout.routes key route.kind.name {
      <div class="notes-{route.kind.name}">
        <dt>"{meters(route.machine.width)} {route.kind.name}, in {lanes_taken(route)}"</dt>
        <dd>"{between_trips(route)}{at_the_edge(coverage.overhang(layout.sowing, route))}"</dd>
      </div>
    }
  </dl>
}

pub view Key(has_circuits: Bool) {
  <ul class="key" aria-label="Key">
    <li class="key-sown">"Drill passes"</li>
    <li class="key-unsown">"Unsown tramline"</li>
    if has_circuits { <li class="key-extra">"Unsown extra row"</li> }
    <li class="key-run-over">"Crop in a wheel's way"</li>
    <li class="key-miss">"Miss"</li>
    <li class="key-overlap">"Overlap"</li>
  </ul>
}

fn lanes_taken(route: Route) -> Text {
  if route.stride == 1 { "every lane" } else { "1 lane of every {route.stride}" }
}

fn between_trips(route: Route) -> Text {
  (overlap, apart) = (coverage.overlap(route), coverage.between_trips(route))
  if overlap == 0 { return "Each trip meets the next, with no miss or overlap." }
  verb = if overlap > 0 { "Overlaps" } else { "Misses" }
  percent = 100.0 * F64(overlap.abs()) / F64(apart)
  "{verb} {meters(overlap.abs())} in every {meters(apart)}, or {percent.to_fixed(1)}% of the ground."
}

fn at_the_edge(overhang: Int) -> Text {
  if overhang > 0 {
    return " Its first trip reaches {meters(overhang)} past the edge."
  }

  if overhang < 0 { " Its first trip leaves {meters(-overhang)} along the edge." } else { "" }
}
