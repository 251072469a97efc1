// One tab for each farm, with its verdict.
import icons { Icon }
import widgets/tabs
import ../drawing/crop
import ../rules/coverage
import ../rules/pairing { Pairing }
import ../rules/plan { max_farms }
import ../session
import ../words

pub view FarmTabs() {
  live indexes = List.filled_by(session.pairings.size, i => Int(i))
  live is_full = session.pairings.size >= max_farms

  fn add_farm() {
    session.add_farm()
    Window.focus("farm-name")
  }

  <header class="section-head">
    <h2 id="tally" class="tally">
      "A {words.meters(session.drill.width)} drill with {session.fitted.size.with_noun("shut-off", "shut-offs")}"
      " suits {session.suited} of {session.pairings.size.with_noun("farm", "farms")}"
    </h2>
    if session.is_example {
      <small class="example-note wide-only">"These are examples. Change them to your own."</small>
    }
    <button class="small" disabled={@is_full} on.click={add_farm()}>
      if @is_full { "{max_farms} farms is the most" } else { <Icon name={icons.plus}/>"Add a farm" }
    </button>
  </header>
  <tabs.Tabs
    id="farms"
    class="farm-tabs"
    aria-label="Farms"
    items={@indexes}
    selected={session.farm_index}
    on.select={session.select_farm(value)}
  >
    view label(index) { <FarmLabel index={index}/> }
  </tabs.Tabs>
}

view FarmLabel(index: Int) {
  pairing = session.pairings.get(index) else return

  <strong>{session.plan.name_of(index)}</strong>
  <small>
    {pairing.layout.routes.map(route => words.meters(route.machine.width)).join(" and ")}
  </small>
  if pairing.pattern.is_compatible() {
    <span class="status success">"Compatible{caveats(pairing)}"</span>
  } else {
    <span class="status danger">"Not compatible"</span>
  }
}

// The verdict is only about wheels, so these keep it from hiding any other fault.
fn caveats(pairing: Pairing) -> Text {
  (sowing, routes) = (pairing.layout.sowing, pairing.layout.routes)
  var text = ""
  if routes.any(route => coverage.overlap(route) < 0) {
    text.add(", misses")
  } else if routes.any(route => coverage.overlap(route) > 0) {
    text.add(", overlaps")
  }

  if crop.first_unmarked_lane(pairing) is not none { text.add(", unmarked lanes") }
  if routes.any(route => coverage.is_past_the_edge(sowing, route)) { text.add(", past the edge") }
  if pairing.loss() > 0 { text.add(", extra rows") }
  text
}
