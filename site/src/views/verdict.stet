// Whether the selected farm is compatible, and if it isn't, why and what would mend it.
import icons { Icon }
import ../drawing/crop
import ../rules/plan { Plan }
import ../rules/coverage
import ../rules/farm { Farm, Layout, Spacing }
import ../rules/lanes { Route }
import ../rules/pairing { Pairing }
import ../rules/remedies { Remedy, remedies }
import ../session
import ../words

pub view Verdict(pairing: Pairing) {
  live is_compatible = pairing.pattern.is_compatible()

  <div class="verdict" class.bad={not @is_compatible} tabindex="-1">
    <Icon name={if @is_compatible { icons.circle_check } else { icons.octagon_x }}/>
    <p role="status">
      if @is_compatible {
        <strong>"Compatible. "</strong>
        "Every wheel runs in an unsown lane, through the full repeat of {pairing.pattern.repeat.passes} passes."
        if crop.first_unmarked_lane(pairing) is some(lane) {
          <b>" But there are unmarked lanes, starting with lane {lane + 1}. "</b>
          "The wheels fit between the rows there, so no row closes, and the driver has nothing to steer by."
        }
        if pairing.loss() > 0 {
          " The circuits also close extra rows, for a loss of "
          <b class="loss">{words.loss(pairing.loss())}</b>
          "."
        }
      } else {
        <strong>"Not compatible. "</strong>
        "There's crop in the wheels' way, since the drill has no shut-off on {words.rows(pairing.missing)}."
      }
    </p>
    if not @is_compatible { <Remedies pairing={pairing}/> }
  </div>
}

view Remedies(pairing: Pairing) {
  live changes = remedies(session.unnamed, session.farm_index)

  <div class="remedies" role="group" aria-label="Ways to make it fit">
    <span>"To make it fit:"</span>
    <Offer
      label="Fit {pairing.missing.size.with_noun("more shut-off", "more shut-offs")}"
      costs="{session.fitted.size + pairing.missing.size} in all{past_the_edge(pairing.layout)}"
      after={with_shut_offs(session.unnamed, pairing.missing)}
      on.choose={session.change(it => it.add_shut_offs(pairing.missing))}
    />
    for remedy in @changes key remedy.farm.lane_spacing(session.drill) {
      layout = remedy.farm.layout(session.drill)
      <Offer
        label={what_changes(pairing.layout, layout, remedy.farm.spacing)}
        costs="{in_all(remedy)}{what_it_costs(layout.routes)}{past_the_edge(layout)}"
        after={session.unnamed.with_farm(session.farm_index, remedy.farm)}
        on.choose={take_remedy(remedy)}
      />
    }
  </div>
}

// Remedies are found without the farms' names, so that typing one starts no search.
fn take_remedy(remedy: Remedy) {
  session.change_farm(it => it = Farm { ..copy remedy.farm, name: it.name })
}

fn with_shut_offs(take plan: Plan, rows: [Int]) -> Plan {
  plan.add_shut_offs(rows)
  plan
}

// `after` is the plan as a remedy would leave it, which may be wired afresh.
view Offer(label: Str, costs: Str, after: Plan, on.choose) {
  live unnamed = after.unnamed()
  live worst = @unnamed.worst_loss().map(loss => words.loss(loss))

  // With other figures it's another button, which a click that's under way mustn't press.
  <button key="{label} {costs} {@worst else ""}" class="plain remedy" on.click={on.choose()}>
    <b>{label}</b>
    <small>{costs}</small>
    if @worst is some(loss) {
      <small class="worst">"Worst loss at a compatible farm: {loss}"</small>
    }
  </button>
}

fn what_changes(before: Layout, after: Layout, spacing: Spacing) -> Text {
  pass = if after.sowing.has_half_pass { "a half pass" } else { "a full pass" }
  opening = if after.sowing.has_half_pass == before.sowing.has_half_pass {
    ""
  } else {
    ", opening with {pass}"
  }

  from_edge = if after.sowing.edge == before.sowing.edge {
    ""
  } else {
    ", with the edge on the {after.sowing.edge.name}"
  }

  if after.spacing != before.spacing {
    return "Lanes every {words.meters(after.spacing)}{opening}{from_edge}"
  }

  // The lanes stay where they are, but a machine starts or stops skipping some.
  if after.cycle != before.cycle {
    return "Lanes every {words.meters(after.spacing)}, {spacing.label}{opening}{from_edge}"
  }

  "Open with {pass}{from_edge}"
}

fn in_all(remedy: Remedy) -> Text {
  count = remedy.shut_offs else return ""
  "{count.with_noun("shut-off", "shut-offs")} in all, "
}

fn what_it_costs(routes: [Route]) -> Text {
  faults = routes.filter_map(fault_of)
  if faults.is_empty() { "no miss or overlap" } else { faults.join(", ") }
}

fn fault_of(route: Route) -> Text? {
  overlap = coverage.overlap(route)
  if overlap == 0 { return none }
  "{route.kind.name} {if overlap > 0 { "overlaps" } else { "misses" }} {words.meters(overlap.abs())}"
}

fn past_the_edge(layout: Layout) -> Text {
  var text = ""
  for route in layout.routes {
    if not coverage.is_past_the_edge(layout.sowing, route) { continue }
    overhang = coverage.overhang(layout.sowing, route)
    text.add(", {route.kind.name} reaches {words.meters(overhang)} past the edge")
  }

  text
}
