// Whether the selected farm is compatible, and if it isn't, why and what would mend it.
import icons { Icon }
import ../drawing/crop
import ../rules/plan { Plan }
import ../rules/coverage
import ../rules/farm { Layout, Spacing }
import ../rules/lanes { Route }
import ../rules/pairing { Pairing }
import ../rules/remedies { Remedy, remedies }
import ../session
import ../words

pub view Verdict(pairing: Pairing) {
  live is_compatible = pairing.pattern.is_compatible()

  <div class="verdict" class.bad={not @is_compatible} tabindex="-1">
    <Icon name={if @is_compatible { icons.circle_check } else { icons.octagon_x }}/>
    <p role="status">
      if @is_compatible {
        <strong>"Compatible. "</strong>
        "Every wheel runs in an unsown lane, through the full repeat of {pairing.pattern.repeat.passes} passes."
        if crop.first_unmarked_lane(pairing) is some(lane) {
          <b>" But there are unmarked lanes, starting with lane {lane + 1}. "</b>
          "The wheels fit between the rows there, so no row closes, and the driver has nothing to steer by."
        }
        if pairing.loss() > 0 {
          " The circuits also close extra rows, for a loss of "
          <b class="loss">{words.loss(pairing.loss())}</b>
          "."
        }
      } else {
        <strong>"Not compatible. "</strong>
        "There's crop in the wheels' way, since the drill has no shut-off on {words.rows(pairing.missing)}."
      }
    </p>
    if not @is_compatible { <Remedies pairing={pairing}/> }
  </div>
}

view Remedies(pairing: Pairing) {
  live found = remedies(session.unnamed, session.farm_index)

  <div class="remedies" role="group" aria-label="Ways to make it fit">
    <span>"To make it fit:"</span>
    for remedy in @found key (remedy.reworked_farm()?.lane_spacing(session.drill) else 0) {
      <Offer
        label={label_of(remedy, pairing.layout)}
        costs={costs_of(remedy, pairing.layout)}
        after={remedy.applied_to(session.unnamed, session.farm_index)}
        on.choose={take_remedy(remedy)}
      />
    }
  </div>
}

fn take_remedy(remedy: Remedy) {
  index = session.farm_index
  session.change(it => it = remedy.applied_to(it, index))
}

// `after` is the plan as a remedy would leave it, which may be wired afresh.
view Offer(label: Str, costs: Str, after: Plan, on.choose) {
  live worst = after.worst_loss().map(loss => words.loss(loss))

  // With other figures it's another button, which a click that's under way mustn't press.
  <button key="{label} {costs} {@worst else ""}" class="plain remedy" on.click={on.choose()}>
    <b>{label}</b>
    <small>{costs}</small>
    if @worst is some(loss) {
      <small class="worst">"Worst loss at a compatible farm: {loss}"</small>
    }
  </button>
}

// `before` is the farm's layout as it stands.
pub fn label_of(remedy: Remedy, before: Layout) -> Text {
  match remedy.change {
    :fit_more(rows) => "Fit {rows.size.with_noun("more shut-off", "more shut-offs")}"
    :rework(farm) => what_changes(before, farm.layout(before.sowing.drill), farm.spacing)
  }
}

pub fn costs_of(remedy: Remedy, before: Layout) -> Text {
  match remedy.change {
    :fit_more(_) =>
      "{remedy.count_in_all else panic("it takes more")} in all{past_the_edge(before)}"
    :rework(farm) => {
      after = farm.layout(before.sowing.drill)
      "{in_all(remedy)}{what_it_costs(after.routes)}{past_the_edge(after)}"
    }
  }
}

fn what_changes(before: Layout, after: Layout, spacing: Spacing) -> Text {
  pass = if after.sowing.has_half_pass { "a half pass" } else { "a full pass" }
  opening = if after.sowing.has_half_pass == before.sowing.has_half_pass {
    ""
  } else {
    ", opening with {pass}"
  }

  from_edge = if after.sowing.edge == before.sowing.edge {
    ""
  } else {
    ", with the edge on the {after.sowing.edge.name}"
  }

  if after.spacing != before.spacing {
    return "Lanes every {words.meters(after.spacing)}{opening}{from_edge}"
  }

  // The lanes stay where they are, but a machine starts or stops skipping some.
  if after.cycle != before.cycle {
    return "Lanes every {words.meters(after.spacing)}, {spacing.label}{opening}{from_edge}"
  }

  "Open with {pass}{from_edge}"
}

fn in_all(remedy: Remedy) -> Text {
  count = remedy.count_in_all else return ""
  "{count.with_noun("shut-off", "shut-offs")} in all, "
}

fn what_it_costs(routes: [Route]) -> Text {
  faults = routes.filter_map(fault_of)
  if faults.is_empty() { "no miss or overlap" } else { faults.join(", ") }
}

fn fault_of(route: Route) -> Text? {
  overlap = coverage.overlap(route)
  if overlap == 0 { return none }
  "{route.kind.name} {if overlap > 0 { "overlaps" } else { "misses" }} {words.meters(overlap.abs())}"
}

fn past_the_edge(layout: Layout) -> Text {
  var text = ""
  for route in layout.routes {
    if not coverage.is_past_the_edge(layout.sowing, route) { continue }
    overhang = coverage.overhang(layout.sowing, route)
    text.add(", {route.kind.name} reaches {words.meters(overhang)} past the edge")
  }

  text
}
