// What a remedy's button says. `before` is always the farm's layout as it stands.
import ../rules/coverage
import ../rules/farm { Layout, Spacing }
import ../rules/lanes { Route }
import ../rules/remedies { Remedy }
import ../words

pub fn label_of(remedy: Remedy, before: Layout) -> Text {
  match remedy.change {
    :fit_more(rows) => "Fit {rows.size.with_noun("more shut-off", "more shut-offs")}"
    :rework(farm) => what_changes(before, farm.layout(before.sowing.drill), farm.spacing)
  }
}

pub fn costs_of(remedy: Remedy, before: Layout) -> Text {
  reworked = remedy.reworked_farm()?.layout(before.sowing.drill)
  var costs = List<Text>()
  if remedy.count_in_all is some(count) {
    // The label of "Fit more shut-offs" has already said what's being counted.
    counted = if reworked is none { "{count}" } else { count.with_noun("shut-off", "shut-offs") }
    costs.push("{counted} in all")
  }

  if reworked is some(after) { costs.push(misses_and_overlaps(after.routes)) }
  (costs + past_the_edge(reworked else before)).join(", ")
}

fn what_changes(before: Layout, after: Layout, spacing: Spacing) -> Text {
  pass = if after.sowing.has_half_pass { "a half pass" } else { "a full pass" }
  opening = if after.sowing.has_half_pass == before.sowing.has_half_pass {
    ""
  } else {
    ", opening with {pass}"
  }

  from_edge = if after.sowing.edge == before.sowing.edge {
    ""
  } else {
    ", with the edge on the {after.sowing.edge.name}"
  }

  if after.spacing != before.spacing {
    return "Lanes every {words.meters(after.spacing)}{opening}{from_edge}"
  }

  // The lanes stay where they are, but a machine starts or stops skipping some.
  if after.cycle != before.cycle {
    return "Lanes every {words.meters(after.spacing)}, {spacing.label}{opening}{from_edge}"
  }

  "Open with {pass}{from_edge}"
}

fn misses_and_overlaps(routes: [Route]) -> Text {
  faults = routes.filter_map(fault_of)
  if faults.is_empty() { "no miss or overlap" } else { faults.join(", ") }
}

fn fault_of(route: Route) -> Text? {
  overlap = coverage.overlap(route)
  if overlap == 0 { return none }
  "{route.kind.name} {if overlap > 0 { "overlaps" } else { "misses" }} {words.meters(overlap.abs())}"
}

fn past_the_edge(layout: Layout) -> List<Text> {
  layout.routes.filter(route => coverage.is_past_the_edge(layout.sowing, route)).map(route => {
    overhang = coverage.overhang(layout.sowing, route)
    "{route.kind.name} reaches {words.meters(overhang)} past the edge"
  })
}
