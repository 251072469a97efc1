part of crop

// `lane_reach` takes in all that a lane's own wheels hit, and nothing that another lane's do.
proof fn the_reach_is_right(layout: Layout, lane: Int, line: Int) {
  require 0 <= lane <= Int.max_value()
  claim is_hit_from(layout, lane, line) == (is_near(layout, lane, line) and is_hit(layout, line))

  prove every route in layout.routes {
    every other: Int {
      if is_near(layout, lane, line) and axle_hits(layout.sowing, route, other, line) {
        other == lane
      }
    }
  }
}

proof fn an_incompatible_farm_has_a_blocked_lane(plan: Plan) {
  claim plan.pattern.is_compatible()
    or any lane in 0..distinct_lanes(plan) { is_blocked(plan, lane) }

  if plan.pattern.passes.first_where(it => not it.run_over.is_empty()) is some(listed) {
    crop_in_the_way_blocks_a_lane(plan, listed.number, listed.run_over[0])
  }
}

proof fn crop_in_the_way_blocks_a_lane(plan: Plan, pass: Int, row: Int) {
  require 0 <= pass <= plan.pattern.repeat.passes
  require is_under_a_wheel(plan.layout, pass, row) and not plan.fitted.has(row)
  claim any lane in 0..distinct_lanes(plan) { is_blocked(plan, lane) }

  (sowing, spacing, repeat) = (plan.layout.sowing, plan.layout.spacing, plan.pattern.repeat)
  (width, rows) = (sowing.drill.width, sowing.drill.rows)
  line = sowing.line_of(pass, row) else return
  line_at = (2 * line + 1) * width + lane_shift(sowing)
  lane = line_at / (2 * spacing * rows)
  prove every route in plan.layout.routes {
    ever_hits(sowing, route, line) == (route.takes(lane) and axle_hits(sowing, route, lane, line))
  } by {
    only_the_nearest_lane_hits(sowing, route, line, lane)
  }

  prove is_hit_from(plan.layout, lane, line)
  prove is_blocked(plan, lane)
  the_reach_is_right(plan.layout, lane, line)

  half_passes = 2 * repeat.passes + Int(sowing.has_half_pass)
  prove 2 * line + 1 < half_passes * rows
  prove line_at < half_passes * width * rows
  prove ((2 * lane + 1) * spacing - 2 * lane_reach) * rows < half_passes * width * rows
  prove (2 * lane + 1) * spacing - 2 * lane_reach < half_passes * width
  prove 0 <= lane < distinct_lanes(plan)
}

proof fn a_marked_lane_repeats(plan: Plan, lane: u32) {
  spec first = Int(lane) % plan.pattern.repeat.lanes

  require plan.pattern.is_compatible() and is_marked(plan, first)

  claim is_marked(plan, lane)

  (layout, drill, repeat) = (plan.layout, plan.layout.sowing.drill, plan.pattern.repeat)
  repeats = Int(lane) / repeat.lanes
  lines_apart = repeats * repeat.passes * drill.rows
  prove lines_apart * drill.width == (Int(lane) - first) * layout.spacing * drill.rows
  prove every line: Int {
    if is_hit_from(layout, first, line) { is_hit_from(layout, lane, line + lines_apart) }
  }

  prove every line: Int {
    if is_hit_from(layout, lane, line) { plan.fitted.has(layout.sowing.row_on(line)) }
  } by {
    a_compatible_farm_closes_what_is_hit(plan, line)
  }
}

proof fn a_compatible_farm_closes_what_is_hit(plan: Plan, line: Size) {
  require plan.pattern.is_compatible() and is_hit(plan.layout, line)
  claim plan.fitted.has(plan.layout.sowing.row_on(line))

  (pass, row) = plan.layout.sowing.sower_of(line)
  every_pass_is_a_copy(plan.layout, pass, row)
  prove not plan.pattern.pass(plan.pattern.repeat.place_of(pass)).run_over.has(row)
}
