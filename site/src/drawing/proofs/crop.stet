part of crop

// `lane_reach` takes in all that a lane's own wheels hit, and nothing that another lane's do.
proof fn the_reach_is_right(layout: Layout, lane: Int, line: Int) {
  require 0 <= lane <= Int.max_value()
  claim is_hit_from(layout, lane, line) == (is_near(layout, lane, line) and is_hit(layout, line))

  prove every route in layout.routes {
    every other: Int {
      if is_near(layout, lane, line) and axle_hits(layout.sowing, route, other, line) {
        other == lane
      }
    }
  }
}

proof fn an_incompatible_farm_has_a_blocked_lane(pairing: Pairing) {
  claim pairing.pattern.is_compatible()
    or any lane in 0..distinct_lanes(pairing) { is_blocked(pairing, lane) }

  if pairing.pattern.passes.first_where(it => not it.run_over.is_empty()) is some(listed) {
    crop_in_the_way_blocks_a_lane(pairing, listed.number, listed.run_over[0])
  }
}

proof fn crop_in_the_way_blocks_a_lane(pairing: Pairing, pass: Int, row: Int) {
  require 0 <= pass <= pairing.pattern.repeat.passes
  require is_under_a_wheel(pairing.layout, pass, row) and not pairing.fitted.has(row)
  claim any lane in 0..distinct_lanes(pairing) { is_blocked(pairing, lane) }

  (sowing, spacing, repeat) =
    (pairing.layout.sowing, pairing.layout.spacing, pairing.pattern.repeat)
  (width, rows) = (sowing.drill.width, sowing.drill.rows)
  line = sowing.line_of(pass, row) else return
  line_at = (2 * line + 1) * width + lane_shift(sowing)
  lane = line_at / (2 * spacing * rows)
  prove every route in pairing.layout.routes {
    ever_hits(sowing, route, line) == (route.takes(lane) and axle_hits(sowing, route, lane, line))
  } by {
    only_the_nearest_lane_hits(sowing, route, line, lane)
  }

  prove is_hit_from(pairing.layout, lane, line)
  prove is_blocked(pairing, lane)
  the_reach_is_right(pairing.layout, lane, line)

  half_passes = 2 * repeat.passes + Int(sowing.has_half_pass)
  prove 2 * line + 1 < half_passes * rows
  prove line_at < half_passes * width * rows
  prove ((2 * lane + 1) * spacing - 2 * lane_reach) * rows < half_passes * width * rows
  prove (2 * lane + 1) * spacing - 2 * lane_reach < half_passes * width
  prove 0 <= lane < distinct_lanes(pairing)
}

proof fn a_marked_lane_repeats(pairing: Pairing, lane: u32) {
  spec first = Int(lane) % pairing.pattern.repeat.lanes

  require pairing.pattern.is_compatible() and is_marked(pairing, first)

  claim is_marked(pairing, lane)

  (layout, drill, repeat) = (pairing.layout, pairing.layout.sowing.drill, pairing.pattern.repeat)
  repeats = Int(lane) / repeat.lanes
  lines_apart = repeats * repeat.passes * drill.rows
  prove lines_apart * drill.width == (Int(lane) - first) * layout.spacing * drill.rows
  prove every line: Int {
    if is_hit_from(layout, first, line) { is_hit_from(layout, lane, line + lines_apart) }
  }

  prove every line: Int {
    if is_hit_from(layout, lane, line) { pairing.fitted.has(layout.sowing.row_on(line)) }
  } by {
    a_compatible_farm_closes_what_is_hit(pairing, line)
  }
}

proof fn a_compatible_farm_closes_what_is_hit(pairing: Pairing, line: Size) {
  require pairing.pattern.is_compatible() and is_hit(pairing.layout, line)
  claim pairing.fitted.has(pairing.layout.sowing.row_on(line))

  (pass, row) = pairing.layout.sowing.sower_of(line)
  every_pass_is_a_copy(pairing.layout, pass, row)
  prove not pairing.pattern.pass(pairing.pattern.repeat.place_of(pass)).run_over.has(row)
}
