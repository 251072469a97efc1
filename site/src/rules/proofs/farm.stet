part of farm

// Count both widths in steps of their greatest common divisor. They can't both be even, so if the
// spacing is, the drill is some 2n + 1 steps wide, and then lane n is on a join.
proof fn even_steps_meet_a_join(spacing: LaneSpacing, drill: Drill) {
  spec step = spacing.gcd(drill.width)
  claim if spacing / step % 2 == 0 { is_on_a_join(drill.width / step / 2, spacing, drill) }

  (lane_steps, pass_steps) = (spacing / step, drill.width / step)
  if lane_steps % 2 != 0 { return }
  prove spacing % (2 * step) == 0
  prove pass_steps % 2 == 1
}

proof fn a_join_needs_even_steps(lane: Size, spacing: LaneSpacing, drill: Drill, step: Int) {
  require step > 0 and spacing % step == 0 and drill.width % step == 0
  require is_on_a_join(lane, spacing, drill)
  claim spacing / step % 2 == 0

  passes = (2 * lane + 1) * spacing / (2 * drill.width)
  prove (2 * lane + 1) * (spacing / step) * step == 2 * passes * (drill.width / step) * step
}
