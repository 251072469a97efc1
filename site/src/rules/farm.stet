// A member's machines and choices, and how those lay out a field with a given drill.
import json { Json }
import ./lanes { LaneSpacing, Route, Stride }
import ./machines { Drill, Kind, Machine, Margin }
import ./sowing { Side, Sowing }

part proofs/farm

pub const max_name_bytes = 160
pub type Name = Text where it.size <= max_name_bytes

// How far apart the lanes are. The last two round the sprayer's width to whole drill passes, which
// takes fewer shut-offs, at the price of spraying some ground twice or not at all.
pub table Spacing | label: Str {
  sprayer         | "the sprayer's width"
  spreader        | "the spreader's width"
  passes_under    | "whole passes, rounded down"
  passes_over     | "whole passes, rounded up"
}

pub type Opening = automatic | full | half

pub data Farm {
  name: Name,
  sprayer: Machine,
  spreader: Machine,
  // The spreader's sizes are kept while it's switched off, in case it's switched on again.
  has_spreader: Bool = true,
  margin: Margin = 20,
  spacing: Spacing = :sprayer,
  opening: Opening = :automatic,
  edge: Side = :left,
  // The rows to latch open, including those whose latch waits. With no rows it's none, and isn't
  // saved.
  latches: List<Int>? = none,
}

Farm is Json

pub fn Farm.has_latch(self, row: Int) -> Bool { @latches is some(rows) and rows.has(row) }

pub fn Farm.toggle_latch(edit self, row: Int) {
  claim identical(self, Farm { ..old self, latches: @latches })
  claim every other: Int {
    @has_latch(other) == ((old self).has_latch(other) != (other == row))
  }

  var rows: List<Int> = @latches else []
  if rows.has(row) { rows.retain(other => other != row) } else { rows.push(row) }
  @latches = if rows.is_empty() { none } else { rows.sorted() }
}

// One farm's field under one drill. The machines' use of the lanes repeats every `cycle` lanes.
pub type Layout {
  pub readonly sowing: Sowing,
  pub readonly spacing: LaneSpacing,
  pub readonly cycle: Stride,
  pub readonly routes: List<Route>,
}
  claim @sowing.drill.width <= 2 * @spacing
  claim every route in @routes {
    route.spacing == @spacing and (route.stride == 1 or route.stride == @cycle)
  }

// No other stride brings a machine's trips nearer to its width apart, and no shorter one as near.
spec fn has_nearest_stride(route: Route) -> Bool {
  error = (route.stride * route.spacing - route.machine.width).abs()
  every other: Int {
    other_error = (other * route.spacing - route.machine.width).abs()
    if other >= route.stride { error <= other_error } else if other >= 1 { error < other_error }
  }
}

pub fn Farm.layout(self, drill: Drill) -> Layout {
  // No machine is left out, so no wheel is.
  claim result.routes.size == if @has_spreader { 2 } else { 1 }
  claim result.routes[0].machine == @sprayer
  claim if @has_spreader { result.routes[1].machine == @spreader }
  claim every route in result.routes { route.margin == @margin }
  claim result.sowing.drill == drill and result.sowing.edge == @edge
  claim result.spacing == @lane_spacing(drill)
  claim result.sowing.has_half_pass == @opens_with_half_pass(drill)

  // The machine that the lanes are spaced for takes them all, so no lane is left bare for nothing.
  spec leader = if @has_spreader and @spacing == :spreader { 1 } else { 0 }
  claim every i, route in result.routes {
    if i == leader { route.stride == 1 } else { has_nearest_stride(route) }
  }

  spacing = @lane_spacing(drill)
  sowing = Sowing { drill, has_half_pass: @opens_with_half_pass(drill), edge: @edge }
  sprayer = @route(:sprayer, spacing)
  if not @has_spreader {
    return Layout { sowing, spacing, cycle: 1, routes: [sprayer] }
  }

  spreader = @route(:spreader, spacing)
  cycle = max(sprayer.stride, spreader.stride)
  Layout { sowing, spacing, cycle, routes: [sprayer, spreader] }
}

// The spacings that this farm can choose from.
pub fn Farm.spacings(self) -> List<Spacing> {
  Spacing.all.filter(spacing => @has_spreader or spacing != :spreader)
}

pub fn Farm.spacing_in_use(self) -> Spacing {
  if @spacing == :spreader and not @has_spreader { :sprayer } else { @spacing }
}

pub fn Farm.lane_spacing(self, drill: Drill) -> LaneSpacing {
  spec is_whole_passes = result % drill.width == 0
  claim match @spacing {
    :sprayer => result == @sprayer.width
    :spreader => result == if @has_spreader { @spreader.width } else { @sprayer.width }
    :passes_under if @sprayer.width < drill.width => result == drill.width
    :passes_under => is_whole_passes and result <= @sprayer.width < result + drill.width
    :passes_over => is_whole_passes and result - drill.width < @sprayer.width <= result
  }

  match @spacing {
    :sprayer | :spreader => @machine(@leader()).width
    :passes_under => max(1, @sprayer.width / drill.width) * drill.width
    :passes_over => @sprayer.width.ceil_div(drill.width) * drill.width
  }
}

// Left to itself, a farm opens with a half pass if a lane would otherwise be centered on the join
// of two passes, where any slip in steering would spoil the gap between its tramlines.
pub fn Farm.opens_with_half_pass(self, drill: Drill) -> Bool {
  claim result == match @opening {
    :full => false
    :half => true
    :automatic => any lane: Size { is_on_a_join(lane, @lane_spacing(drill), drill) }
  }

  if @opening != :automatic { return @opening == :half }
  spacing = @lane_spacing(drill)
  step = spacing.gcd(drill.width)
  proof even_steps_meet_a_join(spacing, drill)
  prove every lane: Size {
    if is_on_a_join(lane, spacing, drill) { spacing / step % 2 == 0 }
  } by {
    a_join_needs_even_steps(lane, spacing, drill, step)
  }

  spacing / step % 2 == 0
}

// Whether the middle of a lane is a whole number of full passes from the edge.
spec fn is_on_a_join(lane: Int, spacing: Int, drill: Drill) -> Bool {
  (2 * lane + 1) * spacing % (2 * drill.width) == 0
}

fn Farm.machine(self, kind: Kind) -> Machine {
  if kind == :sprayer { @sprayer } else { @spreader }
}

// The machine that the lanes are laid out for.
fn Farm.leader(self) -> Kind {
  if @spacing_in_use() == :spreader { :spreader } else { :sprayer }
}

// The leader takes every lane. The other skips as many as bring it nearest to its own width, and in
// a tie it overlaps rather than misses.
fn Farm.route(self, kind: Kind, spacing: LaneSpacing) -> Route {
  machine = @machine(kind)
  nearest = (2 * machine.width + spacing - 1) / (2 * spacing)
  stride = if kind == @leader() { 1 } else { max(1, nearest) }
  Route { kind, machine, margin: @margin, spacing, stride }
}
