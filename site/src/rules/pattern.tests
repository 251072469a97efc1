import ./farm { Farm, Opening, Spacing }
import ./helpers { drill_3m, drill_4m, farm_of }
import ./machines { Drill, Machine, Margin, RowSpacing, TireWidth, WheelSpacing }
import ./sowing { Side }

const every_row: List<Int> = List.filled_by(120, i => i + 1)

fn closures(drill: Drill, farm: Farm) -> List<Text> {
  closing =
    pattern_of(farm.layout(drill), every_row).passes.filter(pass => not pass.closed.is_empty())
  closing.map(pass => "{pass.number}: {pass.closed.map(row => "{row}").join(" ")}")
}

test "seven passes to a lane close the same rows both ways" {
  expect closures(drill_3m, farm_of(21_000)) == ["4: 4 5 6 19 20 21", "11: 4 5 6 19 20 21"]
}

test "a half pass brings the lane to the middle of pass 4" {
  expect closures(drill_3m, farm_of(24_000)) == ["4: 4 5 6 19 20 21"]
}

// The wheels are 90 cm to each side of the join, and the same end of the drill is there twice.
test "a lane on a join is made by the same rows, going and coming back" {
  farm = Farm { ..farm_of(24_000), opening: :full }
  expect closures(drill_3m, farm) == ["4: 7 8 9", "5: 7 8 9"]
  expect closures(drill_3m, Farm { ..farm, edge: :right }) == ["4: 16 17 18", "5: 16 17 18"]
}

// The lanes are at 9, 27, 45 and 63 m, which is 1 m or 3 m into a pass.
test "a 4 m drill and an 18 m sprayer close left, right, right, left" {
  expect closures(drill_4m, farm_of(18_000)) == [
    "2: 1", "3: 1 2 15 16 17",
    "7: 16 17 18 31 32", "8: 32",
    "11: 32", "12: 16 17 18 31 32",
    "16: 1 2 15 16 17", "17: 1",
  ]
}

test "one missing shut-off, first needed late in the repeat, is enough to be incompatible" {
  layout = farm_of(18_000).layout(drill_4m)
  expect pattern_of(layout, [1, 2, 15, 16, 17, 18, 31, 32]).is_compatible()
  expect not pattern_of(layout, [1, 2, 15, 16, 17, 31, 32]).is_compatible()
}

test "the spreader's wheels count too" {
  farm = farm_of(21_000, spreader: 21_000)
  wide_tires = Farm { ..farm, spreader: Machine { ..farm.spreader, tire: 480 } }
  expect pattern_of(farm.layout(drill_3m), [4, 5, 6, 19, 20, 21]).is_compatible()
  expect not pattern_of(wide_tires.layout(drill_3m), [4, 5, 6, 19, 20, 21]).is_compatible()
}

test "narrow tires that run between wide rows need no shut-off" {
  farm = Farm {
    ..farm_of(21_000),
    sprayer: Machine { width: 21_000, wheel_spacing: 2000, tire: 270 },
  }

  expect pattern_of(farm.layout(Drill { width: 3000, rows: 6 }), []).is_compatible()
}

type DrillTenths = Int where 20 <= it <= 120
type MachineTenths = Int where 90 <= it <= 540
data Sizes { tenths: MachineTenths, wheel_spacing: WheelSpacing, tire: TireWidth }

fn Sizes.machine(self) -> Machine {
  Machine { width: @tenths * 100, wheel_spacing: @wheel_spacing, tire: @tire }
}

// The ground that each wheel needs, found by driving each machine across the field.
fn wheel_marks(layout: Layout, field_width: F64) -> List<(F64, F64)> {
  var marks = List<(F64, F64)>()
  for route in layout.routes {
    // The extra is far less than any true gap, and only settles ties against rounding.
    reach = F64(route.machine.tire) / 2.0 + F64(route.margin) + 0.0001
    var middle = (F64(route.first_lane()) + 0.5) * F64(layout.spacing)
    while middle < field_width + 5000.0 {
      for sign in [-1.0, 1.0] {
        wheel = middle + sign * F64(route.machine.wheel_spacing) / 2.0
        marks.push((wheel - reach, wheel + reach))
      }

      middle += F64(route.stride * layout.spacing)
    }
  }

  marks
}

// A slow model: drive the drill up and down, and see which rows are over a wheel's mark.
fn rows_over_marks(layout: Layout, pass_count: Int) -> List<List<Int>> {
  (width, rows) = (F64(layout.sowing.drill.width), layout.sowing.drill.rows)
  gap = width / F64(rows)
  marks = wheel_marks(layout, width * F64(pass_count))
  var passes = List<List<Int>>(), sown_to = 0.0, is_edge_left = layout.sowing.edge == :left
  for trip in 0..pass_count {
    sows = if trip == 0 and layout.sowing.has_half_pass { F64(rows / 2) * gap } else { width }
    nearby = marks.filter(((from, to)) => to > sown_to and from < sown_to + sows)
    passes.push(every_row[..rows].filter(row => {
      from_left = (F64(row) - 0.5) * gap
      at = sown_to + if is_edge_left { from_left } else { width - from_left }
      at < sown_to + sows and nearby.any(((from, to)) => from <= at <= to)
    }))

    sown_to += sows
    is_edge_left = not is_edge_left
  }

  passes
}

test "following the pattern twice over matches driving the field" (
  tenths: DrillTenths,
  row_spacing: RowSpacing,
  sprayer: Sizes,
  spreader: Sizes,
  has_spreader: Bool,
  margin: Margin,
  spacing: Spacing,
  opening: Opening,
  edge: Side,
) {
  farm = Farm {
    name: "",
    sprayer: sprayer.machine(),
    spreader: spreader.machine(),
    has_spreader,
    margin,
    spacing,
    opening,
    edge,
  }

  layout = farm.layout(Drill.spaced(tenths * 100, row_spacing))
  passes = pattern_of(layout, every_row).passes
  followed = (passes + passes.filter(pass => pass.number > 0)).map(pass => pass.closed)
  expect followed == rows_over_marks(layout, followed.size)
}
