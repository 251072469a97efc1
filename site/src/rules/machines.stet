// The machines and their limits. Every length in the rules is a whole number of millimeters.
import json { Json }
import ./rows { is_rising }

// Working widths go in steps of 10 cm, which keeps the longest repeat short enough to list.
pub type DrillWidth = Int where 2000 <= it <= 12_000 and it % 100 == 0
pub type WorkingWidth = Int where 9000 <= it <= 54_000 and it % 100 == 0

pub type RowSpacing = Int where 100 <= it <= 500
pub type RowCount = Int where 4 <= it <= 120

pub const max_wheel_spacing = 3200
pub const max_tire = 1050
pub const max_margin = 100

// From the middle of the left tire to the middle of the right one.
pub type WheelSpacing = Int where 1200 <= it <= max_wheel_spacing
pub type TireWidth = Int where 180 <= it <= max_tire

// The bare ground to keep on each side of a tire.
pub type Margin = Int where 0 <= it <= max_margin

// Its rows are evenly spaced, and numbered from 1 at the driver's left.
pub data Drill { width: DrillWidth, rows: RowCount }

// A drill has a whole number of rows, so this takes the count that comes nearest to filling it.
pub fn Drill.spaced(width: DrillWidth, spacing: RowSpacing) -> Drill {
  claim result.width == width
  claim 2 * (result.rows * spacing - width).abs() <= spacing

  Drill { width, rows: (2 * width + spacing) / (2 * spacing) }
}

pub fn Drill.row_numbers(self) -> List<Int> {
  claim is_rising(result)
  claim every row: Int { result.has(row) == (1 <= row <= @rows) }

  List.filled_by(@rows, i => i + 1)
}

pub table Kind | label: Str {
  sprayer      | "Sprayer"
  spreader     | "Spreader"
}

// A sprayer or a spreader, on the wheels that carry it.
pub data Machine { width: WorkingWidth, wheel_spacing: WheelSpacing, tire: TireWidth }
Machine is Json

expect Drill.spaced(3000, 125).rows == 24
expect Drill.spaced(3000, 167).rows == 18
expect Drill.spaced(4000, 150).rows == 27
