import ./farm { Farm }
import ./machines { Drill, Machine, WorkingWidth }

pub const drill_3m = Drill { width: 3000, rows: 24 }
pub const drill_4m = Drill { width: 4000, rows: 32 }

pub fn machine_of(width: WorkingWidth) -> Machine {
  Machine { width, wheel_spacing: 1800, tire: 300 }
}

pub fn farm_of(sprayer: WorkingWidth, spreader: WorkingWidth? = none) -> Farm {
  Farm {
    name: "Test",
    sprayer: machine_of(sprayer),
    spreader: machine_of(spreader else sprayer),
    has_spreader: spreader is not none,
  }
}
