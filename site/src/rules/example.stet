// The made-up cooperative that the page opens with.
import ./farm { Farm }
import ./machines { Machine, TireWidth, WheelSpacing, WorkingWidth }
import ./plan { Plan }

fn machine(width: WorkingWidth, wheel_spacing: WheelSpacing, tire: TireWidth) -> Machine {
  Machine { width, wheel_spacing, tire }
}

pub fn new_farm() -> Farm {
  Farm { name: "", sprayer: machine(24_000, 1800, 300), spreader: machine(24_000, 1800, 300) }
}

pub fn example_plan() -> Plan {
  Plan {
    drill_width: 4000,
    row_spacing: 125,
    shut_offs: :up_to(12),
    farms: [
      Farm {
        name: "Les Tilleuls",
        sprayer: machine(28_000, 1800, 300),
        spreader: machine(28_000, 1800, 380),
      },
      Farm {
        name: "Bois Joli",
        sprayer: machine(24_000, 1800, 340),
        spreader: machine(24_000, 1800, 420),
      },
      Farm {
        name: "La Chênaie",
        sprayer: machine(21_000, 1800, 300),
        spreader: machine(21_000, 1800, 300),
      },
      Farm {
        name: "Le Moulin",
        sprayer: machine(12_000, 1800, 270),
        spreader: machine(24_000, 1800, 380),
      },
      Farm {
        name: "Grand Champ",
        sprayer: machine(36_000, 2000, 380),
        spreader: machine(32_000, 2000, 380),
      },
    ],
  }
}
