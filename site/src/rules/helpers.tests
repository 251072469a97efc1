import ./circuits { Circuit, CircuitCount, Wiring }
import ./example { example_plan }
import ./farm { Farm, Opening, Spacing }
import ./machines {
  Drill, DrillWidth, Machine, Margin, RowSpacing, TireWidth, WheelSpacing, WorkingWidth,
}
import ./model { Wire }
import ./pairing { pairings_for }
import ./plan { Plan }
import ./sowing { Side }

pub const drill_3m = Drill { width: 3000, rows: 24 }
pub const drill_4m = Drill { width: 4000, rows: 32 }

pub fn machine_of(width: WorkingWidth) -> Machine {
  Machine { width, wheel_spacing: 1800, tire: 300 }
}

pub fn farm_of(sprayer: WorkingWidth, spreader: WorkingWidth? = none) -> Farm {
  Farm {
    name: "Test",
    sprayer: machine_of(sprayer),
    spreader: machine_of(spreader else sprayer),
    has_spreader: spreader is not none,
  }
}

pub fn plan_of(drill_width: DrillWidth, row_spacing: RowSpacing, farms: [Farm]) -> Plan {
  Plan { drill_width, row_spacing, shut_offs: :up_to(12), farms }
}

pub fn wired_example(circuits: CircuitCount) -> Plan { Plan { ..example_plan(), circuits } }

// Whether each farm is compatible, by its pattern.
pub fn verdicts_by_pattern(plan: Plan) -> List<Bool> {
  pairings = pairings_for(plan.farms, plan.drill(), plan.fitted_rows(), none)
  pairings.map(pairing => pairing.pattern.is_compatible())
}

// The same by the model, which is told only where the shut-offs are.
pub fn verdicts_by_driving(plan: Plan) -> List<Bool> {
  fitted = plan.fitted_rows()
  plan.farms.map(farm => model.is_suited(farm, plan.drill(), fitted))
}

// Those of the compatible farms.
pub fn losses(plan: Plan) -> List<Int> {
  pairings = pairings_for(plan.farms, plan.drill(), plan.fitted_rows(), plan.wiring())
  pairings.filter(pairing => pairing.pattern.is_compatible()).map(pairing => pairing.loss())
}

// A test takes these as parameters, to get any drill or farm that the page accepts.
type DrillTenths = Int where 20 <= it <= 120
type MachineTenths = Int where 90 <= it <= 540

pub type DrawnDrill { tenths: DrillTenths, row_spacing: RowSpacing }

pub fn DrawnDrill.drill(self) -> Drill { Drill.spaced(@tenths * 100, @row_spacing) }

type DrawnMachine { tenths: MachineTenths, wheel_spacing: WheelSpacing, tire: TireWidth }

fn DrawnMachine.machine(self) -> Machine {
  Machine { width: @tenths * 100, wheel_spacing: @wheel_spacing, tire: @tire }
}

pub type DrawnFarm {
  sprayer: DrawnMachine,
  spreader: DrawnMachine,
  has_spreader: Bool,
  margin: Margin,
  spacing: Spacing,
  opening: Opening,
  edge: Side,
}

pub fn DrawnFarm.farm(self) -> Farm {
  Farm {
    name: "",
    sprayer: @sprayer.machine(),
    spreader: @spreader.machine(),
    has_spreader: @has_spreader,
    margin: @margin,
    spacing: @spacing,
    opening: @opening,
    edge: @edge,
  }
}

// Any shut-offs on any circuits. They go round again every 16 rows.
pub type DrawnWires { circuits: [Circuit?; 16] }

pub fn DrawnWires.wires(self, drill: Drill) -> List<Wire> {
  drill.row_numbers().filter_map(row => @circuits[row % 16].map(circuit => Wire { row, circuit }))
}

// Latches on any rows, which also go round again every 16.
pub fn with_latches(take farm: Farm, bits: u16) -> Farm {
  for row in 1..=120 {
    if (bits >> (row % 16)) % 2 == 1 { farm.toggle_latch(row) }
  }

  farm
}

pub fn with_all_latches(plan: Plan, bits: [u16; 6]) -> Plan {
  Plan {
    ..copy plan,
    farms: List.filled_by(plan.farms.size, i => with_latches(plan.farms[i], bits[i])),
  }
}

pub fn latching(take plan: Plan, index: Int, rows: [Int]) -> Plan {
  for row in rows { plan.farms[index].toggle_latch(row) }
  plan
}

pub fn wiring_of(wires: [Wire]) -> Wiring {
  Wiring { circuits: Map.of(wires, wire => (wire.row, wire.circuit)) }
}

// The page's wiring, in the form that the model takes.
pub fn wires_of(plan: Plan) -> List<Wire> {
  wired = plan.wiring() else panic("there are no circuits")
  plan.fitted_rows().map(row => Wire { row, circuit: wired.circuit_of(row) })
}

// Farms of just any size each need most of the rows. These come from a few usual sizes, so that
// their needs overlap and tie, and the limit on shut-offs decides between them.
type OneOfSix = Int where 0 <= it < 6
type TightLimit = Int where 0 <= it <= 24

const usual_widths: List<WorkingWidth> = [21_000, 24_000, 18_000, 28_000, 12_000, 36_000]

type UsualFarm {
  width: OneOfSix,
  spreader: OneOfSix?,
  wheels: OneOfSix,
  spacing: Spacing,
  opening: Opening,
  edge: Side,
}

fn UsualFarm.farm(self) -> Farm {
  (width, spreader) = (usual_widths[@width], @spreader.map(it => usual_widths[it]))
  (wheel_spacing, tire) = ([1800, 2000, 2250][@wheels / 2], [300, 480][@wheels % 2])
  sprayer = Machine { width, wheel_spacing, tire }
  Farm {
    ..farm_of(width, spreader: spreader),
    name: "",
    sprayer,
    spacing: @spacing,
    opening: @opening,
    edge: @edge,
  }
}

pub type DrawnPlan { width: OneOfSix, limit: TightLimit, farms: [UsualFarm; 6], left_out: OneOfSix }

pub fn DrawnPlan.plan(self) -> Plan {
  Plan {
    drill_width: [3000, 4000, 3500, 4500, 4800, 6000][@width],
    row_spacing: 167,
    shut_offs: :up_to(@limit),
    farms: @farms[@left_out..].map(usual => usual.farm()),
  }
}
