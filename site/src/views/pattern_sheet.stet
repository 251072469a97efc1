// The repeating pattern, pass by pass.
import browser
import icons { Icon }
import extra/data_table
import ../rules/circuits { letters }
import ../rules/instructions { Instruction, instructions_for, short_count }
import ../rules/lanes { Route }
import ../rules/pairing { Pairing }
import ../session
import ../spreadsheet { patterns_csv }
import ../words
import ./latches { LatchSteps, LatchWarning }
import ./wiring { CircuitList }

pub view PatternSheet(pairing: Pairing, name: Str) {
  live columns = [
    data_table.column("first", "Pass", sortable: false),
    data_table.column("edge", "Starting edge", sortable: false, cell_class: "wrap"),
    data_table.column("closed", "Rows to close", sortable: false, cell_class: "wrap"),
    data_table.column("picture", "The drill from behind", has_data: false),
  ]
  live steps = instructions_for(pairing.layout.sowing, pairing.pattern)
  live is_long = @steps.size > 24
  live table = data_table.table(@steps, step => "{step.first}", @columns, is_paged: false)

  <section class="sheet pattern-sheet">
    <header class="section-head">
      <h2>"Rows to close at {name}"</h2>
      <div class="row">
        <button class="small" on.click={Window.print()}>
          <Icon name={icons.printer}/>"Print for the cab"
        </button>
        <button class="small" on.click={download_patterns()}>
          <Icon name={icons.download}/>"All farms as CSV"
        </button>
      </div>
    </header>
    <p class="sizes">{sizes(pairing)}</p>
    <p class="muted lead">{how_to_follow(pairing)}</p>
    <CircuitList/>
    <LatchSteps pairing={pairing}/>
    <LatchWarning pairing={pairing}/>
    <data_table.Table
      table={@table}
      label="Rows to close on each pass"
      class="pattern"
      class.long={@is_long}
      cards={false}
    >
      view cell(step, field) {
        match field {
          "first" => <span class="passes">
            if step.first == 0 { "½" } else { {words.range(step.first, step.last)} }
          </span>
          "edge" => <span class="edge">
            if step.first == step.last { "on your {step.edge.name}" } else { "alternates" }
          </span>
          "closed" => <RowsToClose step={step}/>
          else => <DrillPicture step={step} rows={pairing.layout.sowing.drill.rows}/>
        }
      }
    </data_table.Table>
    if @is_long {
      <p class="muted scroll-hint">"This is a long pattern, so the list scrolls."</p>
    }
    <p class="afterward">{afterward(pairing)}</p>
  </section>
}

fn download_patterns() {
  Files.download(File([patterns_csv(session.plan)], "tramlines.csv"))
}

// On paper there are no controls, so the sheet has to say which machines it's for.
fn sizes(pairing: Pairing) -> Text {
  drill = pairing.layout.sowing.drill
  "For a {words.meters(drill.width)} drill of {drill.rows} rows, and lanes every "
    + "{words.meters(pairing.layout.spacing)}. {pairing.layout.routes.map(machine_sizes).join(" ")}"
}

fn machine_sizes(route: Route) -> Text {
  machine = route.machine
  "{route.kind.label}: {words.meters(machine.width)}, "
    + "with {machine.tire} mm tires {words.meters(machine.wheel_spacing)} apart."
}

fn how_to_follow(pairing: Pairing) -> Text {
  sowing = pairing.layout.sowing
  start = "Rows are numbered 1 to {sowing.drill.rows} from the driver's left. "
    + "Start with the field's edge on your {sowing.edge.name}, and turn around at each end."
  if not sowing.has_half_pass { return start }
  "{start} Sow the ½ pass once, with only the half of the drill that's beside the edge. "
    + "Pass 1 comes back right beside what it sowed."
}

fn afterward(pairing: Pairing) -> Text {
  last = pairing.pattern.repeat.passes
  again = "After pass {last}, start again at pass 1."
  half = short_count(pairing.pattern) else return again
  "{again} Both halves of the repeat close the same rows, so a control box can just count to {half}."
}

view RowsToClose(step: Instruction) {
  off = step.rows_off()

  if not step.circuits.is_empty() {
    <span class="switches">
      "{if step.circuits.size == 1 { "Circuit" } else { "Circuits" }} {letters(step.circuits)}"
    </span>
  }
  <span class="to-close" class.plain-pass={off.is_empty()}>
    if off.is_empty() { "none" } else { {words.ranges(off)} }
  </span>
  if not step.extra.is_empty() {
    <small class="extra-rows muted">"Extra: {words.rows(step.extra)}"</small>
  }
  if not step.idle.is_empty() {
    <small class="shutter muted">"Use the half-width shutter for {words.rows(step.idle)}"</small>
  }
  if not step.run_over.is_empty() {
    <small class="lacking">"No shut-off on {words.rows(step.run_over)}"</small>
  }
}

view DrillPicture(step: Instruction, rows: Int) {
  <svg class="drill-picture" viewBox="0 0 {rows} 10" preserveAspectRatio="none" aria-hidden="true">
    <path class="sowing" d="M 0.15 5 H {rows}"/>
    <Blocks rows={step.rows_off()} class="off"/>
    <Blocks rows={step.extra} class="extra"/>
    <Blocks rows={step.run_over} class="stuck"/>
  </svg>
}

view Blocks(rows: [Int], ...g) {
  <g ...>
    for (first, last) in words.runs(rows) key first {
      <rect x={first - 1} width={last - first + 1} height="10"/>
    }
  </g>
}
