// The controls for the shared drill, and for the farm that's selected.
import icons { Icon }
import widgets/toasts
import ../rules/circuits { CircuitCount, max_circuits }
import ../rules/farm { Farm, Opening, max_name_bytes }
import ../rules/machines { Drill, Kind, Machine }
import ../rules/sowing { Side }
import ../session
import ../words
import ./measure_field { MeasureField }

pub view DrillSettings() {
  drill = session.drill

  <section class="settings drill-settings">
    <h2>"The shared drill"</h2>
    <MeasureField
      measure={:drill_width}
      owner="Drill"
      label="Working width"
      amount={drill.width}
      on.set={session.change(it => it.drill_width = value)}
    />
    <MeasureField
      measure={:row_spacing}
      label="Row spacing"
      amount={session.plan.row_spacing}
      hint="That makes {drill.rows} rows, {words.decimal(drill.width, 10 * drill.rows)} cm apart."
      on.set={session.change(it => it.row_spacing = value)}
    />
    if session.plan.shut_offs is :up_to(limit) {
      <MeasureField
        measure={:shut_offs}
        label="Shut-offs, at most"
        amount={limit}
        hint="Only a row with a shut-off can close."
        on.set={session.change(it => it.shut_offs = :up_to(value))}
      />
    } else {
      <p>"{session.fitted.size.with_noun("shut-off", "shut-offs")}, placed by hand"</p>
      <button class="small" on.click={session.change(it => it = it.trying(it.drill_width))}>
        "Place them for me"
      </button>
    }
    <label>
      "Circuits"
      <select
        value={Int(session.plan.circuits else 0)}
        on.change={session.change(it => it.set_circuits(CircuitCount.of(value)))}
      >
        <option value="0">"Each row by itself"</option>
        for count in 1..=max_circuits {
          <option value="{count}">"At most {count.with_noun("circuit", "circuits")}"</option>
        }
      </select>
    </label>
  </section>
}

pub view FarmSettings(member: Farm) {
  <section class="settings farm-settings">
    <FarmName name={member.name}/>
    <h3>"Sprayer"</h3>
    <MachineSettings
      kind={:sprayer}
      machine={member.sprayer}
      on.set={session.change_farm(it => it.sprayer = value)}
    />
    <h3>
      "Spreader"
      <input
        type="checkbox"
        role="switch"
        aria-label="Has a spreader"
        checked={member.has_spreader}
        on.change={session.change_farm(it => it.has_spreader = checked)}
      />
    </h3>
    if member.has_spreader {
      <MachineSettings
        kind={:spreader}
        machine={member.spreader}
        on.set={session.change_farm(it => it.spreader = value)}
      />
    }
    <h3>"In the field"</h3>
    <FieldSettings member={member} drill={session.drill}/>
  </section>
}

view FarmName(name: Str) {
  fn rename(typed: Str) {
    session.continue_gesture("Farm {session.farm_index}'s name")
    session.change_farm(it => it.name = typed.first_bytes(max_name_bytes))
  }

  fn remove() {
    notice = "{session.farm_name} is removed. Undo brings it back."
    if not session.remove_farm() { return }
    toasts.show(notice)
    Window.focus("remove-farm")
  }

  <div class="farm-name">
    <input
      id="farm-name"
      aria-label="Farm's name"
      autocomplete="off"
      maxlength="40"
      placeholder="Farm {session.farm_index + 1}"
      value={name}
      on.input={rename(value)}
      on.blur={session.end_gesture()}
    />
    <button
      id="remove-farm"
      class="ghost icon"
      aria-label="Remove this farm"
      data-tip="Remove this farm"
      disabled={session.pairings.size <= 1}
      on.click={remove()}
    >
      <Icon name={icons.trash}/>
    </button>
  </div>
}

view MachineSettings(kind: Kind, machine: Machine, on.set: Machine) {
  <MeasureField
    measure={:working_width}
    owner={kind.label}
    label="Working width"
    amount={machine.width}
    on.set={on.set(Machine { ..machine, width: value })}
  />
  <MeasureField
    measure={:wheel_spacing}
    owner={kind.label}
    label="Wheel spacing"
    amount={machine.wheel_spacing}
    hint={if kind == :sprayer { "Between the middles of the tires." } else { "" }}
    on.set={on.set(Machine { ..machine, wheel_spacing: value })}
  />
  <MeasureField
    measure={:tire}
    owner={kind.label}
    label="Tire width"
    amount={machine.tire}
    hint={if kind == :sprayer { "A 300/95 R46 is 300 mm wide." } else { "" }}
    on.set={on.set(Machine { ..machine, tire: value })}
  />
}

view FieldSettings(member: Farm, drill: Drill) {
  <label>
    "Distance between lanes"
    <select
      value={member.spacing_in_use()}
      on.change={session.change_farm(it => it.spacing = value)}
    >
      for spacing in member.spacings() {
        apart = Farm { ..member, spacing }.lane_spacing(drill)
        <option value={spacing.name}>"{words.meters(apart)}, {spacing.label}"</option>
      }
    </select>
  </label>
  <label>
    "First pass"
    <select value={member.opening} on.change={session.change_farm(it => it.opening = value)}>
      would_be_half = Farm { ..member, opening: :automatic }.opens_with_half_pass(drill)
      <option value={Opening.automatic.name}>
        "Automatic: {if would_be_half { "half" } else { "full" }} width"
      </option>
      <option value={Opening.full.name}>"Always full width"</option>
      <option value={Opening.half.name}>"Always half width"</option>
    </select>
  </label>
  <label>
    "Start with the field's edge"
    <select value={member.edge} on.change={session.change_farm(it => it.edge = value)}>
      for side in Side.all {
        <option value={side.name}>"On the driver's {side.name}"</option>
      }
    </select>
  </label>
  <MeasureField
    measure={:margin}
    label="Steering margin"
    amount={member.margin}
    hint="Bare ground to keep beside each tire."
    on.set={session.change_farm(it => it.margin = value)}
  />
}
