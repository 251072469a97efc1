// The drill's rows as buttons, with the rows that each farm needs lined up beneath them.
import icons { Icon }
import ../rules/circuits { Circuit, allowed_circuits }
import ../session
import ../words
import ./clicks { StillMap }
import ./latches { LatchWarning }
import ./wiring { CircuitList, WiringNotes }

pub view ShutOffMap() {
  <section class="sheet shut-off-sheet">
    <h2>
      "Shut-offs to order: {if session.fitted.is_empty() { "none" } else { words.rows(session.fitted) }}"
    </h2>
    <CircuitList/>
    <WiringNotes/>
    <p class="muted">
      "Press a row to fit or remove its shut-off. Beneath it, a green dot is a farm that uses it, "
      "and a red cross is a farm that needs it and has none."
      if session.wiring is not none {
        " Change a shut-off's letter to move it to another circuit. "
        "Press its lock to latch it open or release it, for the farm in view alone."
      }
      <span class="narrow-only">" Scroll sideways for all {session.drill.rows} rows."</span>
    </p>
    <StillMap class="scroller">
      <div class="lineup" role="group" aria-label="Rows with a shut-off">
        <span class="who">"Row"</span>
        for row in 1..=session.drill.rows {
          <button
            class="plain outlet"
            aria-label="Row {row}"
            aria-pressed={session.fitted.has(row)}
            on.click={toggle_shut_off(row)}
          >
            "{row}"
          </button>
        }
      </div>
      <Letters/>
      <Locks/>
      for i, pairing in session.pairings key i {
        <Needs name={session.plan.name_of(i)} needed={pairing.needed} missing={pairing.missing}/>
      }
    </StillMap>
    if session.wiring is not none {
      <div role="status"><LatchWarning pairing={session.pairing}/></div>
    }
  </section>
}

fn toggle_shut_off(row: Int) {
  clicks.hold_map_still()
  session.change(it => it.toggle_shut_off(row))
}

fn move_shut_off(row: Int, circuit: Circuit) {
  clicks.hold_map_still()
  session.change(it => it.move_shut_off(row, circuit))
}

fn toggle_latch(row: Int) {
  clicks.hold_map_still()
  session.change_farm(it => it.toggle_latch(row))
}

view Letters() {
  (some(count), some(wired)) = (session.plan.circuits, session.wiring) else return

  <div class="lineup" role="group" aria-label="Each shut-off's circuit">
    <span class="who">"Circuit"</span>
    for row in 1..=session.drill.rows {
      <span class="socket">
        if session.fitted.has(row) {
          <select
            aria-label="Circuit of row {row}"
            value={wired.circuit_of(row)}
            on.change={move_shut_off(row, value)}
          >
            for circuit in allowed_circuits(count) key circuit.name {
              <option value={circuit.name}>{circuit.letter}</option>
            }
          </select>
        }
      </span>
    }
  </div>
}

view Locks() {
  if session.wiring is none { return }

  under_wheels = session.pairing.latches_under_wheels()

  <div class="lineup" role="group" aria-label="Latched open at {session.farm_name}">
    <span class="who">"Latched open at " <b>{session.farm_name}</b></span>
    for row in 1..=session.drill.rows {
      <span class="hasp">
        if session.fitted.has(row) {
          is_set = session.pairing.farm.has_latch(row)
          <button
            class="plain latch"
            class.waiting={under_wheels.has(row)}
            aria-label="Latch row {row} open"
            aria-pressed={is_set}
            on.click={toggle_latch(row)}
          >
            <Icon name={if is_set { icons.lock } else { icons.lock_open }}/>
          </button>
        }
      </span>
    }
  </div>
}

view Needs(name: Str, needed: [Int], missing: [Int]) {
  <div
    class="lineup needs"
    role="img"
    aria-label="{name} needs {if needed.is_empty() { "none" } else { words.rows(needed) }}"
  >
    <span class="who">{name}</span>
    for row in 1..=session.drill.rows {
      <span
        class="need"
        class.is-needed={needed.has(row)}
        class.is-missing={missing.has(row)}
      ></span>
    }
  </div>
}
