// The drill's circuits, for the dealer and for the driver.
import ../rules/circuits { allowed_circuits }
import ../rules/pairing { any_latched }
import ../rules/wiring { is_past_searching, max_searched_groups }
import ../session
import ../words

pub view CircuitList() {
  (some(count), some(wired)) = (session.plan.circuits, session.wiring) else return

  <ul class="circuits" aria-label="Wiring">
    for circuit in allowed_circuits(count) key circuit.name {
      rows = wired.rows_on(circuit, session.fitted)
      <li>
        <b>"Circuit {circuit.letter}: "</b>
        if rows.is_empty() { "empty" } else { {words.rows(rows)} }
      </li>
    }
  </ul>
}

pub view WiringNotes() {
  <div class="wiring-notes" tabindex="-1">
    <p class="lossless">{lossless(session.group_count, session.suited)}</p>
    if session.plan.kept_wiring is not none {
      <p class="wired-by">
        "The wiring is placed by hand, and stays when the farms or the drill change."
      </p>
    } else if session.plan.circuits is some(count) {
      <p class="wired-by">
        if is_past_searching(session.group_count, count) {
          "That's over {max_searched_groups} groups of rows, so the page used a simple rule. "
          <b>"This wiring may not be the best."</b>
        } else {
          "The page chose the wiring that loses them least."
        }
      </p>
      <button class="small" on.click={session.change(it => it.keep_wiring())}>
        "Keep the present wiring"
      </button>
    }
    if any_latched(session.pairings) {
      <p class="as-if-unlatched">
        "The page places, groups and wires the shut-offs as if nothing were latched."
      </p>
    }
  </div>
}

fn lossless(groups: Int, suited: Int) -> Text {
  reason = if suited == 0 { ", since there are none" } else { "" }
  "{groups.with_noun("circuit", "circuits")} would lose the compatible farms nothing{reason}."
}
