// What a farm has to latch open or release, and what it mustn't latch.
import ../rules/pairing { Pairing }
import ../words

pub view LatchSteps(pairing: Pairing) {
  if pairing.wiring is none { return }

  if not pairing.latched.is_empty() {
    <p class="to-latch">
      <b>"Before sowing, latch open {words.rows(pairing.latched)}."</b>
      " A latched row sows even when its circuit closes, so release it before the drill moves on."
    </p>
  }
  <p>
    <b>
      "Release every {if pairing.latched.is_empty() { "latch" } else { "other latch" }} before sowing."
    </b>
    " One that another farm has left on could put crop in your wheels' way."
  </p>
}

pub view LatchWarning(pairing: Pairing) {
  rows = pairing.latches_under_wheels()

  if not rows.is_empty() {
    <p class="not-to-latch">
      <b>"Don't latch {words.rows(rows)}, which this farm's wheels need closed."</b>
      " A latch there waits, and the pattern ignores it."
    </p>
  }
}
