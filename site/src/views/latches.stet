// What a farm has to latch open, and what it mustn't.
import ../rules/coop { Plan }
import ../words

pub view RowsToLatch(plan: Plan) {
  if not plan.latched.is_empty() {
    <p class="to-latch">
      <b>"Before sowing, latch open {words.rows(plan.latched)}."</b>
      " A latched row sows even when its circuit closes, so release it before the drill moves on."
    </p>
  }
}

pub view LatchWarning(plan: Plan) {
  rows = plan.latches_under_wheels()

  if not rows.is_empty() {
    <p class="not-to-latch">
      <b>"Don't latch {words.rows(rows)}, which this farm's wheels need closed."</b>
      " A latch there waits, and the pattern ignores it."
    </p>
  }
}
