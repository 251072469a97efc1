import widgets/toasts
import ../measures { Measure }
import ../session

// A number to type or to slide. What can't be read is turned down, with a line that says why.
pub view MeasureField(
  measure: Measure,
  label: Str,
  amount: Int,
  on.set: Int,
  owner: Str = "",
  hint: Str = "",
) {
  var refusal: Text? = none
  live name = if owner.is_empty() { "{label}" } else { "{owner} {label.lower_ascii()}" }

  fn enter(text: Str) {
    if measure.parse(text) is some(entered) {
      @refusal = none
      on.set(entered)
    } else {
      reason = refusal_of(measure, text)
      @refusal = reason

      // The click that ended the entry may take the field away, along with the line beneath it.
      toasts.show("{@name}: {reason}", kind: :warning, duration: 10s)
    }
  }

  fn slide_to(slid: Int) {
    session.continue_gesture(@name)
    on.set(slid)
  }

  task forget_refusal {
    restart on amount

    @refusal = none
  }

  <div class="measure">
    <label>
      <span>{label}</span>
      <input
        inputmode="decimal"
        autocomplete="off"
        aria-label={@name}
        aria-invalid={if @refusal is not none { "true" }}
        value={measure.show(amount)}
        on.change={enter(value)}
      />
      <span class="unit">{measure.unit}</span>
    </label>
    <input
      type="range"
      aria-label="{@name} slider"
      aria-valuetext="{measure.show(amount)} {measure.unit}"
      min={measure.low}
      max={measure.high}
      step={measure.slider_step}
      value={amount}
      on.input={slide_to(value)}
      on.change={session.end_gesture()}
      on.pointerup={session.end_gesture()}
      on.pointercancel={session.end_gesture()}
    />
    if @refusal is some(reason) {
      <small class="danger">{reason}</small>
    } else if not hint.is_empty() {
      <small class="muted">{hint}</small>
    }
  </div>
}

fn refusal_of(measure: Measure, text: Str) -> Text {
  if text.is_blank() { measure.advice() } else { "“{text}” wasn't used. {measure.advice()}" }
}
