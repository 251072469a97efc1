import ../measures { Measure }
import ../session

// A number to type or to slide. What can't be read is turned down, with a line that says why.
pub view MeasureField(
  measure: Measure,
  label: Str,
  amount: Int,
  on.set: Int,
  owner: Str = "",
  hint: Str = "",
) {
  var refused: Text? = none
  live name = if owner.is_empty() { "{label}" } else { "{owner} {label.lower_ascii()}" }

  fn enter(text: Str) {
    if measure.parse(text) is some(entered) {
      @refused = none
      on.set(entered)
    } else {
      @refused = text
    }
  }

  fn slide_to(slid: Int) {
    session.continue_gesture(@name)
    on.set(slid)
  }

  task forget_refusal {
    restart on amount

    @refused = none
  }

  <div class="measure">
    <label>
      <span>{label}</span>
      <input
        inputmode="decimal"
        autocomplete="off"
        aria-label={@name}
        aria-invalid={if @refused is not none { "true" }}
        value={measure.show(amount)}
        on.change={enter(value)}
      />
      <span class="unit">{measure.unit}</span>
    </label>
    <input
      type="range"
      aria-label="{@name} slider"
      aria-valuetext="{measure.show(amount)} {measure.unit}"
      min={measure.low}
      max={measure.high}
      step={measure.slider_step}
      value={amount}
      on.input={slide_to(value)}
      on.change={session.end_gesture()}
      on.pointerup={session.end_gesture()}
      on.pointercancel={session.end_gesture()}
    />
    if @refused is some(text) {
      <small class="danger" role="alert">
        if not text.is_blank() { "“{text}” wasn't used. " }
        {measure.advice()}
      </small>
    } else if not hint.is_empty() {
      <small class="muted">{hint}</small>
    }
  </div>
}
