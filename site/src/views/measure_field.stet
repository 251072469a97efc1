import browser
import widgets/toasts
import ../measures { Measure }
import ../session

// A number to type or to slide. What can't be read is turned down, with a line that says why.
pub view MeasureField(
  measure: Measure,
  label: Str,
  amount: Int,
  on.set: Int,
  owner: Str = "",
  hint: Str = "",
) {
  var refusal: Text? = none
  live name = if owner.is_empty() { "{label}" } else { "{owner} {label.lower_ascii()}" }

  fn enter(text: Str) {
    if measure.parse(text) is some(entered) {
      @refusal = none
      on.set(entered)
    } else {
      reason = refusal_of(measure, text)
      @refusal = reason

      // The click that ended the entry may take the field away, along with the line beneath it.
      toasts.show("{@name}: {reason}", kind: :warning, duration: 10s)
    }
  }

  task forget_refusal {
    restart on amount

    @refusal = none
  }

  <div class="measure">
    <label>
      <span>{label}</span>
      <input
        inputmode="decimal"
        autocomplete="off"
        aria-label={@name}
        aria-invalid={if @refusal is not none { "true" }}
        value={measure.show(amount)}
        on.change={enter(value)}
      />
      <span class="unit">{measure.unit}</span>
    </label>
    <Slider measure={measure} name={@name} amount={amount} on.set={on.set(value)}/>
    if @refusal is some(reason) {
      <small class="danger">{reason}</small>
    } else if not hint.is_empty() {
      <small class="muted">{hint}</small>
    }
  </div>
}

// What a finger on a slider is doing. Once it's sliding or scrolling, it stays so until it's
// lifted.
type Finger = landed(x: F64, y: F64) | sliding | scrolling

// To be sliding, it has to go this many pixels further sideways than it has gone up or down.
const sideways_lead = 10.0

fn Finger.moved_to(self, x: F64, y: F64) -> Finger {
  :landed(from_x, from_y) = self else return self
  if (x - from_x).abs() - (y - from_y).abs() >= sideways_lead { :sliding } else { self }
}

// The browser's slider jumps to a finger as it lands, even one that goes on to scroll. So what it
// reports for a finger is ignored, and its knob is put back, unless that finger is sliding.
view Slider(measure: Measure, name: Str, amount: Int, on.set: Int) {
  var finger: Finger? = none
  live is_ignored = @finger is not (none | some(:sliding))

  fn land(touch: Touch) { @finger = :landed(touch.client_x, touch.client_y) }

  fn follow(touch: Touch) { @finger = @finger?.moved_to(touch.client_x, touch.client_y) }

  // The browser has taken the pointer over, to scroll.
  fn give_way() {
    if @finger is not none { @finger = :scrolling }
    session.end_gesture()
  }

  fn lift(event: TouchEvent) {
    // Otherwise a tap would come again, as a press of the mouse.
    if event.cancelable { event.prevent_default() }
    if event.target_touches.is_empty() { @finger = none }
  }

  // These are touch events because a pointer's events stop as soon as the page scrolls.
  fn listen_to(slider: HTMLInputElement) {
    slider.on_touchstart(event => land(event.changed_touches[0]), passive: true)
    slider.on_touchmove(event => follow(event.changed_touches[0]), passive: true)
    slider.on_touchend(event => lift(event))
    slider.on_touchcancel(event => lift(event))
    slider.on_input(_ => if @is_ignored { slider.value = "{amount}" })
  }

  fn slide_to(slid: Int) {
    if @is_ignored { return }
    session.continue_gesture(name)
    on.set(slid)
  }

  <input
    type="range"
    aria-label="{name} slider"
    aria-valuetext="{measure.show(amount)} {measure.unit}"
    min={measure.low}
    max={measure.high}
    step={measure.slider_step}
    value={amount}
    on.mount={listen_to(element)}
    on.input={slide_to(value)}
    on.change={session.end_gesture()}
    on.pointerup={session.end_gesture()}
    on.pointercancel={give_way()}
  />
}

fn refusal_of(measure: Measure, text: Str) -> Text {
  if text.is_blank() { measure.advice() } else { "“{text}” wasn't used. {measure.advice()}" }
}
