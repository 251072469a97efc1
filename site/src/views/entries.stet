// A browser ends an entry as the mouse's button goes down elsewhere. The page is then redrawn, and
// by the time that the button comes up, what was aimed at may have moved away. So the field keeps
// the focus until the click has found its target, and the entry ends just before that acts.
import browser
import widgets/toasts
import ./shut_off_map { map_top, scroll_map_to }

const entry_fields = ".measure label input"
const controls = "button, input, select, [tabindex]"

// These act as the button goes down, so there's no click to wait for.
const instant_controls = "input:not([type=checkbox]), select"

// What a press was on, and where the map was if it was on that.
data Aim { control: Element?, map_top: F64? }

var is_unfinished = false
var is_awaiting_click = false
var aim: Aim? = none

// A tap comes as these same events.
pub fn end_them_at_the_click() {
  document.on_input(event => note_entry(event, true))
  document.on_change(event => note_entry(event, false))
  document.on_focusout(event => note_entry(event, false))

  // The page is redrawn between the two of each pair.
  document.on_mousedown(event => press(event), capture: true)
  document.on_mousedown(event => settle(event), capture: true)
  document.on_click(event => if @is_awaiting_click { end_entry(event) }, capture: true)
  document.on_click(event => settle(event), capture: true)
}

fn nearest(event: Event, selector: Str) -> Element? {
  event.target?.as<Element>()?.closest(selector)
}

// A finger on a slider sends the same events, and leaves the focus in the field.
fn note_entry(event: Event, is_typing: Bool) {
  if nearest(event, entry_fields) is not none { @is_unfinished = is_typing }
}

fn press(event: MouseEvent) {
  @is_awaiting_click = false
  if not @is_unfinished or event.button != 0 { return }
  if nearest(event, instant_controls) is not none { return end_entry(event) }
  event.prevent_default()
  @is_awaiting_click = true
}

fn end_entry(event: MouseEvent) {
  control = nearest(event, controls)
  @aim = Aim { control, map_top: nearest(event, "#map").map(_ => map_top()) }
  @is_awaiting_click = false
  if control is some(next) {
    next.focus(prevent_scroll: true, focus_visible: false)
  } else {
    document.active_element?.blur()
  }
}

fn settle(event: MouseEvent) {
  aimed = @aim.take() else return
  if aimed.map_top is some(top) { scroll_map_to(top) }

  // A control that the entry has taken away would still act, on the plan as it was before.
  if aimed.control?.is_connected == false {
    event.stop_propagation()
    toasts.show("That wasn't done, since your entry changed what you pressed.", kind: :warning)
  }
}
