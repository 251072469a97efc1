// Makes a click land on what it was aimed at, though the page changes under the pointer. All of
// that is in this file, and is tested in clicks.tests. Two things would otherwise spoil a click.
//
// **It ends an entry.** A browser ends an entry as the mouse's button goes down elsewhere. The page
// is then redrawn, and by the time that the button comes up, what was aimed at may have moved away.
// - `listen` has the field keep the focus until the click has found its target. The entry ends just
//   before that target acts, and if that takes the target away, the click is dropped.
// - A remedy is a `ButtonWithFigures`, which counts as taken away if the entry changes its figures.
// - A pin on the field is a `PointerHolder`, since an entry can't be made to wait there.
//
// **It moves the map of shut-offs.** A press on the map adds or takes away lines around it, and
// were the map to move with them, the next press would land on something else.
// - `hold_map_still` scrolls the page by as much as the `StillMap` has moved.
// - `RoomBelow` lets the page scroll that far when it's at its foot.
import browser
import widgets/toasts

const entry_fields = ".measure label input"
const controls = "button, input, select, [tabindex]"

// These act as the button goes down, so there's no click to wait for.
const instant_controls = "input:not([type=checkbox]), select"

// What a press was on, and where the map was if it was on that.
data Aim { control: Element?, map_top: F64? }

var has_unfinished_entry = false
var is_awaiting_click = false

// This is set from when a press ends an entry until that has been drawn.
var aim: Aim? = none

// A tap comes as these same events. They're captured, so as to be heard before the target acts.
pub fn listen() {
  document.on_input(event => note_entry(event, true))
  document.on_change(event => note_entry(event, false))
  document.on_focusout(event => note_entry(event, false))

  // An entry ends on the mousedown if that's on an instant control, and otherwise on the click, so
  // `check_aim` has to follow each of them. It needs a listener of its own, since it looks at what
  // the entry did to the page, which isn't redrawn until the listener that ended it has returned.
  document.on_mousedown(event => press(event), capture: true)
  document.on_mousedown(event => check_aim(event), capture: true)
  document.on_click(event => if @is_awaiting_click { end_entry(event) }, capture: true)
  document.on_click(event => check_aim(event), capture: true)
}

fn nearest(event: Event, selector: Str) -> Element? {
  event.target?.as<Element>()?.closest(selector)
}

// A finger on a slider sends the same events, and leaves the focus in the field.
fn note_entry(event: Event, is_typing: Bool) {
  if nearest(event, entry_fields) is not none { @has_unfinished_entry = is_typing }
}

fn press(event: MouseEvent) {
  @is_awaiting_click = false
  if not @has_unfinished_entry or event.button != 0 { return }
  if nearest(event, instant_controls) is not none { return end_entry(event) }

  // This keeps the focus in the field.
  event.prevent_default()
  @is_awaiting_click = true
}

// Moves the focus as the press would have, which makes the field use or refuse what was typed.
fn end_entry(event: MouseEvent) {
  control = nearest(event, controls)
  @aim = Aim { control, map_top: nearest(event, "#map").map(_ => map_top()) }
  @is_awaiting_click = false
  if control is some(next) {
    next.focus(prevent_scroll: true, focus_visible: false)
  } else {
    document.active_element?.blur()
  }
}

// Does nothing unless this very event has ended an entry.
fn check_aim(event: MouseEvent) {
  aimed = @aim.take() else return
  if aimed.map_top is some(top) { scroll_map_to(top) }

  // A control that the entry has taken away would still act, on the plan as it was before.
  if aimed.control?.is_connected == false {
    event.stop_propagation()
    toasts.show("That wasn't done, since your entry changed what you pressed.", kind: :warning)
  }
}

// A button that has to give the figures that it showed. Because of its key, other figures make it
// another element, so `check_aim` finds that the one that was pressed has gone.
pub view ButtonWithFigures(figures: Str, children: view(), ...button) {
  <button key={figures} ...>children()</button>
}

// A part of a zoomable picture that can be clicked. The picture has an `on.pointerdown`, for
// dragging, and Stet ends an entry before any such handler runs. That's too soon for `press` to put
// it off, and may move the part. An element that has both of these handlers, even empty ones, keeps
// the pointer until it's lifted, and so still gets the click.
pub view PointerHolder(children: view(), ...g) {
  <g on.pointerdown={} on.pointermove={} ...>children()</g>
}

pub view StillMap(children: view(), ...div) {<div id="map" ...>children()</div>}

// Call this just before a change that's made from the map.
pub action hold_map_still() {
  overlap if running

  before = map_top()
  await next_draw()
  scroll_map_to(before)
}

// An empty block for the very end of the page. At the foot of a page that has got shorter, there's
// no further to scroll, so `scroll_map_to` makes this as tall as it takes to fill the window.
pub view RoomBelow() { <div id="room-below"></div> }

fn map_top() -> F64 { top_of(document.element("#map")) }

fn scroll_map_to(top: F64) {
  (moved, scrolled) = (map_top() - top, window.scroll_y)
  room = document.element("div#room-below")
  lacking = F64(window.inner_height) - (top_of(room) - moved)
  room.style.set_property("height", "{max(lacking, 0.0)}px")
  window.scroll_to(window.scroll_x, scrolled + moved)
}

// In whole pixels, as the page scrolls, so that the errors of many presses don't add up.
fn top_of(element: Element) -> F64 { element.get_bounding_client_rect().top.round() }
