import test_tabs { BrowserTab, css }
import ./helpers { drag_by_finger, has_saved_plan, open_phone }

with test_tabs

const width_slider = "Sprayer working width slider"

fn page_top(tab: BrowserTab) -> F64 { tab.bounding_box(css("html")).y }

test "a swipe up from a slider only scrolls, and its knob can still be dragged" {
  tab = open_phone()
  tab.resize(390, 800)
  tab.hover(width_slider)
  (top, width) = (page_top(tab), tab.bounding_box(width_slider).width)
  drag_by_finger(tab, width_slider, [(width / 2.0, 18.0), (width / 2.0, -182.0)])
  expect page_top(tab) < top - 100.0
  expect tab.value("Sprayer working width") == "28" and tab.is_disabled("Undo")
  tab.reload()
  expect tab.value("Sprayer working width") == "28"

  drag_by_finger(tab, width_slider, [(width * 19.0 / 45.0, 18.0), (width, 18.0)])
  expect tab.value("Sprayer working width") == "54"
  tab.tap("Undo")
  expect tab.value("Sprayer working width") == "28" and tab.is_disabled("Undo")
}

// Each swipe's path from where the finger lands, as pixels to the right and toward the middle of
// the screen. A thumb slants, and may roll sideways at first.
const swipes: List<List<(F64, F64)>> = [
  [(0.0, 90.0)],
  [(0.0, 12.0)],
  [(-20.0, 40.0)],
  [(80.0, 80.0)],
  [(12.0, 0.0), (20.0, 90.0)],
  [(0.0, 40.0), (120.0, 40.0)],
]

// Nothing may be saved even for a moment, since another tab would take it up.
fn is_untouched(tab: BrowserTab) -> Bool { not has_saved_plan(tab) and tab.is_disabled("Undo") }

test "no way of scrolling changes the plan, from any part of any slider" {
  set_time_limit(120s)
  tab = open_phone()
  tab.resize(each(390, 1100), 800)
  count = tab.count(css(".measure"))
  expect count == 10 and tab.count(css("[type=range]")) == count
  sliders = List.filled_by(count, i => {
    (section, nth) = if i < 3 { ("drill", i + 1) } else { ("farm", i - 2) }
    css(".{section}-settings > :nth-child({nth} of .measure) [type=range]")
  })

  for i, slider in sliders {
    (width, shown) = (tab.bounding_box(slider).width, tab.value(slider))
    (low, high) = (number_in(tab.attribute(slider, "min")), number_in(tab.attribute(slider, "max")))
    knob = 8.0 + (width - 16.0) * (number_in(shown) - low) / (high - low)
    for j, x in [knob + 5.0, width * 0.3, width * 0.6] {
      tab.finger_down(slider, x, 18.0)
      expect is_untouched(tab)
      sign = if tab.bounding_box(slider).y < 400.0 { 1.0 } else { -1.0 }
      for (right, inward) in swipes[(i + 2 * j) % swipes.size] {
        tab.finger_move(slider, x + right, 18.0 + sign * inward)
      }

      tab.finger_up()
      expect is_untouched(tab) and tab.value(slider) == shown
    }

    tab.focus(slider)
    tab.scroll_by(slider, 0.0, 60.0)
    expect is_untouched(tab)
  }
}

fn number_in(text: Text?) -> F64 { text?.to_float() else panic("not a number") }

test "a tap on the track does nothing, and the keyboard and the mouse still work after a finger" {
  tab = open_phone()
  tab.tap(width_slider)
  expect is_untouched(tab) and tab.value(width_slider) == "28000"
  tab.press_in(width_slider, "right")
  expect tab.value("Sprayer working width") == "29"

  tab.finger_down(width_slider, 20.0, 18.0)
  tab.cancel_touch()
  tab.click(width_slider)
  expect tab.value("Sprayer working width") == "32"
}
