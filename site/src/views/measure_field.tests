import test_tabs { BrowserTab, css }
import ./helpers { drag_by_finger, open_phone }

with test_tabs

const width_slider = "Sprayer working width slider"

fn page_top(tab: BrowserTab) -> F64 { tab.bounding_box(css("html")).y }

test "a swipe up from a slider only scrolls, and its knob can still be dragged" {
  tab = open_phone()
  tab.resize(390, 800)
  tab.hover(width_slider)
  (top, width) = (page_top(tab), tab.bounding_box(width_slider).width)
  drag_by_finger(tab, width_slider, [(width / 2.0, 18.0), (width / 2.0, -182.0)])
  expect page_top(tab) < top - 100.0
  expect tab.value("Sprayer working width") == "28" and tab.is_disabled("Undo")
  tab.reload()
  expect tab.value("Sprayer working width") == "28"

  drag_by_finger(tab, width_slider, [(width * 19.0 / 45.0, 18.0), (width, 18.0)])
  expect tab.value("Sprayer working width") == "54"
  tab.tap("Undo")
  expect tab.value("Sprayer working width") == "28" and tab.is_disabled("Undo")
}
