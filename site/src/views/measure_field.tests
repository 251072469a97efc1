import test_tabs { BrowserTab, css, open_tab }
import ./helpers {
  drag_by_finger, enter, has_saved_plan, notices, open_phone, open_with_circuits, ordered,
  press_where_it_is, saved_plan, share,
}

with test_tabs

const width_slider = "Sprayer working width slider"

fn page_top(tab: BrowserTab) -> F64 { tab.bounding_box(css("html")).y }

test "a swipe up from a slider only scrolls, and its knob can still be dragged" {
  tab = open_phone()
  tab.resize(390, 800)
  tab.hover(width_slider)
  (top, width) = (page_top(tab), tab.bounding_box(width_slider).width)
  drag_by_finger(tab, width_slider, [(width / 2.0, 18.0), (width / 2.0, -182.0)])
  expect page_top(tab) < top - 100.0
  expect tab.value("Sprayer working width") == "28" and tab.is_disabled("Undo")
  tab.reload()
  expect tab.value("Sprayer working width") == "28"

  drag_by_finger(tab, width_slider, [(width * 19.0 / 45.0, 18.0), (width, 18.0)])
  expect tab.value("Sprayer working width") == "54"
  tab.tap("Undo")
  expect tab.value("Sprayer working width") == "28" and tab.is_disabled("Undo")
}

// Each swipe's path from where the finger lands, as pixels to the right and toward the middle of
// the screen. A thumb slants, and may roll sideways at first.
const swipes: List<List<(F64, F64)>> = [
  [(0.0, 90.0)],
  [(0.0, 12.0)],
  [(-20.0, 40.0)],
  [(80.0, 80.0)],
  [(12.0, 0.0), (20.0, 90.0)],
  [(0.0, 40.0), (120.0, 40.0)],
]

// Nothing may be saved even for a moment, since another tab would take it up.
fn is_untouched(tab: BrowserTab) -> Bool { not has_saved_plan(tab) and tab.is_disabled("Undo") }

test "no way of scrolling changes the plan, from any part of any slider" {
  set_time_limit(120s)
  tab = open_phone()
  tab.resize(each(390, 1100), 800)
  count = tab.count(css(".measure"))
  expect count == 10 and tab.count(css("[type=range]")) == count
  sliders = List.filled_by(count, i => {
    (section, nth) = if i < 3 { ("drill", i + 1) } else { ("farm", i - 2) }
    css(".{section}-settings > :nth-child({nth} of .measure) [type=range]")
  })

  for i, slider in sliders {
    (width, shown) = (tab.bounding_box(slider).width, tab.value(slider))
    (low, high) = (number_in(tab.attribute(slider, "min")), number_in(tab.attribute(slider, "max")))
    knob = 8.0 + (width - 16.0) * (number_in(shown) - low) / (high - low)
    for j, x in [knob + 5.0, width * 0.3, width * 0.6] {
      tab.finger_down(slider, x, 18.0)
      expect is_untouched(tab)
      sign = if tab.bounding_box(slider).y < 400.0 { 1.0 } else { -1.0 }
      for (right, inward) in swipes[(i + 2 * j) % swipes.size] {
        tab.finger_move(slider, x + right, 18.0 + sign * inward)
      }

      tab.finger_up()
      expect is_untouched(tab) and tab.value(slider) == shown
    }

    tab.focus(slider)
    tab.scroll_by(slider, 0.0, 60.0)
    expect is_untouched(tab)
  }
}

fn number_in(text: Text?) -> F64 { text?.to_float() else panic("not a number") }

test "a tap on the track does nothing, and the keyboard and the mouse still work after a finger" {
  tab = open_phone()
  tab.tap(width_slider)
  expect is_untouched(tab) and tab.value(width_slider) == "28000"
  tab.press_in(width_slider, "right")
  expect tab.value("Sprayer working width") == "29"

  tab.finger_down(width_slider, 20.0, 18.0)
  tab.cancel_touch()
  tab.click(width_slider)
  expect tab.value("Sprayer working width") == "32"
}

test "a click that ends a refused entry still lands, and the refusal is told" {
  tab = open_with_circuits(2)
  tab.resize(1280, 900)
  tab.type("Sprayer wheel spacing", "abc")
  press_where_it_is(tab, "Has a spreader")
  expect not tab.is_checked("Has a spreader") and tab.value("Sprayer wheel spacing") == "1.8"
  refusal = "“abc” wasn't used. Enter 1.2 to 3.2 m, in steps of 0.01."
  expect tab.texts(css(".measure .danger")) == [refusal]
  expect notices(tab) == ["Sprayer wheel spacing: {refusal}"]
}

// Each is a field, what's typed in it, and a control that the entry moves or redraws.
fn entries_and_targets() -> List<(Text, Text, Text)> {
  [
    ("Row spacing", "abc", "Has a spreader"),
    ("Row spacing", "abc", "Remove this farm"),
    ("Sprayer wheel spacing", "abc", "Spreader tire width"),
    ("Sprayer tire width", "320", "Has a spreader"),
    ("Sprayer working width", "21", css("[role=tab]:first-child .status")),
    ("Sprayer working width", "21", css("[role=tab]:nth-child(2) .status")),
    ("Sprayer working width", "21", "All farms as CSV"),
    ("Sprayer working width", "21", css(".lane-sheet nav button", text: "2")),
    ("Sprayer working width", "21", css(".pin", text: "Lane 2")),
    ("Shut-offs, at most", "6", "Row 1"),
    ("Drill working width", "6", "Row 8"),
    ("Shut-offs, at most", "20", "Try the 5 m drill"),
  ]
}

test "a click or a tap that ends any entry does just what it would have done after Enter" {
  set_time_limit(120s)
  (is_finger, (label, text, target)) = (each(false, true), each(entries_and_targets()))
  var outcomes = List<List<Text>>()
  for has_enter in [true, false] {
    tab = open_tab("/", browser: "{has_enter}")
    tab.resize(if is_finger { 390 } else { 1280 }, 900)
    enter(tab, "Sprayer tire width", "1")
    tab.type(label, text)
    if has_enter { tab.press("enter") }
    if is_finger { tab.tap(target) } else { press_where_it_is(tab, target) }
    saved = if has_saved_plan(tab) { saved_plan(tab) } else { "nothing saved" }
    expect notices(tab).any(it => it.contains("“abc” wasn't used")) == (text == "abc")
    counts = "{tab.downloads().size} downloads, {tab.count(css("input:focus"))} fields in focus"
    outcomes.push([saved, counts] + tab.texts(css("main")) + notices(tab))
  }

  expect outcomes[1] == outcomes[0]
}

test "a swipe from a slider leaves its knob alone, and an entry for the next tap to end" {
  tab = open_phone()
  tab.resize(390, 800)
  enter(tab, "Sprayer working width", "20")
  tab.type("Sprayer wheel spacing", "abc")
  tab.finger_down(width_slider, 20.0, 18.0)
  expect tab.value(width_slider) == "20000"
  tab.finger_move(width_slider, 20.0, -22.0)
  tab.finger_up()
  tab.tap("Has a spreader")
  expect not tab.is_checked("Has a spreader") and notices(tab).size == 1
}

test "a click on “Try” uses an unfinished entry first, and each is a step to undo" {
  tab = open_tab("/")
  tab.type("Sprayer working width", "20")
  press_where_it_is(tab, "Try the 6 m drill")
  expect tab.value("Sprayer working width") == "20" and ordered(tab) == "rows 15–19, 30–34"
  expect tab.texts(css(".tally")) == ["A 6 m drill with 10 shut-offs suits 3 of 5 farms"]
  tab.click("Undo")
  expect tab.value("Drill working width") == "4" and tab.value("Sprayer working width") == "20"
}

test "a click on “Copy link” puts an unfinished entry in the link" {
  tab = open_tab("/")
  tab.type("Drill working width", "6")
  expect share(tab).value("Drill working width") == "6"
}
