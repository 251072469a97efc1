import test_tabs { css, open_tab }
import ./helpers {
  choose_farm, enter, has_saved_plan, notices, open_phone, open_with_circuits, ordered, press_again,
  press_latches, press_where_it_is, saved_plan, share, to_latch, verdicts,
}

with test_tabs

test "a click that ends a refused entry still lands, and the refusal is told" {
  tab = open_with_circuits(2)
  tab.resize(1280, 900)
  tab.type("Sprayer wheel spacing", "abc")
  press_where_it_is(tab, "Has a spreader")
  expect not tab.is_checked("Has a spreader") and tab.value("Sprayer wheel spacing") == "1.8"
  refusal = "“abc” wasn't used. Enter 1.2 to 3.2 m, in steps of 0.01."
  expect tab.texts(css(".measure .danger")) == [refusal]
  expect notices(tab) == ["Sprayer wheel spacing: {refusal}"]
}

// Each is a field, what's typed in it, and a control that the entry moves or redraws.
fn entries_and_targets() -> List<(Text, Text, Text)> {
  [
    ("Row spacing", "abc", "Has a spreader"),
    ("Row spacing", "abc", "Remove this farm"),
    ("Sprayer wheel spacing", "abc", "Spreader tire width"),
    ("Sprayer tire width", "320", "Has a spreader"),
    ("Sprayer working width", "21", css("[role=tab]:first-child .status")),
    ("Sprayer working width", "21", css("[role=tab]:nth-child(2) .status")),
    ("Sprayer working width", "21", "All farms as CSV"),
    ("Sprayer working width", "21", css(".lane-sheet nav button", text: "2")),
    ("Sprayer working width", "21", css(".pin", text: "Lane 2")),
    ("Shut-offs, at most", "6", "Row 1"),
    ("Drill working width", "6", "Row 8"),
    ("Shut-offs, at most", "20", "Try the 5 m drill"),
  ]
}

test "a click or a tap that ends any entry does just what it would have done after Enter" {
  set_time_limit(120s)
  (is_finger, (label, text, target)) = (each(false, true), each(entries_and_targets()))
  var outcomes = List<List<Text>>()
  for has_enter in [true, false] {
    tab = open_tab("/", browser: "{has_enter}")
    tab.resize(if is_finger { 390 } else { 1280 }, 900)
    enter(tab, "Sprayer tire width", "1")
    tab.type(label, text)
    if has_enter { tab.press("enter") }
    if is_finger { tab.tap(target) } else { press_where_it_is(tab, target) }
    saved = if has_saved_plan(tab) { saved_plan(tab) } else { "nothing saved" }
    expect notices(tab).any(it => it.contains("“abc” wasn't used")) == (text == "abc")
    counts = "{tab.downloads().size} downloads, {tab.count(css("input:focus"))} fields in focus"
    outcomes.push([saved, counts] + tab.texts(css("main")) + notices(tab))
  }

  expect outcomes[1] == outcomes[0]
}

test "a swipe from a slider leaves its knob alone, and an entry for the next tap to end" {
  slider = "Sprayer working width slider"
  tab = open_phone()
  tab.resize(390, 800)
  enter(tab, "Sprayer working width", "20")
  tab.type("Sprayer wheel spacing", "abc")
  tab.finger_down(slider, 20.0, 18.0)
  expect tab.value(slider) == "20000"
  tab.finger_move(slider, 20.0, -22.0)
  tab.finger_up()
  tab.tap("Has a spreader")
  expect not tab.is_checked("Has a spreader") and notices(tab).size == 1
}

test "a click on “Try” uses an unfinished entry first, and each is a step to undo" {
  tab = open_tab("/")
  tab.type("Sprayer working width", "20")
  press_where_it_is(tab, "Try the 6 m drill")
  expect tab.value("Sprayer working width") == "20" and ordered(tab) == "rows 15–19, 30–34"
  expect tab.texts(css(".tally")) == ["A 6 m drill with 10 shut-offs suits 3 of 5 farms"]
  tab.click("Undo")
  expect tab.value("Drill working width") == "4" and tab.value("Sprayer working width") == "20"
}

test "a click on “Copy link” puts an unfinished entry in the link" {
  tab = open_tab("/")
  tab.type("Drill working width", "6")
  expect share(tab).value("Drill working width") == "6"
}

test "an entry that's left unfinished goes to its own farm, and not the next one chosen" {
  tab = open_tab("/")
  tab.type("Sprayer working width", "20")
  choose_farm(tab, "Bois Joli")
  expect tab.value("Sprayer working width") == "24"
  expect tab.texts(css("[role=tab] small"))[..2] == ["20 m and 28 m", "24 m and 24 m"]
}

test "a click that ends an entry takes a remedy only if it still has the figures that it showed" {
  set_time_limit(120s)
  (label, text, is_taken) = each(
    ("Shut-offs, at most", "13", true),
    ("Sprayer tire width", "310", true),
    ("Sprayer working width", "22", false),
    ("Sprayer working width", "27", false),
    ("Sprayer working width", "28", false),
  )

  tab = open_tab("/")
  choose_farm(tab, "La Chênaie")
  tab.type(label, text)
  press_where_it_is(tab, css(".remedy b", text: "Lanes every 20 m"))
  expect tab.value(label) == text
  expect tab.value("Distance between lanes") == if is_taken { "passes_under" } else { "sprayer" }
  expect notices(tab).has("That wasn't done, since your entry changed what you pressed.")
    != is_taken
}

test "pressing a row twice without moving the pointer fits it and removes it" {
  tab = open_with_circuits(2)
  tab.resize(1280, 900)
  tab.click("Row 8")
  tab.scroll_by("Row 8", 0.0, tab.bounding_box("Row 8").y - 450.0)
  tab.hover("Row 8")
  for is_fitted in [true, false] {
    press_again(tab)
    expect tab.attribute("Row 8", "aria-pressed") == "{is_fitted}"
  }

  expect not saved_plan(tab).contains("latches")
}

// Between them, these add and take away lines both above the map and below it. They all have to be
// in sight, or the test itself would scroll to them.
const presses: List<Text> = [
  "Row 8", "Row 8", "Row 11", "Latch row 7 open", "Row 1", "Row 2", "Row 3", "Row 4", "Row 11",
  "Circuit of row 7", "Circuit of row 9", "Latch row 9 open", "Row 9", "Row 7", "Row 4", "Row 3",
]

test "nothing that's pressed on the map moves it, wherever it is in the window" {
  set_time_limit(120s)
  (width, circuits, down) = each((1280, 2, 450.0), (1280, 2, 0.0), (480, 2, 450.0), (1000, 0, 0.0))
  tab = if circuits == 0 { open_tab("/") } else { open_with_circuits(circuits) }
  tab.resize(width, 1100)
  tab.scroll_by("Row 8", 0.0, 0.0)

  // With no distance from the top, that's as far as the page can scroll.
  tab.scroll_by("Row 8", 0.0, tab.bounding_box("Row 8").y - down)
  before = tab.bounding_box("Row 8").y
  for target in presses {
    if circuits == 0 and not target.starts_with("Row") { continue }
    if target.starts_with("Circuit") {
      tab.type(target, if tab.value(target) == "a" { "B" } else { "A" })
    } else {
      tab.click(target)
    }

    expect (tab.bounding_box("Row 8").y - before).abs() <= 1.0
  }
}

test "a press that ends an entry doesn't move the map" {
  tab = open_with_circuits(2)
  tab.resize(1280, 900)
  tab.type("Sprayer working width", "21")
  tab.hover("Row 8")
  before = tab.bounding_box("Row 8").y
  press_again(tab)
  expect tab.attribute("Row 8", "aria-pressed") == "false" and not verdicts(tab)[0]
  expect (tab.bounding_box("Row 8").y - before).abs() <= 1.0
}

test "the locks stay where they are as lines appear above them" {
  tab = open_with_circuits(1)
  tab.resize(each(360, 1280), 900)
  tab.hover("Latch row 7 open")
  before = tab.bounding_box("Latch row 7 open").y
  press_latches(tab, [7])
  expect to_latch(tab) == "row 7" and (tab.bounding_box("Latch row 7 open").y - before).abs() <= 1.0
}
