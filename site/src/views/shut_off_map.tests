import test_tabs { css, open_tab }
import ./helpers {
  choose_farm, enter, open_with_circuits, ordered, press_again, saved_plan, verdicts,
}

with test_tabs

test "each farm's needs line up under the drill's rows" {
  tab = open_tab("/")
  expect ordered(tab) == "rows 7–11, 22–26"
  expect tab.texts(css(".outlet[aria-pressed=true]")).join(" ") == "7 8 9 10 11 22 23 24 25 26"
  expect tab.attribute(css(".needs:last-child"), "aria-label")
    == "Grand Champ needs rows 7–10, 23–26"
  marked = List
    .filled_by(32, i => i + 1)
    .filter(row => tab.count(css(".needs:last-child .is-needed:nth-child({row + 1})")) == 1)
  expect marked == [7, 8, 9, 10, 23, 24, 25, 26]
  expect tab.count(css(".is-missing")) == 14
  crossed = List
    .filled_by(32, i => i + 1)
    .filter(row => tab.count(css(".is-missing:nth-child({row + 1})")) == 1)
  expect crossed == [3, 4, 5, 6, 12, 13, 14, 19, 20, 21, 27, 28, 29, 30]
}

test "removing a shut-off fails just the farms that use it, and pressing again restores it" {
  tab = open_tab("/")
  tab.click("Row 11")
  expect verdicts(tab) == [true, false, false, true, true]
  expect tab.is_visible("9 shut-offs, placed by hand")
  tab.click("Row 11")
  expect verdicts(tab) == [true, true, false, true, true]
}

test "rows picked by hand outlast a narrower drill, until they're handed back to the page" {
  tab = open_tab("/")
  tab.click("Row 32")
  enter(tab, "Drill working width", "3")
  expect ordered(tab) == "rows 7–11, 22–24"
  enter(tab, "Drill working width", "4")
  expect ordered(tab) == "rows 7–11, 22–26, 32"
  tab.click("Place them for me")
  expect tab.value("Shut-offs, at most") == "12"
}

test "rows picked on a wider drill outlast changes to a narrower one's shut-offs" {
  (pressed, rows) = each(
    (css(".outlet", text: "1"), "1, 7–11, 22–26, 32"),
    (css(".remedy:first-of-type"), "4–11, 19–26, 32"),
  )

  tab = open_tab("/")
  choose_farm(tab, "La Chênaie")
  tab.click("Row 32")
  enter(tab, "Drill working width", "3")
  tab.click(pressed)
  enter(tab, "Drill working width", "4")
  expect ordered(tab) == "rows {rows}"
}

test "pressing a row twice without moving the pointer fits it and removes it" {
  tab = open_with_circuits(2)
  tab.resize(1280, 900)
  tab.click("Row 8")
  tab.scroll_by("Row 8", 0.0, tab.bounding_box("Row 8").y - 450.0)
  tab.hover("Row 8")
  for is_fitted in [true, false] {
    press_again(tab)
    expect tab.attribute("Row 8", "aria-pressed") == "{is_fitted}"
  }

  expect not saved_plan(tab).contains("latches")
}

// Between them, these add and take away lines both above the map and below it. They all have to be
// in sight, or the test itself would scroll to them.
const presses: List<Text> = [
  "Row 8", "Row 8", "Row 11", "Latch row 7 open", "Row 1", "Row 2", "Row 3", "Row 4", "Row 11",
  "Circuit of row 7", "Circuit of row 9", "Latch row 9 open", "Row 9", "Row 7", "Row 4", "Row 3",
]

test "nothing that's pressed on the map moves it, wherever it is in the window" {
  set_time_limit(120s)
  (width, circuits, down) = each((1280, 2, 450.0), (1280, 2, 0.0), (480, 2, 450.0), (1000, 0, 0.0))
  tab = if circuits == 0 { open_tab("/") } else { open_with_circuits(circuits) }
  tab.resize(width, 1100)
  tab.scroll_by("Row 8", 0.0, 0.0)

  // With no distance from the top, that's as far as the page can scroll.
  tab.scroll_by("Row 8", 0.0, tab.bounding_box("Row 8").y - down)
  before = tab.bounding_box("Row 8").y
  for target in presses {
    if circuits == 0 and not target.starts_with("Row") { continue }
    if target.starts_with("Circuit") {
      tab.type(target, if tab.value(target) == "a" { "B" } else { "A" })
    } else {
      tab.click(target)
    }

    expect (tab.bounding_box("Row 8").y - before).abs() <= 1.0
  }
}

test "a press that ends an entry doesn't move the map" {
  tab = open_with_circuits(2)
  tab.resize(1280, 900)
  tab.type("Sprayer working width", "21")
  tab.hover("Row 8")
  before = tab.bounding_box("Row 8").y
  press_again(tab)
  expect tab.attribute("Row 8", "aria-pressed") == "false" and not verdicts(tab)[0]
  expect (tab.bounding_box("Row 8").y - before).abs() <= 1.0
}
