import test_tabs { css, open_tab }
import ./helpers { choose_farm, enter, ordered, verdicts }

with test_tabs

test "each farm's needs line up under the drill's rows" {
  tab = open_tab("/")
  expect ordered(tab) == "rows 7–11, 22–26"
  expect tab.texts(css(".outlet[aria-pressed=true]")).join(" ") == "7 8 9 10 11 22 23 24 25 26"
  expect tab.attribute(css(".needs:last-child"), "aria-label")
    == "Grand Champ needs rows 7–10, 23–26"
  marked = List
    .filled_by(32, i => i + 1)
    .filter(row => tab.count(css(".needs:last-child .is-needed:nth-child({row + 1})")) == 1)
  expect marked == [7, 8, 9, 10, 23, 24, 25, 26]
  expect tab.count(css(".is-missing")) == 14
  crossed = List
    .filled_by(32, i => i + 1)
    .filter(row => tab.count(css(".is-missing:nth-child({row + 1})")) == 1)
  expect crossed == [3, 4, 5, 6, 12, 13, 14, 19, 20, 21, 27, 28, 29, 30]
}

test "removing a shut-off fails just the farms that use it, and pressing again restores it" {
  tab = open_tab("/")
  tab.click("Row 11")
  expect verdicts(tab) == [true, false, false, true, true]
  expect tab.is_visible("9 shut-offs, placed by hand")
  tab.click("Row 11")
  expect verdicts(tab) == [true, true, false, true, true]
}

test "rows picked by hand outlast a narrower drill, until they're handed back to the page" {
  tab = open_tab("/")
  tab.click("Row 32")
  enter(tab, "Drill working width", "3")
  expect ordered(tab) == "rows 7–11, 22–24"
  enter(tab, "Drill working width", "4")
  expect ordered(tab) == "rows 7–11, 22–26, 32"
  tab.click("Place them for me")
  expect tab.value("Shut-offs, at most") == "12"
}

test "rows picked on a wider drill outlast changes to a narrower one's shut-offs" {
  (pressed, rows) = each(
    (css(".outlet", text: "1"), "1, 7–11, 22–26, 32"),
    (css(".remedy:first-of-type"), "4–11, 19–26, 32"),
  )

  tab = open_tab("/")
  choose_farm(tab, "La Chênaie")
  tab.click("Row 32")
  enter(tab, "Drill working width", "3")
  tab.click(pressed)
  enter(tab, "Drill working width", "4")
  expect ordered(tab) == "rows {rows}"
}
