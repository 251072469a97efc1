import test_tabs { css, open_tab }
import ../measures { Measure }
import ./helpers { bands, choose_farm, enter, notices }

with test_tabs

test "each of the sprayer's sizes moves the tramlines" {
  tab = open_tab("/")
  enter(tab, "Shut-offs, at most", "32")
  tab.click("Has a spreader")
  tab.type("Sprayer working width slider", "20000")
  expect bands(tab, ".unsown")[..2] == ["8.875 to 9.250", "10.750 to 11.125"]
  enter(tab, "Sprayer wheel spacing", "2,25")
  expect bands(tab, ".unsown")[..2] == ["8.750 to 9.000", "11.000 to 11.250"]
  enter(tab, "Sprayer tire width", "480")
  expect bands(tab, ".unsown")[..2] == ["8.625 to 9.125", "10.875 to 11.375"]
  enter(tab, "Steering margin", "10")
  expect bands(tab, ".unsown")[..2] == ["8.500 to 9.250", "10.750 to 11.500"]
}

test "with no shut-offs, the wheels are drawn on the crop" {
  tab = open_tab("/")
  enter(tab, "Shut-offs, at most", "0")
  expect bands(tab, ".unsown") == []
  expect bands(tab, ".field .run-over")[..2] == ["12.875 to 13.250", "14.750 to 15.125"]
}

test "the drill says how many rows fit, and their true spacing" {
  tab = open_tab("/")
  enter(tab, "Row spacing", "15")
  expect tab.is_visible("That makes 27 rows, 14.81 cm apart.")
  enter(tab, "Drill working width", "3")
  expect tab.is_visible("That makes 20 rows, 15 cm apart.")
}

test "a bad entry changes nothing and says why, until there's a good one" {
  tab = open_tab("/")
  enter(tab, "Drill working width", "40")
  expect tab.texts(css(".measure .danger"))
    == ["“40” wasn't used. Enter 2 to 12 m, in steps of 0.1."]
  expect tab.value("Drill working width") == "4"
  tab.type("Drill working width slider", "6000")
  expect tab.count(css(".measure .danger")) == 0 and tab.value("Drill working width") == "6"
}

test "lanes go back to the sprayer's width while the spreader is off" {
  tab = open_tab("/")
  enter(tab, "Spreader working width", "36")
  tab.type("Distance between lanes", "36 m, the spreader's width")
  expect bands(tab, ".unsown")[0] == "16.875 to 17.250"
  tab.click("Has a spreader")
  expect tab.value("Distance between lanes") == "sprayer"
  tab.click("Has a spreader")
  expect tab.value("Spreader working width") == "36"
}

test "the automatic first pass says which width it comes to" {
  tab = open_tab("/")
  expect tab.texts(css("option[value=automatic]")) == ["Automatic: full width"]
  enter(tab, "Sprayer working width", "24")
  expect tab.texts(css("option[value=automatic]")) == ["Automatic: half width"]
}

const fields: List<(Text, Measure)> = [
  ("Drill working width", :drill_width),
  ("Row spacing", :row_spacing),
  ("Shut-offs, at most", :shut_offs),
  ("Sprayer working width", :working_width),
  ("Spreader working width", :working_width),
  ("Sprayer wheel spacing", :wheel_spacing),
  ("Sprayer tire width", :tire),
  ("Steering margin", :margin),
]

test "the rules take both ends of every field's range" {
  tab = open_tab("/")
  for is_high in [false, true] {
    for (label, measure) in fields {
      text = measure.show(if is_high { measure.high } else { measure.low })
      enter(tab, label, text)
      expect tab.value(label) == text
    }
  }
}

test "a bad entry is still reported if the member goes straight to another farm" {
  tab = open_tab("/")
  tab.type("Sprayer wheel spacing", "2,125")
  choose_farm(tab, "Bois Joli")
  expect notices(tab)
    == ["Sprayer wheel spacing: “2,125” wasn't used. Enter 1.2 to 3.2 m, in steps of 0.01."]
}

test "a bad entry is reported whatever takes its field away" {
  (label, next) = each(
    ("Steering margin", "Add a farm"),
    ("Spreader tire width", "Has a spreader"),
    ("Shut-offs, at most", "Row 1"),
  )

  tab = open_tab("/")
  tab.type(label, "9999")
  tab.click(next)
  expect tab.count(css(".measure .danger")) == 0
  expect notices(tab).map(text => "{text.cut('.').0}") == ["{label}: “9999” wasn't used"]
}
