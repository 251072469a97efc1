import test_tabs { css, open_tab }
import ./helpers { bands, choose_farm, enter, number_of }

with test_tabs

test "the tires stand over the closed rows, which count down on a return pass" {
  tab = open_tab("/")
  expect tab.texts(css(".lane-sheet h2")) == ["Lane 1 up close, 14 m from the edge"]
  expect tab.texts(css(".line-closed text")) == ["25", "24", "23", "10", "9", "8"]
  expect tab.texts(css(".bracket-name")) == ["Rows of pass 4"]

  // At 5 mm to a unit, the left tire is from 105 to 75 cm left, and row 24 is 93.75 cm left.
  expect number_of(tab, ".axle-sprayer .tire", 1, "x") == -210.0
  expect number_of(tab, ".axle-sprayer .tire", 1, "width") == 60.0
  expect tab.attribute(css(".line-closed", text: "24"), "transform") == "translate(-187.5 0)"
}

test "a pin on the field chooses its lane" {
  tab = open_tab("/")
  tab.click(css(".pin", text: "Lane 2"))
  expect tab.texts(css(".lane-sheet h2")) == ["Lane 2 up close, 42 m from the edge"]
  expect tab.texts(css(".line-closed text")) == ["8", "9", "10", "23", "24", "25"]
}

test "a lane that the spreader skips has only the sprayer's tires" {
  tab = open_tab("/")
  choose_farm(tab, "Le Moulin")
  expect tab.count(css(".close-up .tire")) == 4
  tab.click(css(".lane-sheet nav button", text: "2"))
  expect tab.count(css(".close-up .tire")) == 2
}

// Lane 3 is in the field's 18th pass, and the repeat has 14.
test "a lane beyond the first repeat names the pass as the sheet does" {
  tab = open_tab("/")
  tab.click(css(".pin", text: "Lane 3"))
  expect tab.texts(css(".bracket-name")) == ["Rows of pass 4"]
}

// The spreader's wider tires only run in the middle lane of three.
test "the close-up starts at the first lane that has crop in the way" {
  tab = open_tab("/")
  choose_farm(tab, "Le Moulin")
  enter(tab, "Shut-offs, at most", "6")
  enter(tab, "Spreader working width", "36")
  enter(tab, "Spreader tire width", "420")
  expect tab.texts(css(".pin.blocked")) == ["Lane 2", "Lane 5", "Lane 8"]
  crossed = tab.texts(css(".pin:has(.mark[d$='l 7 7 m 0 -7 l -7 7'])"))
  expect crossed == ["Lane 2", "Lane 5", "Lane 8"]
  expect tab.texts(css(".lane-sheet h2")) == ["Lane 2 up close, 18 m from the edge"]
  expect tab.texts(css(".line-run_over text")) == ["11", "22"]
}

test "the field moves along to the last lane of a long repeat" {
  tab = open_tab("/")
  choose_farm(tab, "La Chênaie")
  enter(tab, "Shut-offs, at most", "32")
  tab.click(css(".lane-sheet nav button", text: "8"))
  expect tab.texts(css(".lane-sheet h2")) == ["Lane 8 up close, 157.5 m from the edge"]
  expect tab.texts(css(".distance"))[0] == "90 m"
  expect tab.attribute(css(":nth-child(1 of .tick)"), "d") == "M 60 342 v 18"

  // The picture now begins at 84 m, and lane 5's wheels are at 93.6 m and 95.4 m.
  expect bands(tab, ".unsown")[..2] == ["9.375 to 9.750", "11.250 to 11.625"]
}

// Only the tenth lane needs row 70, though the repeat has nine. A phone shows just four at a time.
test "the close-up reaches the lane that a half pass keeps out of the first repeat" {
  tab = open_tab("/")
  tab.resize(360, 740)
  enter(tab, "Drill working width", "9")
  enter(tab, "Shut-offs, at most", "72")
  tab.click("Has a spreader")
  enter(tab, "Sprayer working width", "10")
  expect tab.is_visible(css(".lane-sheet nav button", text: "10"))
  tab.click("Row 70")
  expect tab.texts(css(".lane-sheet h2")) == ["Lane 10 up close, 95 m from the edge"]
  expect tab.texts(css(".line-run_over text")) == ["70"]
}
