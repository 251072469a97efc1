import test_tabs { css, open_tab }
import ../rules/farm { Farm }
import ../rules/helpers as rule_helpers { plan_of, farm_of }
import ./helpers {
  choose_circuits, choose_farm, enter, farm_names, losses_shown, open_with, open_with_circuits,
  verdicts,
}

with test_tabs

test "every farm gets a verdict, and the heading counts them" {
  tab = open_tab("/")
  expect verdicts(tab) == [true, true, false, true, true]
  expect tab.texts(css(".tally")) == ["A 4 m drill with 10 shut-offs suits 4 of 5 farms"]
  enter(tab, "Shut-offs, at most", "7")
  expect verdicts(tab) == [true, false, false, true, false]
  expect tab.texts(css(".tally")) == ["A 4 m drill with 6 shut-offs suits 2 of 5 farms"]
}

test "a new farm is selected, ready to be named" {
  tab = open_tab("/")
  tab.click("Add a farm")
  expect tab.is_focused("Farm's name") and farm_names(tab).last() == "Farm 6"
  tab.type("Farm's name", "L'Étang")
  expect farm_names(tab)[4..] == ["Grand Champ", "L'Étang"]
}

test "farms can be added up to the limit, and removed down to one" {
  set_time_limit(120s)
  tab = open_tab("/")
  for _ in 0..11 { tab.click("Add a farm") }
  expect tab.is_disabled("16 farms is the most")
  choose_farm(tab, "Bois Joli")
  tab.click("Remove this farm")
  expect farm_names(tab)[..2] == ["Les Tilleuls", "La Chênaie"]
  for _ in 0..14 { tab.click("Remove this farm") }
  expect farm_names(tab) == ["Les Tilleuls"] and tab.is_disabled("Remove this farm")
}

test "a compatible farm's tab still says if it has misses or overlaps" {
  tab = open_tab("/")
  enter(tab, "Spreader working width", "30")
  expect tab.texts(css("[role=tab] .status")) == [
    "Compatible, overlaps, past the edge",
    "Compatible",
    "Not compatible",
    "Compatible, past the edge",
    "Compatible, misses",
  ]
}

test "one machine's overlaps don't hide the other's misses" {
  tab = open_tab("/")
  enter(tab, "Sprayer working width", "30")
  enter(tab, "Spreader working width", "24")
  tab.type("Distance between lanes", "28 m, whole passes, rounded down")
  expect tab.texts(css("[role=tab] .status"))[0] == "Compatible, misses, past the edge"
}

test "a compatible farm's tab warns if either machine reaches more than 0.5 m past the edge" {
  tab = open_with(plan_of(4000, 125, [
    Farm { ..farm_of(13_000), spacing: :passes_under },
    Farm { ..farm_of(13_100), spacing: :passes_under },
    farm_of(12_000, spreader: 22_000),
    farm_of(13_000, spreader: 24_000),
  ]))

  expect tab.texts(css("[role=tab] .status")) == [
    "Compatible, overlaps",
    "Compatible, overlaps, past the edge",
    "Compatible, misses, past the edge",
    "Not compatible",
  ]
}

test "with rows 50 cm apart, only Grand Champ has unmarked lanes" {
  tab = open_tab("/")
  expect tab.texts(css("[role=tab] .status")) == [
    "Compatible",
    "Compatible",
    "Not compatible",
    "Compatible, past the edge",
    "Compatible, misses",
  ]
  enter(tab, "Row spacing", "50")
  expect tab.texts(css("[role=tab] .status")) == [
    "Compatible",
    "Compatible",
    "Compatible",
    "Compatible, past the edge",
    "Compatible, misses, unmarked lanes",
  ]
  expect not tab.has_text(css(".verdict"), "unmarked lanes")
  choose_farm(tab, "Grand Champ")
  expect tab.has_text(css(".verdict"), "unmarked lanes, starting with lane 1.")
}

test "one unmarked lane among marked ones is explained, on paper too" {
  tab = open_with(plan_of(4500, 450, [farm_of(24_000)]))
  expect tab.texts(css("[role=tab] .status")) == ["Compatible, unmarked lanes"]
  for lane in 1..=3 {
    tab.click(css(".pin", text: "Lane {lane}"))
    expect (tab.count(css(".line-closed")) == 0) == (lane == 2)
  }

  tab.set_printing(true)
  expect tab.texts(css(".verdict p")) == [
    "Compatible. Every wheel runs in an unsown lane, through the full repeat of 16 passes. "
      + "But there are unmarked lanes, starting with lane 2. The wheels fit between the rows "
      + "there, so no row closes, and the driver has nothing to steer by.",
  ]
}

test "a farm that stops being compatible loses its warning of unmarked lanes" {
  tab = open_with(plan_of(4500, 450, [farm_of(24_000)]))
  enter(tab, "Shut-offs, at most", "0")
  expect tab.texts(css("[role=tab] .status")) == ["Not compatible"]
  expect not tab.has_text(css(".verdict"), "unmarked lanes")
}

test "a compatible farm with a loss says so on its tab, and gives it in its verdict" {
  tab = open_with_circuits(2)
  expect tab.texts(css("[role=tab] .status")) == [
    "Compatible",
    "Compatible, extra rows",
    "Not compatible",
    "Compatible, past the edge, extra rows",
    "Compatible, misses, extra rows",
  ]
  expect losses_shown(tab) == [0, 105, 105, 70]
  tab.set_printing(true)
  expect tab.is_visible("70 m² per hectare")
  tab.set_printing(false)
  choose_circuits(tab, 4)
  expect not tab.has_text(css(".farm-tabs"), "extra rows") and tab.count(css(".loss")) == 0
}

test "the losses follow a wiring that's changed by hand" {
  tab = open_with_circuits(2)
  tab.type("Circuit of row 22", "B")
  expect losses_shown(tab) == [45, 105, 209, 70]
  tab.click("Row 1")
  expect losses_shown(tab) == [45, 157, 209, 105]
  choose_circuits(tab, 1)
  choose_circuits(tab, 2)
  expect losses_shown(tab) == [224, 157, 625, 105]
}
