import test_tabs { css, open_tab }
import ../rules/helpers as rule_helpers { plan_of, farm_of }
import ./helpers { bands, choose_farm, enter, open_with, open_with_circuits, ordered }

with test_tabs

test "the first farm's tramlines are 90 cm to each side of 14 m, 42 m and so on" {
  tab = open_tab("/")
  expect bands(tab, ".unsown") == [
    "12.875 to 13.250", "14.750 to 15.125", "40.875 to 41.250", "42.750 to 43.125",
    "68.875 to 69.250", "70.750 to 71.125", "96.875 to 97.250", "98.750 to 99.125",
  ]
  expect bands(tab, ".strip.up")[..2] == ["0.000 to 4.000", "8.000 to 12.000"]
  expect tab.texts(css(".pass-number"))[12..16] == ["13", "14", "1", "2"]
}

test "a 32 m spreader in 36 m lanes misses 4 m between trips, and 2 m at the edge" {
  tab = open_tab("/")
  expect tab.count(css(".seam-miss, .seam-overlap")) == 0
  choose_farm(tab, "Grand Champ")
  expect bands(tab, ".work-spreader .seam-miss")
    == ["0.000 to 2.000", "34.000 to 38.000", "70.000 to 74.000"]
  expect tab.texts(css(".coverage dd")) == [
    "Each trip meets the next, with no miss or overlap.",
    "Misses 4 m in every 36 m, or 11.1% of the ground. Its first trip leaves 2 m along the edge.",
  ]
}

test "a 21 m sprayer in 20 m lanes overlaps" {
  tab = open_tab("/")
  choose_farm(tab, "La Chênaie")
  tab.type("Distance between lanes", "20 m, whole passes, rounded down")
  expect bands(tab, ".work-sprayer .seam-overlap")[..2] == ["19.500 to 20.500", "39.500 to 40.500"]
  expect tab.texts(css(".coverage dd"))[0]
    == "Overlaps 1 m in every 20 m, or 5.0% of the ground. Its first trip reaches 0.5 m past the edge."
}

test "a spreader of twice the sprayer's width takes every other lane" {
  tab = open_tab("/")
  choose_farm(tab, "Le Moulin")
  expect tab.texts(css(".coverage dt"))
    == ["12 m sprayer, in every lane", "24 m spreader, in 1 lane of every 2"]
  expect bands(tab, ".work-spreader .treated")[..2] == ["-6.000 to 18.000", "18.000 to 42.000"]
}

test "the stripes follow the drill's direction, from a half pass at either side" {
  tab = open_tab("/")
  choose_farm(tab, "Bois Joli")
  expect bands(tab, ".strip.up")[..2] == ["0.000 to 2.000", "6.000 to 10.000"]
  tab.type("Start with the field's edge", "On the driver's right")
  expect bands(tab, ".strip.up")[..2] == ["2.000 to 6.000", "10.000 to 14.000"]
}

test "the first sprayer stands at 14 m, on 30 cm tires that are 1.8 m apart" {
  tab = open_tab("/")
  expect tab.attribute(css(".work-sprayer > g:first-of-type"), "transform") == "translate(140 0)"
  wheels = bands(tab, ".work-sprayer > g:first-of-type > .wheel")
  expect wheels[0] == "-1.050 to -0.750" and wheels[2] == "0.750 to 1.050"
}

test "four shut-offs on 25 rows suit three sprayers, since a half pass moves the lanes" {
  tab = open_with(plan_of(3000, 120, [farm_of(18_000), farm_of(21_000), farm_of(24_000)]))
  enter(tab, "Shut-offs, at most", "4")
  expect tab.texts(css(".tally")) == ["A 3 m drill with 4 shut-offs suits 3 of 3 farms"]
  expect ordered(tab) == "rows 5–6, 20–21"
  expect tab.texts(css("[role=tab] .status")) == ["Compatible", "Compatible", "Compatible"]
  expect tab.texts(css(".lane-sheet h2")) == ["Lane 1 up close, 8.94 m from the edge"]
  expect tab.has_text(css(".coverage dd"), "Its first trip reaches 0.06 m past the edge.")
  tab.click(css("[role=tab] small", text: "21 m"))
  expect tab.texts(css(".lane-sheet h2")) == ["Lane 1 up close, 10.5 m from the edge"]
}

// Half a row is 60.606 mm here.
test "both pictures follow lanes that have moved, whose distance is given to the millimeter" {
  tab = open_with(plan_of(4000, 120, [farm_of(24_000, spreader: 22_000)]))
  expect tab.texts(css(".lane-sheet h2")) == ["Lane 1 up close, 11.939 m from the edge"]
  expect bands(tab, ".unsown")[..2] == ["10.909 to 11.152", "12.727 to 12.970"]
  expect bands(tab, ".work-sprayer .treated")[..2] == ["-0.061 to 23.939", "23.939 to 47.939"]
  expect bands(tab, ".work-spreader .seam-miss")[..2] == ["0.000 to 0.939", "22.939 to 24.939"]
  expect tab.has_text(css(".notes-spreader"), "Its first trip leaves 0.939 m along the edge.")
  expect tab.attribute(css(".pin.chosen g"), "transform") == "translate(119.39 16)"
  expect tab.texts(css(".line-closed text")) == ["25", "24", "10", "9"]
  expect tab.attribute(css(".line-sown", text: "17"), "transform") == "translate(0 0)"
}

test "both pictures show extra rows apart from the tramlines, and have a key to them" {
  tab = open_with_circuits(2)
  choose_farm(tab, "Bois Joli")
  expect bands(tab, ".unsown")[..2] == ["10.875 to 11.375", "12.625 to 13.125"]
  expect bands(tab, ".field .extra")[..2] == ["10.750 to 10.875", "13.125 to 13.250"]
  expect tab.texts(css(".line-extra text")) == ["26", "7"] and tab.count(css(".line-closed")) == 8
  expect tab.count(css(".line-extra .plant")) == 0
  expect tab.is_visible("Unsown extra row") and tab.has_text(css(".lane-sheet"), "are extra")
  tab.type("Circuits", "Each row by itself")
  expect tab.count(css(".field .extra, .line-extra")) == 0
  expect not tab.is_visible("Unsown extra row")
    and not tab.has_text(css(".lane-sheet"), "are extra")
}
