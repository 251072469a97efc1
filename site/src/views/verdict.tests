import test_tabs { css, open_tab }
import ./helpers { choose_farm, verdicts }

with test_tabs

test "each remedy says what it costs, and works" {
  tab = open_tab("/")
  choose_farm(tab, "La Chênaie")
  expect tab.texts(css(".remedy b"))
    == ["Fit 14 more shut-offs", "Lanes every 20 m", "Lanes every 24 m"]
  expect tab.texts(css(".remedy small")) == [
    "24 in all",
    "sprayer overlaps 1 m, spreader overlaps 1 m",
    "sprayer misses 3 m, spreader misses 3 m",
  ]
  tab.click(css(".remedy:nth-of-type({each(1, 2, 3)})"))
  expect verdicts(tab) == [true, true, true, true, true]
  expect tab.count(css(".remedy")) == 0
}

test "a farm that has chosen the wrong first pass is offered the right one" {
  tab = open_tab("/")
  choose_farm(tab, "Le Moulin")
  tab.click("Row 7")
  tab.click("Row 26")
  tab.type("First pass", "Always half width")
  expect tab.texts(css(".remedy b"))[1] == "Open with a full pass"
}
