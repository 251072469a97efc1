import test_tabs { css, open_tab, wait }
import ./helpers { enter, verdicts }

with test_tabs

// With 3 m, only the 28 m sprayer isn't a whole number of passes. The rest need rows 3–7 and 18–22.
test "the table counts farms, shut-offs and passes for each drill" {
  tab = open_tab("/")
  expect tab.texts(css(".comparison td"))[..12] == [
    "3 m", "24", "4 of 5", "14", "28 passes", "Try",
    "4 m", "32", "4 of 5", "24", "42 passes", "Chosen",
  ]
}

test "trying any drill gives the count that the table promised" {
  tab = open_tab("/")
  tab.click("Row 1")
  (widths, counts) = (tab.texts(css(".comparison strong")), tab.texts(css(".comparison .count")))
  expect widths.size == 8
  for i, width in widths {
    tab.click("Try the {width} drill")
    expect tab.has_text(css(".tally"), "A {width} drill")
    expect "{verdicts(tab).count(it => it)} of 5" == counts[i]
    pips = [1, 2, 3, 4, 5].map(nth => tab.count(css("tr:has(.badge) .lit:nth-child({nth})")) == 1)
    expect pips == verdicts(tab)
  }
}

test "the drill that suits most farms is first, and then the one that needs fewest shut-offs" {
  tab = open_tab("/")
  enter(tab, "Shut-offs, at most", each("10", "120"))
  (suited, needed) =
    (tab.texts(css(".comparison .count")), tab.texts(css(".comparison td:nth-child(4)")))
  ranks = List.filled_by(8, i => (-leading_number(suited[i]), leading_number(needed[i])))
  expect ranks == ranks.sorted()
}

fn leading_number(text: Str) -> Int { text.cut(' ').0.to_int() else panic("not a number") }

test "an unusual width joins the table" {
  tab = open_tab("/")
  enter(tab, "Drill working width", "4,8")
  expect tab.texts(css(".comparison tr:has(.badge) strong")) == ["4.8 m"]
}

test "a mark in the table names its farm" {
  tab = open_tab("/")

  // The first hover scrolls to the table. That has to be over, or it can dismiss the tooltip.
  tab.hover(css("tr:has(.badge) .count"))
  wait(1s)
  tab.hover(css("tr:has(.badge) .pip:not(.lit)"))
  wait(1s)
  expect tab.texts(css(".floating-panel")) == ["La Chênaie"]
}
