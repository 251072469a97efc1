import json
import test_tabs { BrowserTab, css, open_tab, wait }
import ../rules/example { example_plan }
import ./helpers {
  choose_circuits, choose_farm, enter, has_saved_plan, link_to, loss_in, losses_shown, notices,
  open_with, open_with_circuits, ordered, saved_plan, share, take_remedy_named, verdicts,
  wiring_listed,
}

with test_tabs

// With 3 m, only the 28 m sprayer isn't a whole number of passes. The rest need rows 3–7 and 18–22.
test "the table counts farms, shut-offs and passes for each drill" {
  tab = open_tab("/")
  expect tab.texts(css(".comparison td"))[..14] == [
    "3 m", "24", "4 of 5", "14", "28 passes", "Try", "5 of 5 Try full width",
    "4 m", "32", "4 of 5", "24", "42 passes", "Chosen", "",
  ]
}

test "trying any drill gives the count that the table promised" {
  tab = open_tab("/")
  tab.click("Row 1")
  (widths, counts) = (tab.texts(css(".comparison strong")), tab.texts(css(".comparison .count")))
  expect widths.size == 8
  for i, width in widths {
    tab.click("Try the {width} drill")
    if i == 0 { tab.click("Replace them") }
    expect tab.has_text(css(".tally"), "A {width} drill")
    expect "{verdicts(tab).count(it => it)} of 5" == counts[i]
    pips = [1, 2, 3, 4, 5].map(nth => tab.count(css("tr:has(.badge) .lit:nth-child({nth})")) == 1)
    expect pips == verdicts(tab)
  }
}

test "the drill that suits most farms is first, and then the one that needs fewest shut-offs" {
  tab = open_tab("/")
  enter(tab, "Shut-offs, at most", each("10", "120"))
  (suited, needed) =
    (tab.texts(css(".comparison .count")), tab.texts(css(".comparison td:nth-child(4)")))
  ranks = List.filled_by(8, i => (-leading_number(suited[i]), leading_number(needed[i])))
  expect ranks == ranks.sorted()
}

fn leading_number(text: Str) -> Int { text.cut(' ').0.to_int() else panic("not a number") }

test "an unusual width joins the table" {
  tab = open_tab("/")
  enter(tab, "Drill working width", "4,8")
  expect tab.texts(css(".comparison tr:has(.badge) strong")) == ["4.8 m"]
}

test "a mark in the table names its farm" {
  tab = open_tab("/")

  // The first hover scrolls to the table. That has to be over, or it can dismiss the tooltip.
  tab.hover(css("tr:has(.badge) .count"))
  wait(1s)
  tab.hover(css("tr:has(.badge) .pip:not(.lit)"))
  wait(1s)
  expect tab.texts(css(".floating-panel")) == ["La Chênaie"]
}

// Each line that has an offer of full-width first passes, and the count that it gives.
fn offers(tab: BrowserTab) -> List<(Text, Text)> {
  (widths, counts) = (tab.texts(css("tr:has(.offer) strong")), tab.texts(css(".offered")))
  List.filled_by(widths.size, i => (copy widths[i], copy counts[i]))
}

test "full-width first passes let the 3 m drill suit all five, as one step to undo" {
  tab = open_tab("/")
  expect offers(tab).sorted() == [
    ("3 m", "5 of 5"), ("4.5 m", "2 of 5"), ("5 m", "3 of 5"), ("6 m", "4 of 5"), ("9 m", "2 of 5"),
  ]
  expect tab.has_text(
    css(".join-warning"),
    "on the join of two passes, which takes careful steering",
  )
  tab.click("Try full width with the 3 m drill")
  expect tab.texts(css(".tally")) == ["A 3 m drill with 12 shut-offs suits 5 of 5 farms"]
  expect ordered(tab) == "rows 4–10, 19–21, 23–24"
  expect offers(tab) == [] and tab.count(css(".join-warning")) == 0
  tab.click("Undo")
  expect tab.is_disabled("Reset") and tab.is_disabled("Undo") and offers(tab).size == 5
}

test "the chosen drill has a full-width offer too, which leaves a farm on “Always half width”" {
  tab = open_tab("/")
  choose_farm(tab, "La Chênaie")
  tab.type("First pass", "Always half width")
  tab.click("Try the 6 m drill")
  expect tab.texts(css("tr:has(.badge) .offered")) == ["4 of 5"]
  tab.click("Try full width with the 6 m drill")
  expect tab.value("First pass") == "half" and verdicts(tab).count(it => it) == 4
  choose_farm(tab, "Bois Joli")
  expect tab.value("First pass") == "full"
}

test "taking any full-width offer gives the count that it promised" {
  set_time_limit(120s)
  tab = open_tab("/")
  tab.click("Row 1")
  expect not offers(tab).is_empty()
  for (width, count) in offers(tab) {
    tab.click("Try full width with the {width} drill")
    tab.click("Replace them")
    expect tab.has_text(css(".tally"), "A {width} drill")
    expect "{verdicts(tab).count(it => it)} of 5" == count
      and tab.value("Shut-offs, at most") == "12"
    tab.click("Undo")
  }
}

test "trying a drill asks before it replaces shut-offs that were placed by hand" {
  button = each("Try the 3 m drill", "Try the 4 m drill", "Try full width with the 5 m drill")
  tab = open_tab("/")
  tab.click("Row 1")
  before = saved_plan(tab)
  tab.click(button)
  expect tab.is_visible("Replace the shut-offs that you placed by hand?")
  tab.click("Keep mine")
  expect saved_plan(tab) == before
  expect tab.value("Drill working width") == "4" and tab.is_visible("11 shut-offs, placed by hand")
  tab.click(button)
  tab.click("Replace them")
  wait(1s)
  expect tab.value("Shut-offs, at most") == "12" and tab.bounding_box(css(".tally")).y >= 0.0
}

// The loss that a selector finds on each line that has one, narrowest drill first.
fn losses_by_width(tab: BrowserTab, selector: Str) -> List<Text> {
  (widths, found) = (tab.texts(css("tr:has({selector}) strong")), tab.texts(css("tr {selector}")))
  List.filled_by(widths.size, i => "{widths[i]}: {loss_in(found[i])}").sorted()
}

test "with circuits, each line and each offer gives its worst loss, in the same order" {
  tab = open_with_circuits(2)
  expect losses_by_width(tab, ".worst")
    == ["3 m: 105", "3.5 m: 0", "4 m: 105", "4.5 m: 0", "6 m: 105", "8 m: 105", "9 m: 0"]
  expect losses_by_width(tab, ".offered-loss")
    == ["3 m: 521", "4.5 m: 174", "5 m: 438", "6 m: 417", "9 m: 174"]
  order = tab.texts(css(".comparison strong"))
  tab.type("Circuits", "Each row by itself")
  expect tab.texts(css(".comparison strong")) == order
    and tab.count(css(".worst, .offered-loss")) == 0
}

test "a full-width offer keeps the number of circuits, and gives the loss that it promised" {
  tab = open_with_circuits(2)
  tab.click("Try full width with the 3 m drill")
  expect wiring_listed(tab) == ["A: rows 4–5, 19–21, 23–24", "B: rows 6–10"]
  expect losses_shown(tab) == [447, 105, 358, 521, 70]
}

test "with circuits, every button and loss is whole in a window 1,280 pixels wide" {
  farms = example_plan().farms
  (circuits, count) = each((2, 5), (1, 5), (1, 16))
  plan = Plan { ..example_plan(), circuits, farms: List.filled_by(count, i => farms[i % 5]) }
  tab = open_with(plan)

  // The second is what a scroll bar leaves of it.
  for width in [1280, 1263] {
    tab.resize(width, 800)
    expect not tab.overflows_horizontally(css("html, .comparison .in-pane, .comparison td"))
    pane = tab.bounding_box(css(".comparison .in-pane"))
    for selector in [".offer button", ".offered-loss", ".comparison .worst"] {
      boxes = tab.bounding_boxes(css(selector))
      expect boxes.size >= 3
      expect boxes.all(box => box.x >= pane.x and box.x + box.width <= pane.x + pane.width)
    }
  }
}

fn goes_by(tab: BrowserTab, limit: Int) -> Bool {
  tab.has_text(css(".comparison"), "up to {limit} shut-offs")
}

fn suited_by(tab: BrowserTab, width: Str) -> Text {
  at = tab.texts(css(".comparison strong")).find_where(it => it == width) else panic("not compared")
  tab.texts(css(".comparison .count"))[at]
}

test "placing by hand remembers the limit, through a reload and a link" {
  set_time_limit(120s)
  tab = open_tab("/")
  enter(tab, "Shut-offs, at most", "20")
  if each(true, false) {
    for _ in 0..2 { tab.click("Row 1") }
  } else {
    choose_circuits(tab, 2)
    tab.click("Keep the present wiring")
  }

  expect tab.is_visible("10 shut-offs, placed by hand") and goes_by(tab, 20)
  tab.reload()
  for shown in [tab, share(tab)] {
    expect goes_by(shown, 20)
    expect suited_by(shown, "3 m") == "5 of 5" and suited_by(shown, "5 m") == "4 of 5"
    shown.click("Place them for me")
    expect shown.value("Shut-offs, at most") == "20"
    shown.click("Undo")
    expect shown.is_visible("10 shut-offs, placed by hand") and goes_by(shown, 20)
  }
}

test "the comparison goes by the number of shut-offs placed, once that's over the limit" {
  tab = open_tab("/")
  choose_farm(tab, "La Chênaie")
  take_remedy_named(tab, "Fit 14 more shut-offs")
  expect goes_by(tab, 24) and suited_by(tab, "6 m") == "5 of 5"
  tab.click("Place them for me")
  expect tab.value("Shut-offs, at most") == "24"
}

test "an older plan that was placed by hand goes by the number placed" {
  older = json.encode(example_plan()).replace(`{"up_to":12}`, `{"on_rows":[8,9,10,23,24,25]}`)
  tab = open_tab(link_to(older))
  expect goes_by(tab, 6) and saved_plan(tab) == older
  tab.click("Row 8")
  expect goes_by(tab, 5)
  tab.click("Place them for me")
  expect tab.value("Shut-offs, at most") == "5"
}

test "the comparison comes back down to the limit as shut-offs placed by hand fall away" {
  tab = open_tab("/")
  choose_farm(tab, "La Chênaie")
  take_remedy_named(tab, "Fit 14 more shut-offs")
  enter(tab, "Drill working width", "3")
  expect goes_by(tab, 18)
  enter(tab, "Drill working width", "2")
  for row in [3, 4] { tab.click("Row {row}") }
  expect tab.is_visible("10 shut-offs, placed by hand") and goes_by(tab, 12)
}

test "a link's remembered limit is used up to 120, and one that's out of range is refused" {
  (limit, is_allowed) = each((120, true), (121, false), (-1, false))
  placed = `{"on_rows":[8]},"remembered_limit":` + "{limit}"
  tab = open_tab(link_to(json.encode(example_plan()).replace(`{"up_to":12}`, placed)))
  if is_allowed {
    expect goes_by(tab, 120) and ordered(tab) == "row 8" and notices(tab) == []
  } else {
    expect notices(tab) == ["That link is damaged or cut short, so nothing was opened."]
    expect goes_by(tab, 12) and not has_saved_plan(tab) and tab.is_disabled("Reset")
  }
}
