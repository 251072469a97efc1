import test_tabs { css, open_tab }
import ../rules/farm { Farm }
import ../rules/helpers as rule_helpers { plan_of, farm_of }
import ../rules/model
import ../rules/plan { Plan }
import ./helpers { choose_farm, enter, listed, number_of, open_with, open_with_circuits }

with test_tabs

test "a lane in the middle of a pass closes the same rows both ways" {
  tab = open_tab("/")
  expect listed(tab)
    == ["1–3: none", "4: 8–10, 23–25", "5–10: none", "11: 8–10, 23–25", "12–14: none"]
  expect tab.texts(css(".pattern .edge"))[1..4] == ["on your right", "alternates", "on your left"]
  expect tab.has_text(css(".afterward"), "can just count to 7.")
}

test "the half pass lists the idle half, on whichever side the field is" {
  tab = open_tab("/")
  choose_farm(tab, "Bois Joli")
  expect listed(tab) == ["½: 17–32", "1–2: none", "3: 8–11, 22–25", "4–6: none"]
  expect ["x", "width"].map(name => number_of(tab, "tr:has(.shutter) .off rect", 1, name))
    == [16.0, 16.0]
  expect tab.texts(css(".afterward")) == ["After pass 6, start again at pass 1."]
  tab.type("Start with the field's edge", "On the driver's right")
  expect listed(tab)[0] == "½: 1–16"
  expect tab.has_text(css(".pattern-sheet .lead"), "edge on your right")
}

test "the sheet says whose it is, how the rows are numbered and how to start" {
  tab = open_tab("/")
  choose_farm(tab, "Bois Joli")
  expect tab.texts(css(".pattern-sheet h2")) == ["Rows to close at Bois Joli"]
  expect tab.texts(css(".pattern-sheet .lead")) == [
    "Rows are numbered 1 to 32 from the driver's left. "
      + "Start with the field's edge on your left, and turn around at each end. "
      + "Sow the ½ pass once, with only the half of the drill that's beside the edge. "
      + "Pass 1 comes back right beside what it sowed.",
  ]
}

// The lanes at 9 m and 45 m are both 1 m into a pass, but the drill is going opposite ways.
test "a lane that's off center swaps sides when the drill has turned around" {
  tab = open_tab("/")
  enter(tab, "Shut-offs, at most", "32")
  tab.click("Has a spreader")
  enter(tab, "Sprayer working width", "18")
  expect listed(tab) == [
    "1: none", "2: 1", "3: 1–2, 15–17", "4–6: none", "7: 16–18, 31–32", "8: 32", "9–10: none",
    "11: 32", "12: 16–18, 31–32", "13–15: none", "16: 1–2, 15–17", "17: 1", "18: none",
  ]
}

test "a row with no shut-off is flagged, and never listed as closed" {
  tab = open_tab("/")
  enter(tab, "Shut-offs, at most", "6")
  choose_farm(tab, "Bois Joli")
  expect listed(tab)[2] == "3: 8–10, 23–25"
  expect tab.texts(css(".lacking")) == ["No shut-off on rows 11, 22"]
  expect [1, 2].map(nth => number_of(tab, ".stuck rect", nth, "x")) == [10.0, 21.0]
}

test "the CSV has every pass of every farm" {
  tab = open_tab("/")
  tab.click("All farms as CSV")
  lines = tab.downloads()[0].text().replace("\"", "").lines().map(line => "{line}")
  expect lines.size == 1 + 14 + 7 + 42 + 6 + 18
  expect lines[4] == "Les Tilleuls;yes;4;right;8, 9, 10, 23, 24, 25;"
  expect lines[15].starts_with("Bois Joli;yes;½;left;17, 18, ")
  expect lines[29] == "La Chênaie;no;8;right;11;12, 13"
}

test "the printout has the verdict, the sizes and the whole of a long pattern" {
  tab = open_tab("/")
  enter(tab, "Sprayer working width", "28.1")
  tab.set_printing(true)
  expect tab.is_visible(css(".verdict")) and not tab.is_visible("Sprayer working width")
  expect tab.texts(css(".sizes")) == [
    "For a 4 m drill of 32 rows, and lanes every 28.1 m. "
      + "Sprayer: 28.1 m, with 300 mm tires 1.8 m apart. "
      + "Spreader: 28 m, with 380 mm tires 1.8 m apart.",
  ]
  expect tab.texts(css(".pattern .passes")).last() == "560–562"
}

test "a pass that can close none of the rows it should still gets a line of its own" {
  tab = open_tab("/")
  choose_farm(tab, "La Chênaie")
  expect listed(tab)[..4] == ["1–2: none", "3: none", "4–7: none", "8: 11"]
  expect tab.texts(css(".lacking"))[0] == "No shut-off on rows 12–14, 27–29"
}

// Reads a cell as a driver would.
fn numbers_in(cell: Str) -> List<Int> {
  var numbers = List<Int>()
  if cell == "none" { return numbers }
  for part in cell.replace("½", "0").split_text(", ") {
    (first, last) = part.cut_text("–")
    (some(from), some(to)) = (first.to_int(), (last else first).to_int()) else panic("not a range")
    for number in from..=to { numbers.push(number) }
  }

  numbers
}

test "the sheet on the screen matches driving the field, with an odd drill that starts on the right" {
  farm = Farm { ..farm_of(15_000, spreader: 28_000), opening: each(:full, :half), edge: :right }
  fitted = List.filled_by(20, i => i + 1)
  plan = Plan { drill_width: 4500, row_spacing: 167, shut_offs: :on_rows(fitted), farms: [farm] }
  tab = open_with(plan)
  (edges, rows) = (tab.texts(css(".pattern .edge")), tab.texts(css(".pattern .to-close")))
  trips = model.drive_a_repeat(farm, plan.drill())
  var driven = 0
  for i, passes in tab.texts(css(".pattern .passes")).map(cell => numbers_in(cell)) {
    side = if trips[driven].is_edge_left { "left" } else { "right" }
    expect edges[i] == if passes.size == 1 { "on your {side}" } else { "alternates" }
    for number in passes {
      expect number == if farm.opening == :half { driven } else { driven + 1 }
      closed = trips[driven].rows_hit().filter(row => row <= 20)
      expect numbers_in(rows[i]) == (trips[driven].idle + closed).sorted()
      driven += 1
    }
  }

  expect driven == trips.size
  warned = tab.texts(css(".lacking"))
    .map(text => numbers_in(text.replace("rows", "row").replace("No shut-off on row ", "")))
  lacking =
    trips.map(trip => trip.rows_hit().filter(row => row > 20)).filter(it => not it.is_empty())
  expect warned == lacking and not warned.is_empty()
  expect tab.texts(css(".shutter")).join("")
    == if farm.opening == :half { "Use the half-width shutter for rows 1–14" } else { "" }
  expect tab.has_text(css(".pattern-sheet .lead"), "Sow the ½ pass once") == (farm.opening == :half)
  expect tab.texts(css(".afterward")) == [
    "After pass 20, start again at pass 1. Both halves of the repeat close the same rows, so a control box can just count to 10.",
  ]
}

test "the sheet gives the distance between lanes, where that's neither machine's width" {
  tab = open_tab("/")
  choose_farm(tab, "La Chênaie")
  tab.type("Distance between lanes", "20 m, whole passes, rounded down")
  expect tab.has_text(css(".sizes"), "and lanes every 20 m. Sprayer: 21 m,")
}

test "with circuits, the sheet gives the wiring, and each pass's circuits and extra rows" {
  tab = open_with_circuits(2)
  choose_farm(tab, "Bois Joli")
  tab.resize(360, 740)
  expect not tab.overflows_horizontally(css("html, .pattern"))
  tab.set_printing(each(false, true))
  expect tab.texts(css(".pattern-sheet .circuits li"))
    == ["Circuit A: rows 7, 11, 22, 26", "Circuit B: rows 8–10, 23–25"]
  expect listed(tab) == ["½: 17–32", "1–2: none", "3: 7–11, 22–26", "4–6: none"]
  expect tab.texts(css(".switches")) == ["Circuits A, B"]
  expect tab.texts(css(".extra-rows")) == ["Extra: rows 7, 26"]
  expect [1, 2].map(nth => number_of(tab, ".drill-picture .extra rect", nth, "x")) == [6.0, 25.0]
}

test "one circuit shortens a count, and closes for a farm that isn't compatible too" {
  tab = open_tab("/")
  choose_farm(tab, "Le Moulin")
  expect tab.count(css(".switches")) == 0 and not tab.has_text(css(".afterward"), "count to")
  tab.type("Circuits", "At most 1 circuit")
  expect listed(tab) == ["1: none", "2: 7–11, 22–26", "3–4: none", "5: 7–11, 22–26", "6: none"]
  expect tab.has_text(css(".afterward"), "can just count to 3.")
  choose_farm(tab, "La Chênaie")
  expect listed(tab)[..4] == ["1–2: none", "3: none", "4–7: none", "8: 7–11, 22–26"]
  expect tab.texts(css(".switches"))[0] == "Circuit A"
  expect tab.count(css("tr:has(.plain-pass) .switches")) == 0
  expect tab.texts(css(".extra-rows"))[0] == "Extra: rows 7–10, 22–26"
}

test "a row behind the shutter isn't listed as extra" {
  plan = plan_of(12_000, 250, [Farm { ..farm_of(12_000), opening: :half }])
  tab = open_with(Plan { ..plan, circuits: 1 })
  expect tab.texts(css(".pattern-sheet .circuits li")) == ["Circuit A: rows 4, 21, 45"]
  expect listed(tab) == ["½: 4, 21, 25–48", "1: 4, 21, 45", "2: 4, 21, 45"]
  expect tab.texts(css(".switches")) == ["Circuit A", "Circuit A", "Circuit A"]
  expect tab.texts(css(".extra-rows")) == ["Extra: row 4", "Extra: row 21", "Extra: row 21"]
}
