import csv
import json
import test_tabs { BrowserTab, css, open_tab }
import ../rules/farm { Farm }
import ../rules/helpers as rule_helpers {
  plan_of, farm_of, wired_example, wires_of, with_all_latches,
}
import ../rules/model
import ../rules/plan { Plan }
import ../spreadsheet { patterns_csv }
import ../words
import ./helpers {
  bands, choose_circuits, choose_farm, enter, listed, loss_in, losses_shown, open_phone, open_with,
  open_with_circuits, press_latches, save_from_another_tab, saved_plan, share, take_remedy_named,
  to_latch, verdicts, wiring_listed,
}

with test_tabs

fn has_wiring_note(tab: BrowserTab) -> Bool {
  tab.has_text(css(".wiring-notes"), "as if nothing were latched")
}

fn download(tab: BrowserTab) -> Text {
  tab.click("All farms as CSV")
  tab.downloads().last()?.body.utf8_lossy() else panic("nothing was downloaded")
}

test "latching its neighbors' rows takes a farm's loss to nothing" {
  tab = open_with_circuits(1)
  expect to_latch(tab) == "" and not has_wiring_note(tab)
  expect tab.texts(css("[role=tab] .status"))[0] == "Compatible, extra rows"
  press_latches(tab, [7, 26])
  expect listed(tab)
    == ["1–3: none", "4: 8–11, 22–25", "5–10: none", "11: 8–11, 22–25", "12–14: none"]
  expect tab.texts(css(".extra-rows")) == ["Extra: rows 11, 22", "Extra: rows 11, 22"]
  expect losses_shown(tab) == [90, 105, 521, 70]
  expect to_latch(tab) == ""
    and has_wiring_note(tab)
    and tab.count(css(".latch[aria-pressed=true]")) == 0

  choose_farm(tab, "Les Tilleuls")
  press_latches(tab, [11, 22])
  expect tab.count(css(".verdict .loss")) == 0
    and tab.texts(css("[role=tab] .status"))[0] == "Compatible"
  expect wiring_listed(tab) == ["A: rows 7–11, 22–26"] and tab.is_visible("Keep the present wiring")
  expect tab.value("Shut-offs, at most") == "12"
  tab.set_printing(true)
  expect tab.is_visible("Before sowing, latch open rows 7, 11, 22, 26.")
  tab.set_printing(false)
  tab.click("Undo")
  expect to_latch(tab) == "rows 7, 11, 26" and losses_shown(tab) == [45, 105, 521, 70]
}

test "the sheet, the pictures and the CSV go by a latch, which a reload and a link keep" {
  tab = open_with_circuits(2)
  choose_farm(tab, "Bois Joli")
  press_latches(tab, [7])
  expect listed(tab) == ["½: 17–32", "1–2: none", "3: 8–11, 22–26", "4–6: none"]
  expect tab.texts(css(".switches, .extra-rows")) == ["Circuits A, B", "Extra: row 26"]
  expect tab.texts(css(".line-extra text")) == ["26"] and tab.count(css(".line-closed")) == 8
  expect bands(tab, ".field .extra")[..2] == ["10.750 to 10.875", "34.750 to 34.875"]
  expect download(tab).contains(`;"A, B";"26";"7"`) and losses_shown(tab) == [0, 53, 105, 70]
  expect listed(tab).any(line => line.contains(": 7–11"))

  tab.reload()
  expect losses_shown(share(tab)) == [0, 53, 105, 70]
  choose_farm(tab, "Bois Joli")
  expect to_latch(tab) == "row 7"
  press_latches(tab, [7])
  expect download(tab) == patterns_csv(wired_example(2)) and not has_wiring_note(tab)
}

test "the short count, the comparison and the remedies follow a farm's latches" {
  tab = open_with_circuits(1)
  choose_farm(tab, "Le Moulin")
  press_latches(tab, [7, 11, 22, 26])
  expect listed(tab) == ["1: none", "2: 8–10, 23–25", "3–4: none", "5: 8–10, 23–25", "6: none"]
  expect tab.texts(css(".extra-rows")) == ["Extra: rows 8, 25"]
  expect tab.texts(css("tr:has(.extra-rows) .passes")) == ["5"]
  expect tab.has_text(css(".afterward"), "can just count to 3.")
  expect losses_shown(tab) == [179, 105, 105, 70]
  expect tab.texts(css("tr:has(.badge) .worst")) == ["179 m² per hectare"]

  choose_farm(tab, "La Chênaie")
  expect tab.texts(css(".remedy b"))[..2] == ["Fit 14 more shut-offs", "Lanes every 20 m"]
  expect tab.texts(css(".remedy .worst"))[..2].map(text => loss_in(text)) == [1786, 250]
  (nth, worst) = each((1, 1786), (2, 250))
  tab.click(css(".remedy:nth-of-type({nth})"))
  shown = losses_shown(tab)
  expect shown[2] == worst and shown.max() == worst
}

test "a latch waits while its row has no shut-off, or each row switches by itself" {
  tab = open_with_circuits(1)
  tab.click("Row 1")
  expect losses_shown(tab) == [224, 157, 625, 105]
  choose_farm(tab, "Les Tilleuls")
  press_latches(tab, [1])
  expect to_latch(tab) == "row 1" and tab.texts(css(".loss")) == ["179 m² per hectare"]
  tab.click("Row 1")
  expect to_latch(tab) == "" and not has_wiring_note(tab)
  tab.click("Row 1")
  expect losses_shown(tab) == [179, 157, 625, 105]
  choose_farm(tab, "Les Tilleuls")
  tab.type("Circuits", "Each row by itself")
  expect to_latch(tab) == "" and not download(tab).contains("Latched")
  expect tab.count(css(".latch")) == 0 and not has_wiring_note(tab)
  choose_circuits(tab, 1)
  expect to_latch(tab) == "row 1" and download(tab).contains(";Latched open\r\n")
}

test "a latched row is still behind the shutter on the half pass" {
  plan = plan_of(12_000, 250, [Farm { ..farm_of(12_000), opening: :half }])
  tab = open_with(Plan { ..plan, circuits: 1, shut_offs: :on_rows([4, 10, 21, 40, 45]) })
  expect losses_shown(tab) == [625]
  press_latches(tab, [10, 40])
  expect losses_shown(tab) == [209]
  expect listed(tab) == ["½: 4, 21, 25–48", "1: 4, 21, 45", "2: 4, 21, 45"]
  expect tab.texts(css(".switches")) == ["Circuit A", "Circuit A", "Circuit A"]
  expect tab.texts(css(".extra-rows")) == ["Extra: row 4", "Extra: row 21", "Extra: row 21"]
  expect tab.texts(css(".shutter")) == ["Use the half-width shutter for rows 25–48"]
}

test "a latch waits while the farm's wheels need its row, and the sheet warns against it" {
  warning = "Don't latch row 11, which this farm's wheels need closed."
  tab = open_with_circuits(1)
  press_latches(tab, [7, 11])
  expect to_latch(tab) == "rows 7, 11" and tab.count(css(".not-to-latch, .waiting")) == 0
  enter(tab, "Spreader tire width", "420")
  expect to_latch(tab) == "row 7" and verdicts(tab) == [true, true, false, true, true]
  expect listed(tab)[1] == "4: 8–11, 22–26" and tab.count(css(".line-run_over")) == 0
  expect tab.texts(css(".not-to-latch b")).count(text => text == warning) == 2
  expect tab.attribute(css(".waiting"), "aria-label") == "Latch row 11 open"
  tab.set_printing(true)
  expect tab.is_visible(css(".pattern-sheet b", text: warning))
  tab.set_printing(false)
  tab.type("Circuits", "Each row by itself")
  expect tab.count(css(".not-to-latch")) == 0
  choose_circuits(tab, 1)
  enter(tab, "Spreader tire width", "380")
  expect to_latch(tab) == "rows 7, 11"
}

test "latches stay through a remedy, another drill and another wiring, and a new farm has none" {
  tab = open_with_circuits(2)
  choose_farm(tab, "La Chênaie")
  press_latches(tab, [7, 26])
  take_remedy_named(tab, "Lanes every 20 m")
  tab.click("Try full width with the 3 m drill")
  expect saved_plan(tab).contains(`"latches":[7,26]`)
  tab.click("Undo")
  tab.type("Circuit of row 7", "B")
  enter(tab, "Drill working width", "3")
  expect not to_latch(tab).contains("26")
  enter(tab, "Drill working width", "4")
  expect to_latch(tab) == "rows 7, 26"
  tab.click("Add a farm")
  expect tab.count(css(".latch[aria-pressed=false]")) == 10 and to_latch(tab) == ""
}

test "a shut-off can be latched and released by keyboard and by touch, on a phone" {
  tab = open_phone()
  tab.resize(360, 740)
  choose_circuits(tab, 1)
  tab.type("Farm's name", "W".repeat(40))
  tab.press_in("Latch row 22 open", "enter")
  expect to_latch(tab) == "row 22" and tab.is_focused("Latch row 22 open")
  expect tab.attribute("Latch row 22 open", "aria-pressed") == "true"
  tab.press("space")
  tab.tap("Latch row 26 open")
  expect to_latch(tab) == "row 26" and not tab.overflows_horizontally(css("html, .who"))
  (lock, outlet) = (tab.bounding_box("Latch row 26 open"), tab.bounding_box("Row 26"))
  expect lock.x == outlet.x and lock.width >= 32.0 and lock.height >= 32.0
}

fn sheet(tab: BrowserTab) -> Text { tab.texts(css(".pattern-sheet"))[0] }

test "a sheet says to release the latches that a neighbor may have left on" {
  tab = open_with_circuits(1)
  choose_farm(tab, "Grand Champ")
  before = sheet(tab)
  expect tab.is_visible("Release every latch before sowing.")
  tab.set_printing(true)
  expect tab.is_visible("Release every latch before sowing.")
  tab.set_printing(false)

  choose_farm(tab, "Les Tilleuls")
  press_latches(tab, [7])
  expect to_latch(tab) == "row 7" and tab.is_visible("Release every other latch before sowing.")
  choose_farm(tab, "Grand Champ")
  expect sheet(tab) == before

  tab.type("Circuits", "Each row by itself")
  for name in ["Grand Champ", "Les Tilleuls"] {
    choose_farm(tab, name)
    expect not sheet(tab).lower_ascii().contains("latch")
  }
}

// Whatever was left on, the driver has to end up with just the latches that the pattern counts on.
test "every printed sheet settles every latch, and says the same whatever the others latch" {
  set_time_limit(120s)
  (circuits, limit) = each((1, 12), (2, 24), (4, 0))
  plain = Plan { ..wired_example(circuits), shut_offs: :up_to(limit) }
  latched = with_all_latches(plain, [0x0880, 0, 0xffff, 0x0100, 0x0840, 0])
  wires = wires_of(plain)
  tab = open_tab("/")
  for i, farm in latched.farms {
    var sheets = List<Text>()
    for plan in [copy latched, plain.with_farm(i, farm)] {
      save_from_another_tab(tab, json.encode(plan))
      choose_farm(tab, farm.name)
      tab.set_printing(true)
      sheets.push(tab.texts(css(".farm-panel"))[0])
      tab.set_printing(false)
    }

    rows = model.latched(farm, plain.drill(), wires)
    expect sheets[0] == sheets[1]
    expect sheets[0].contains("latch open {words.rows(rows)}.") == not rows.is_empty()
    expect sheets[0].contains("Release every other latch before sowing.") == not rows.is_empty()
    expect sheets[0].contains("Release every latch before sowing.") == rows.is_empty()
  }
}

test "an incompatible farm's sheet and CSV lines go by its latches in use too" {
  tab = open_with_circuits(1)
  choose_farm(tab, "La Chênaie")
  press_latches(tab, [7, 11])
  expect not verdicts(tab)[2] and to_latch(tab) == "row 7"
  expect sheet(tab).contains("Release every other latch before sowing.")
  expect sheet(tab).contains("Don't latch row 11,")
  lines = csv.rows(download(tab), ';')
  expect lines[0].last() == "Latched open"
  expect lines.filter(line => line[0] == "La Chênaie" and line[2] == "8") == [
    [
      "La Chênaie", "no", "8", "right", "8, 9, 10, 11, 22, 23, 24, 25, 26", "12, 13", "A",
      "8, 9, 10, 22, 23, 24, 25, 26", "7",
    ],
  ]
}
