import json
import test_tabs { BrowserTab, css, open_tab, role, wait }
import ./views/helpers {
  choose_farm, drag_by_finger, enter, farm_names, link_to, notices, open_phone, open_with,
  save_from_another_tab, save_unheard, saved_plan,
}

with test_tabs

test "the plan outlasts a reload" {
  tab = open_tab("/")
  enter(tab, "Drill working width", "6")
  tab.type("Farm's name", "Les Saules")
  tab.reload()
  expect tab.value("Drill working width") == "6" and farm_names(tab)[0] == "Les Saules"
}

const unreadable_notice = "The saved plan couldn't be read, so the example took its place."

test "saved text that breaks a limit gives way to the example, with a notice" {
  tab = open_tab("/")
  enter(tab, "Drill working width", "6")
  save_from_another_tab(tab, saved_plan(tab).replace(`"drill_width":6000`, `"drill_width":0`))
  tab.reload()
  expect tab.value("Drill working width") == "4" and notices(tab) == [unreadable_notice]
}

test "any unreadable saved plan gets a notice, and a first visit or a good plan gets none" {
  tab = open_tab("/")
  expect notices(tab) == []
  enter(tab, "Drill working width", "6")
  save_from_another_tab(tab, each("", "null", saved_plan(tab).first_bytes(100)))
  expect tab.value("Drill working width") == "6" and notices(tab) == []
  tab.reload()
  expect tab.value("Drill working width") == "4"
  enter(tab, "Drill working width", "3")
  wait(1m)
  expect notices(tab) == [unreadable_notice]
  tab.reload()
  expect tab.value("Drill working width") == "3" and notices(tab) == []
}

test "Undo brings back a removed farm, and what Reset replaced" {
  tab = open_tab("/")
  choose_farm(tab, "Grand Champ")
  tab.click("Remove this farm")
  tab.click("Reset")
  tab.click("Reset it")
  expect farm_names(tab).size == 5
  tab.click("Undo")
  expect farm_names(tab).size == 4
  tab.click("Undo")
  expect farm_names(tab).last() == "Grand Champ" and tab.is_disabled("Undo")
}

fn drag_drill_slider(tab: BrowserTab, stops: [F64]) {
  tab.point_at("Drill working width slider", 58.0, 8.0)
  tab.pointer_down()
  for x in stops { tab.point_at("Drill working width slider", x, 8.0) }
  tab.pointer_up()
}

test "a whole drag of a slider is one step to undo" {
  tab = open_tab("/")
  drag_drill_slider(tab, [110.0, 160.0, 210.0])
  expect tab.value("Drill working width") != "4"
  tab.click("Undo")
  expect tab.value("Drill working width") == "4" and tab.is_disabled("Undo")
}

test "a drag that ends where it began doesn't swallow the next change" {
  tab = open_tab("/")
  drag_drill_slider(tab, [160.0, 58.0])
  tab.click("Row 1")
  tab.click("Row 2")
  tab.click("Undo")
  expect tab.is_visible("11 shut-offs, placed by hand")
}

test "two tabs share their changes, and neither can undo the other's" {
  (first, second) = (open_tab("/"), open_tab("/"))
  enter(first, "Drill working width", "6")
  choose_farm(first, "Grand Champ")
  second.click("Remove this farm")
  expect second.value("Drill working width") == "6"
  expect farm_names(first).size == 4 and first.is_disabled("Undo")
}

test "a tab that slept while another added a farm doesn't erase it" {
  tab = open_tab("/")
  var newer = example_plan()
  newer.farms.push(Farm { ..new_farm(), name: "L'Étang" })
  save_unheard(tab, newer)
  enter(tab, "Drill working width", "6")
  tab.reload()
  expect farm_names(tab).last() == "L'Étang"
}

test "whatever a sleeping tab does next, it shows the newer plan and saves nothing over it" {
  set_time_limit(120s)
  tab = open_tab("/")
  enter(tab, "Shut-offs, at most", "0")
  newer = Plan { ..example_plan(), farms: [Farm { ..new_farm(), name: "L'Étang" }] }
  save_unheard(tab, newer)
  tab.click(each("Undo", "Reset", "Add a farm", "Remove this farm", "Has a spreader", "Row 1"))
  expect saved_plan(tab) == json.encode(newer)
  expect farm_names(tab) == ["L'Étang"] and tab.is_disabled("Undo")
  expect notices(tab) == [
    farm_notice("L'Étang"),
    "That wasn't done, since another tab had changed the plan. Try it again.",
  ]
}

test "changes that can't be saved still build on each other, and can be undone" {
  tab = open_tab("/")
  enter(tab, "Shut-offs, at most", "20")
  tab.set_storage_full(true)
  enter(tab, "Drill working width", "6")
  enter(tab, "Row spacing", "15")
  expect tab.is_visible("That makes 40 rows, 15 cm apart.")
  tab.press_in("Undo", "enter")
  expect tab.is_visible("That makes 48 rows, 12.5 cm apart.")
}

fn slide_by_finger(tab: BrowserTab, slider: Str) {
  drag_by_finger(tab, slider, [(100.0, 18.0), (200.0, 18.0)])
}

// A finger moves a slider without taking the focus from the name.
test "undoing a finger's drag of a slider keeps the name that was typed just before" {
  tab = open_phone()
  tab.type("Farm's name", "L'Étang")
  slide_by_finger(tab, "Sprayer working width slider")
  expect tab.value("Sprayer working width") != "28"
  tab.tap("Undo")
  expect tab.value("Sprayer working width") == "28" and farm_names(tab)[0] == "L'Étang"
}

// A fired click is like one on a phone whose buttons don't take the focus.
test "any change that interrupts typing or a drag is a step of its own" {
  set_time_limit(120s)
  is_typing = each(true, false)
  tab = open_phone()
  for target in ["Drill working width slider", "Row 1", "Reset", "Add a farm", "Remove this farm"] {
    if is_typing {
      tab.type("Farm's name", "Pré")
    } else {
      tab.point_at("Row spacing slider", 100.0, 8.0)
      tab.pointer_down()
    }

    before = saved_plan(tab)
    if target.ends_with("slider") {
      slide_by_finger(tab, target)
    } else {
      tab.fire_event(target, "click")
    }

    if target == "Reset" { tab.fire_event("Reset it", "click") }
    expect saved_plan(tab) != before
    if not is_typing { tab.pointer_up() }
    tab.press_in("Undo", "enter")
    expect saved_plan(tab) == before
    tab.press_in("Undo", "enter")
    expect saved_plan(tab) == json.encode(example_plan()) and tab.is_disabled("Undo")
  }
}

// Leaves behind both things that belong to the farm in view and aren't saved.
fn choose_lane_and_be_refused(tab: BrowserTab, lane: Int) {
  tab.press_in(css(".lane-sheet nav button", text: "{lane}"), "enter")
  enter(tab, "Sprayer wheel spacing", "2,125")
  expect lane_and_refusals(tab) == ("Lane {lane}", 1)
}

fn lane_and_refusals(tab: BrowserTab) -> (Text, Int) {
  (tab.texts(css(".lane-sheet h2"))[0].cut_text(" up close").0, tab.count(css(".measure .danger")))
}

test "a removed farm's lane and refusal don't pass to the next" {
  tab = open_tab("/")
  choose_farm(tab, "La Chênaie")
  choose_lane_and_be_refused(tab, 8)
  tab.click("Remove this farm")
  expect tab.value("Farm's name") == "Le Moulin" and lane_and_refusals(tab) == ("Lane 1", 0)
}

test "a farm starts clean however it takes the place of the one in view" {
  set_time_limit(120s)
  (tab, other) = (open_tab("/"), open_tab("/"))
  reversed = Plan { ..example_plan(), farms: example_plan().farms.reversed() }
  for way in ["Remove this farm", "Undo", "link", "Undo", "other tab", "Reset", "Undo", "asleep"] {
    choose_lane_and_be_refused(tab, 2)
    before = tab.value("Farm's name")
    match way {
      "link" => tab.visit(link_to(json.encode(reversed)))
      "Reset" => for button in ["Reset", "Reset it"] { tab.press_in(button, "enter") }
      "other tab" => other.click("Remove this farm")
      "asleep" => {
        save_unheard(tab, reversed)
        tab.press_in("Row 1", "enter")
      }
      else => tab.press_in(way, "enter")
    }

    expect tab.value("Farm's name") != before and lane_and_refusals(tab) == ("Lane 1", 0)
  }
}

test "a farm starts clean even if it's just like the one that was removed" {
  tab = open_with(Plan { ..example_plan(), farms: [new_farm(), new_farm(), new_farm()] })
  choose_lane_and_be_refused(tab, 2)
  tab.press_in("Remove this farm", "enter")
  expect lane_and_refusals(tab) == ("Lane 1", 0)
  expect tab.is_focused(role(:button, "Remove this farm"))
}

test "a farm that stays in view keeps its lane and its refusal" {
  (tab, other) = (open_tab("/"), open_tab("/"))
  choose_lane_and_be_refused(tab, 2)
  tab.type("Farm's name", "Pré")
  tab.click("Undo")
  enter(tab, "Sprayer tire width", "320")
  enter(other, "Sprayer tire width", "310")
  other.type("Farm's name", "Pré")
  other.click("Add a farm")
  expect farm_names(tab).size == 6 and lane_and_refusals(tab) == ("Lane 2", 1)
}

fn farm_notice(name: Str) -> Text {
  "Another tab changed the number of farms. {name} is now in view. OK"
}

test "a notice names the farm that comes into view when another tab removes an earlier one" {
  (tab, other) = (open_tab("/"), open_tab("/"))
  choose_farm(tab, "La Chênaie")
  other.click("Remove this farm")
  expect tab.value("Farm's name") == "Le Moulin" and notices(tab) == [farm_notice("Le Moulin")]
  expect notices(other) == ["Les Tilleuls is removed. Undo brings it back."]
}

// The member is in the other tab meanwhile, for any length of time and any number of changes.
test "one notice of the farm in view waits for the member, just when the number has changed" {
  set_time_limit(120s)
  is_heard = each(true, false)
  tab = open_tab("/")
  choose_farm(tab, "Le Moulin")
  absences: List<List<Int>> = [[5], [4], [4], [3, 2], [1], [5], [4, 4]]
  for counts in absences {
    has_changed = counts.last() != farm_names(tab).size
    tab.hide()
    for i, count in counts {
      farms = List.filled_by(count, at => Farm { ..new_farm(), name: "Pré {count}.{i}.{at}" })
      newer = Plan { ..example_plan(), farms }
      save_from_another_tab(tab, json.encode(newer), is_heard: is_heard)
    }

    wait(1m)
    tab.show()
    if not is_heard { tab.press_in("Row 1", "enter") }
    told = notices(tab).filter(text => text.contains("in view"))
    expect told == if has_changed { [farm_notice(tab.value("Farm's name"))] } else { [] }
    if has_changed { tab.press_in("OK", "enter") }
  }
}

test "the notice of the farm in view goes once the member chooses a farm or changes the plan" {
  (tab, other) = (open_tab("/"), open_tab("/"))
  for target in [css("[role=tab] strong", text: "Bois Joli"), "Has a spreader"] {
    other.click("Add a farm")
    expect notices(tab) == [farm_notice(tab.value("Farm's name"))]
    tab.click(target)
    wait(1s)
    expect notices(tab) == []
  }
}

test "Reset asks first, and declining changes nothing" {
  tab = open_tab("/")
  tab.click("Row 1")
  choose_farm(tab, "Le Moulin")
  before = saved_plan(tab)
  tab.click("Reset")
  tab.click("Keep mine")
  expect saved_plan(tab) == before and tab.value("Farm's name") == "Le Moulin"
  tab.click("Reset")
  tab.click("Reset it")
  expect saved_plan(tab) == json.encode(example_plan())
  tab.click("Undo")
  expect tab.is_visible("11 shut-offs, placed by hand")
}

test "agreeing to replace the plan spares what another tab saved while the question was open" {
  set_time_limit(120s)
  (button, yes) = each(("Reset", "Reset it"), ("Try the 3 m drill", "Replace them"))
  tab = open_tab("/")
  tab.click("Row 1")
  tab.click(button)
  newer = json.encode(Plan { ..example_plan(), row_spacing: 150 })
  save_from_another_tab(tab, newer, is_heard: each(true, false))
  tab.click(yes)
  expect saved_plan(tab) == newer and tab.value("Row spacing") == "15"
  expect notices(tab) == ["That wasn't done, since another tab had changed the plan. Try it again."]
}
