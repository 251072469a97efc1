import test_tabs { css, open_tab }
import ./rules/example { example_plan }
import ./rules/farm { max_name_bytes }
import ./views/helpers { choose_farm, enter, listed, open_with, ordered, take_remedy_named }

with test_tabs

test "the worked example in README.md runs as shown" {
  tab = open_tab("/")
  expect tab.texts(css(".tally")) == ["A 4 m drill with 10 shut-offs suits 4 of 5 farms"]
  choose_farm(tab, "La Chênaie")
  expect tab.has_text(css(".verdict"), "no shut-off on rows 3–6, 12–14, 19–21, 27–30.")
  expect tab.count(css(".remedy")) == 3
  take_remedy_named(tab, "Lanes every 20 m")
  expect tab.texts(css(".tally")) == ["A 4 m drill with 10 shut-offs suits 5 of 5 farms"]
  expect tab.texts(css(".pattern-sheet h2")) == ["Rows to close at La Chênaie"]
  expect listed(tab) == ["1–2: none", "3: 8–10, 23–25", "4–7: none", "8: 8–10, 23–25", "9–10: none"]
  expect tab.texts(css(".pattern .edge"))
    == ["alternates", "on your left", "alternates", "on your right", "alternates"]
  expect tab.has_text(css(".afterward"), "After pass 10, start again at pass 1.")
  expect ordered(tab) == "rows 7–11, 22–26"
}

test "the page fits a phone, which shows less of the field" {
  tab = open_tab("/")
  tab.resize(360, 740)
  choose_farm(tab, "La Chênaie")
  expect not tab.overflows_horizontally(css("html"))
  expect not tab.overflows_horizontally(css(".pattern"))
  expect tab.texts(css(".pin")) == ["Lane 1", "Lane 2"]
}

test "random use never breaks the page" {
  set_time_limit(120s)
  open_tab("/").run_random_steps(80)
}

test "a long name with no spaces doesn't widen the page on a phone" {
  tab = open_tab("/")
  tab.resize(360, 740)
  tab.type("Farm's name", "EARL_DES_GRANDS_CHAMPS_DE_MONTMARTIN")
  expect not tab.overflows_horizontally(css("html"))
}

test "the widest text that a member can type fits wherever it's shown" {
  tab = open_tab("/")
  tab.resize(each(360, 1000), 740)
  tab.type("Farm's name", "W".repeat(40))
  enter(tab, "Row spacing", "W".repeat(40))
  expect not tab.overflows_horizontally(css("html, .sheet, .settings, [data-kind]"))
  tab.set_printing(true)
  expect not tab.overflows_horizontally(css(".pattern-sheet header"))
}

test "names that begin alike aren't cut to the same text" {
  tab = open_tab("/")
  tab.type("Farm's name", "GAEC de la Grande Vallée")
  choose_farm(tab, "Bois Joli")
  tab.type("Farm's name", "GAEC de la Grande Borne")
  expect not tab.overflows_horizontally(css(each("[role=tab] strong", ".who")))
}

test "every name shows whole, inside its own tab and its own line of the map" {
  var plan = example_plan()
  plan.farms[0].name = "W".repeat(max_name_bytes)
  plan.farms[1].name = "Pré du Bas".repeat(14)
  tab = open_with(plan)
  for width in [360, 1000, 1600] {
    tab.resize(width, 740)
    for (holder, name) in [("[role=tab]", "strong"), (".needs", ".who")] {
      names = css("{holder} {name}")
      expect tab.texts(names) == plan.farms.map(farm => "{farm.name}")
      expect not tab.overflows_horizontally(names)
      outer = tab.bounding_boxes(css(holder))
      for i, box in tab.bounding_boxes(names) {
        expect box.x + box.width <= outer[i].x + outer[i].width
        expect box.y + box.height <= outer[i].y + outer[i].height
      }
    }
  }
}
