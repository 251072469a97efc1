import test_tabs { BrowserTab, css, open_tab }
import ../rules/farm { Farm }
import ../rules/helpers as rule_helpers { plan_of, farm_of }
import ../rules/machines { Machine }
import ../rules/plan { Plan }
import ./helpers {
  choose_farm, enter, loss_in, losses_shown, open_with, open_with_circuits, ordered, press_latches,
  take_remedy_named, verdicts,
}

with test_tabs

test "each remedy says what it costs, and works" {
  tab = open_tab("/")
  choose_farm(tab, "La Chênaie")
  expect tab.texts(css(".remedy b"))
    == ["Fit 14 more shut-offs", "Lanes every 20 m", "Lanes every 24 m, opening with a half pass"]
  expect tab.texts(css(".remedy small")) == [
    "24 in all",
    "sprayer overlaps 1 m, spreader overlaps 1 m",
    "sprayer misses 3 m, spreader misses 3 m",
  ]
  tab.click(css(".remedy:nth-of-type({each(1, 2, 3)})"))
  expect verdicts(tab) == [true, true, true, true, true]
  expect tab.count(css(".remedy")) == 0
}

test "a farm that has chosen the wrong first pass is offered the right one" {
  tab = open_tab("/")
  choose_farm(tab, "Le Moulin")
  tab.click("Row 7")
  tab.click("Row 26")
  tab.type("First pass", "Always half width")
  expect tab.texts(css(".remedy b"))[1] == "Open with a full pass"
}

// A lane on a join uses one end of the drill, and starting from the other side uses the other.
test "a farm is offered the side of the field that suits the shut-offs" {
  farms: List<Farm> = [Farm { ..farm_of(24_000), opening: :full }]
  tab = open_with(Plan {
    drill_width: 3000,
    row_spacing: 125,
    shut_offs: :on_rows([16, 17, 18]),
    farms,
  })

  expect tab.texts(css(".remedy b"))
    == ["Fit 3 more shut-offs", "Open with a full pass, with the edge on the right"]
  tab.click(css(".remedy:nth-of-type(2)"))
  expect verdicts(tab) == [true] and tab.value("Start with the field's edge") == "right"
}

// Both choices put the lanes 12 m apart, but with the spreader's, the sprayer takes every other
// one.
test "a remedy that only changes which lanes a machine takes says so" {
  sprayer = Machine { width: 21_000, wheel_spacing: 2250, tire: 300 }
  farm = Farm {
    ..farm_of(21_000, spreader: 12_000),
    sprayer,
    spacing: :passes_under,
    opening: :half,
  }

  tab = open_with(Plan {
    drill_width: 12_000,
    row_spacing: 250,
    shut_offs: :on_rows([4, 20, 21, 44, 45]),
    farms: [farm],
  })

  expect tab.texts(css(".remedy b"))[1] == "Lanes every 12 m, the spreader's width"
  tab.click(css(".remedy:nth-of-type(2)"))
  expect verdicts(tab) == [true] and tab.value("First pass") == "half"
}

test "new lanes that need a half pass say so, to a farm that has ruled one out" {
  tab = open_tab("/")
  enter(tab, "Drill working width", "3")
  tab.type("First pass", "Always full width")
  offered = tab.texts(css(".remedy:last-of-type b"))
  tab.click(css(".remedy:last-of-type"))
  expect tab.texts(css(".shutter")) == ["Use the half-width shutter for rows 13–24"]
  expect offered == ["Lanes every 30 m, opening with a half pass"]
}

// 13 m lanes need rows 3–6, 11–14, 19–22 and 27–30.
test "a remedy names each machine that it leaves more than 0.5 m past the edge" {
  plan = plan_of(4000, 125, [farm_of(13_000, spreader: 24_000)])
  tab = open_with(Plan { ..plan, shut_offs: :on_rows([8, 9, 10, 23, 24, 25]) })
  costs = [
    ("more shut-offs", "22 in all, spreader reaches 5.5 m past the edge"),
    ("Lanes every 12 m", "sprayer overlaps 1 m, spreader reaches 6 m past the edge"),
    ("Lanes every 24 m", "sprayer misses 11 m"),
  ]
  for (label, cost) in costs {
    expect tab.texts(css(".remedy", showing: label))[0].ends_with(cost)
  }

  enter(tab, "Sprayer working width", "14")
  expect tab.texts(css(".remedy small")).has(
    "sprayer overlaps 2 m, sprayer reaches 1 m past the edge, spreader reaches 6 m past the edge"
  )
}

test "with circuits, each remedy gives the worst loss of any farm" {
  tab = open_with_circuits(1)
  choose_farm(tab, "La Chênaie")
  expect tab.texts(css(".remedy b"))[..2] == ["Fit 14 more shut-offs", "Lanes every 20 m"]
  expect tab.texts(css(".remedy .worst"))[..2] == [
    "Worst loss at a compatible farm: 1,980 m² per hectare",
    "Worst loss at a compatible farm: 521 m² per hectare",
  ]
  (nth, worst) = each((1, 1980), (2, 521))
  tab.click(css(".remedy:nth-of-type({nth})"))
  shown = losses_shown(tab)
  expect shown[3] == worst and shown.max() == worst
}

test "pressing any remedy gives its loss, whoever has wired the drill" {
  set_time_limit(120s)
  tab = open_with_circuits(2)
  if each(false, true) { tab.type("Circuit of row 9", "A") }
  for nth in 1..=3 {
    choose_farm(tab, "La Chênaie")
    promised = loss_in(tab.texts(css(".remedy .worst"))[nth - 1])
    tab.click(css(".remedy:nth-of-type({nth})"))
    expect losses_shown(tab).max() == promised
    tab.click("Undo")
  }
}

fn offers(tab: BrowserTab) -> List<Text> { tab.texts(css(".remedy b")) }

test "a remedy is offered if the page would place more shut-offs for it, within the limit" {
  tab = open_with_circuits(1)
  enter(tab, "Drill working width", "5")
  lanes: List<Text> = ["Lanes every 25 m, opening with a full pass", "Lanes every 30 m"]
  expect offers(tab)[..2] == ["Fit 20 more shut-offs", "Open with a full pass"]
  expect offers(tab)[2..] == lanes
  expect tab.texts(css(".remedy small:not(.worst)")) == [
    "20 in all",
    "10 shut-offs in all, no miss or overlap",
    "6 shut-offs in all, sprayer overlaps 3 m, spreader overlaps 3 m, "
      + "sprayer reaches 1.5 m past the edge, spreader reaches 1.5 m past the edge",
    "6 shut-offs in all, sprayer misses 2 m, spreader misses 2 m",
  ]
  expect tab.texts(css(".remedy .worst"))[1..].map(text => loss_in(text)) == [447, 0, 0]
  for (nth, rows, loss) in [
    (2, "rows 7–10, 23–26, 39–40", 447),
    (3, "rows 12–14, 27–29", 0),
    (4, "rows 12–14, 27–29", 0),
  ] {
    tab.click(css(".remedy:nth-of-type({nth})"))
    expect ordered(tab) == rows and losses_shown(tab) == [loss] and verdicts(tab)[0]
    expect tab.value("Shut-offs, at most") == "12" and tab.value("Farm's name") == "Les Tilleuls"
    tab.click("Undo")
  }

  enter(tab, "Shut-offs, at most", "9")
  expect offers(tab)[1..] == lanes
  enter(tab, "Shut-offs, at most", "5")
  expect offers(tab)[1..] == ["Lanes every 30 m, opening with a full pass"]
  tab.click(css(".remedy:nth-of-type(2)"))
  expect ordered(tab) == "rows 32–34"
}

test "a remedy isn't offered if the shut-offs would then leave another farm out" {
  tab = open_tab("/")
  enter(tab, "Drill working width", "5")
  take_remedy_named(tab, "Open with a full pass")
  choose_farm(tab, "Bois Joli")
  expect offers(tab)[1..] == ["Lanes every 20 m, opening with a full pass"]
  expect tab.texts(css(".remedy small"))[1].starts_with("11 shut-offs in all, ")
  tab.click(css(".remedy:nth-of-type(2)"))
  expect ordered(tab) == "rows 6–10, 23–26, 39–40"
  expect verdicts(tab) == [true, true, false, false, false]
}

test "no change of lanes or first pass adds to shut-offs that were placed by hand" {
  tab = open_tab("/")
  enter(tab, "Drill working width", "5")
  tab.click("Row 1")
  expect offers(tab) == ["Fit 20 more shut-offs"]
}

test "fitting more shut-offs for one farm also suits another with the same machines" {
  tab = open_tab("/")
  tab.click("Add a farm")
  enter(tab, "Sprayer working width", "21")
  enter(tab, "Spreader working width", "21")
  expect tab.texts(css(".tally")) == ["A 4 m drill with 10 shut-offs suits 4 of 6 farms"]
  expect verdicts(tab) == [true, true, false, true, true, false]
  take_remedy_named(tab, "Fit 14 more shut-offs")
  expect verdicts(tab) == [true, true, true, true, true, true]
  expect tab.texts(css(".tally")) == ["A 4 m drill with 24 shut-offs suits 6 of 6 farms"]
}

test "a remedy's worst loss is what it gives, and a neighbor's latch then leaves that alone" {
  tab = open_with_circuits(1)
  enter(tab, "Drill working width", "5")
  take_remedy_named(tab, "Open with a full pass")
  choose_farm(tab, "Bois Joli")
  expect tab.texts(css(".remedy", showing: "Lanes every 20 m")).map(text => loss_in(text)) == [875]
  take_remedy_named(tab, "Lanes every 20 m, opening with a full pass")
  expect verdicts(tab) == [true, true, false, false, false] and losses_shown(tab) == [518, 875]
  choose_farm(tab, "Les Tilleuls")
  press_latches(tab, [6])
  expect losses_shown(tab) == [447, 875]
}
