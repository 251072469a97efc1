import test_tabs { open_tab }
import ./rules/example { example_plan }
import ./views/helpers {
  copied_link, enter, farm_names, link_to, save_from_another_tab, save_unheard, saved_plan,
}

with test_tabs

const odd_name = "Pré #1 & 100% \"bio\""
const copied_notice = "The link is copied. It opens this drill and these farms."

fn shared_address() -> Text {
  tab = open_tab("/", browser: "sender")
  enter(tab, "Drill working width", "6")
  tab.type("Farm's name", odd_name)
  tab.click("Copy link")
  expect tab.is_visible(copied_notice) and tab.address() == "/"
  copied_link(tab)
}

test "a link opens the same plan in another browser, just once" {
  tab = open_tab(shared_address())
  expect tab.value("Drill working width") == "6" and farm_names(tab)[0] == odd_name
  enter(tab, "Drill working width", "3")
  tab.reload()
  expect tab.value("Drill working width") == "3" and not tab.is_visible("Open the shared plan?")
}

test "a link asks before it replaces someone's own work" {
  address = shared_address()
  tab = open_tab("/")
  enter(tab, "Drill working width", "3")
  tab.visit(address)
  expect tab.is_visible("Open the shared plan?")
  tab.click("Keep mine")
  expect tab.value("Drill working width") == "3"
  tab.visit(address)
  tab.click("Open it")
  expect tab.value("Drill working width") == "6"
}

test "a link that's cut short changes nothing" {
  address = shared_address()
  tab = open_tab(address.first_bytes(200))
  expect tab.is_visible("That link is damaged or cut short, so nothing was opened.")
  expect tab.value("Drill working width") == "4"
}

type RefusingCopier {}

RefusingCopier is Copier {
  fn write(self, _text: Str) -> Copier.write { :refused }
}

test "a link that can't be copied goes in the address bar, and works from there"
    with Copier = RefusingCopier {} {
  tab = open_tab("/", browser: "sender")
  enter(tab, "Drill working width", "6")
  tab.type("Farm's name", odd_name)
  tab.click("Copy link")
  expect tab.is_visible("This browser wouldn't copy the link, so it's in the address bar.")
  expect tab.copied() is none and not tab.is_visible(copied_notice)

  other = open_tab(tab.address())
  expect other.value("Drill working width") == "6" and farm_names(other)[0] == odd_name
}

test "a link that's left in the address bar doesn't undo later changes"
    with Copier = RefusingCopier {} {
  tab = open_tab("/")
  tab.click("Copy link")
  enter(tab, "Drill working width", "3")
  expect not tab.is_visible("Open the shared plan?")
  tab.reload()
  tab.click("Keep mine")
  expect tab.value("Drill working width") == "3"

  tab.click("Copy link")
  expect open_tab(tab.address(), browser: "other").value("Drill working width") == "3"
}

test "a link whose sizes are past the limits changes nothing" {
  (good, bad) = each((`"drill_width":4000`, `"drill_width":4050`), (`"tire":300`, `"tire":1051`))
  text = json.encode(Plan { ..example_plan(), row_spacing: 150 })
  expect open_tab(link_to(text), browser: "other").value("Row spacing") == "15"

  tab = open_tab(link_to(text.replace(good, bad)))
  expect tab.is_visible("That link is damaged or cut short, so nothing was opened.")
  expect tab.value("Row spacing") == "12.5"
}

test "a link asks before it replaces work that this tab hadn't heard of" {
  address = shared_address()
  tab = open_tab("/")
  save_unheard(tab, Plan { ..example_plan(), drill_width: 3000 })
  tab.visit(address)
  tab.click("Keep mine")
  expect tab.value("Drill working width") == "3"
}

const example_before_circuits =
  `{"drill_width":4000,"row_spacing":125,"shut_offs":{"up_to":12},"farms":[`
    + `{"name":"Les Tilleuls","sprayer":{"width":28000,"wheel_spacing":1800,"tire":300},`
    + `"spreader":{"width":28000,"wheel_spacing":1800,"tire":380},"has_spreader":true,`
    + `"margin":20,"spacing":"sprayer","opening":"automatic","edge":"left"},`
    + `{"name":"Bois Joli","sprayer":{"width":24000,"wheel_spacing":1800,"tire":340},`
    + `"spreader":{"width":24000,"wheel_spacing":1800,"tire":420},"has_spreader":true,`
    + `"margin":20,"spacing":"sprayer","opening":"automatic","edge":"left"},`
    + `{"name":"La Chênaie","sprayer":{"width":21000,"wheel_spacing":1800,"tire":300},`
    + `"spreader":{"width":21000,"wheel_spacing":1800,"tire":300},"has_spreader":true,`
    + `"margin":20,"spacing":"sprayer","opening":"automatic","edge":"left"},`
    + `{"name":"Le Moulin","sprayer":{"width":12000,"wheel_spacing":1800,"tire":270},`
    + `"spreader":{"width":24000,"wheel_spacing":1800,"tire":380},"has_spreader":true,`
    + `"margin":20,"spacing":"sprayer","opening":"automatic","edge":"left"},`
    + `{"name":"Grand Champ","sprayer":{"width":36000,"wheel_spacing":2000,"tire":380},`
    + `"spreader":{"width":32000,"wheel_spacing":2000,"tire":380},"has_spreader":true,`
    + `"margin":20,"spacing":"sprayer","opening":"automatic","edge":"left"}]}`

test "a plan from before there were circuits opens with each row by itself" {
  tab = open_tab("/")
  tab.type("Circuits", "At most 2 circuits")
  if each(false, true) {
    save_from_another_tab(tab, example_before_circuits)
    tab.reload()
  } else {
    tab.visit(link_to(example_before_circuits))
    tab.click("Open it")
  }

  expect tab.value("Circuits") == "0" and tab.is_disabled("Reset")
  expect saved_plan(tab) == example_before_circuits
}
