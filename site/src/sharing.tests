import test_tabs { open_tab }
import ./views/helpers { enter, farm_names }

with test_tabs

const odd_name = "Pré #1 & 100% \"bio\""

fn shared_address() -> Text {
  tab = open_tab("/", browser: "sender")
  enter(tab, "Drill working width", "6")
  tab.type("Farm's name", odd_name)
  tab.click("Copy link")
  link = tab.copied() else panic("nothing was copied")
  "/#{link.cut('#').1 else ""}"
}

test "a link opens the same plan in another browser, just once" {
  tab = open_tab(shared_address())
  expect tab.value("Drill working width") == "6" and farm_names(tab)[0] == odd_name
  enter(tab, "Drill working width", "3")
  tab.reload()
  expect tab.value("Drill working width") == "3" and not tab.is_visible("Open the shared plan?")
}

test "a link asks before it replaces someone's own work" {
  address = shared_address()
  tab = open_tab("/")
  enter(tab, "Drill working width", "3")
  tab.visit(address)
  expect tab.is_visible("Open the shared plan?")
  tab.click("Keep mine")
  expect tab.value("Drill working width") == "3"
  tab.visit(address)
  tab.click("Open it")
  expect tab.value("Drill working width") == "6"
}

test "a link that's cut short changes nothing" {
  address = shared_address()
  tab = open_tab(address.first_bytes(200))
  expect tab.is_visible("That link is damaged or cut short, so nothing was opened.")
  expect tab.value("Drill working width") == "4"
}
