import test_tabs { BrowserTab, css, open_tab }
import ./helpers {
  choose_circuits, choose_farm, enter, open_with_circuits, share, take_remedy_named, verdicts,
  wiring_listed,
}

with test_tabs

const two_circuits: List<Text> = ["A: rows 7, 11, 22, 26", "B: rows 8–10, 23–25"]

fn is_doubted(tab: BrowserTab) -> Bool { tab.is_visible("This wiring may not be the best.") }

fn remove_grand_champ(tab: BrowserTab) {
  choose_farm(tab, "Grand Champ")
  tab.click("Remove this farm")
}

test "the example switches each row by itself, and four circuits would lose nothing" {
  tab = open_tab("/")
  notes: List<Text> = ["4 circuits would lose the compatible farms nothing."]
  expect tab.texts(css(".wiring-notes > *")) == notes
  expect tab.value("Circuits") == "0" and tab.count(css(".circuits, .socket")) == 0
  choose_circuits(tab, 4)
  expect wiring_listed(tab)
    == ["A: rows 7, 26", "B: rows 8, 25", "C: rows 9–10, 23–24", "D: rows 11, 22"]
  expect tab.texts(css(".lossless")) == notes
  expect [7, 8, 9, 10, 11, 22, 23, 24, 25, 26]
      .map(row => tab.value("Circuit of row {row}"))
      .join("")
    == "abccddccba"
  expect tab.count(css(".socket select")) == 10
  tab.click("Undo")
  expect tab.value("Circuits") == "0" and tab.is_disabled("Reset")
}

test "the page says when there are too many groups to find the best wiring" {
  tab = open_with_circuits(1)
  choose_farm(tab, "La Chênaie")
  take_remedy_named(tab, "Fit 14 more shut-offs")
  expect tab.texts(css(".lossless")) == ["13 circuits would lose the compatible farms nothing."]
  expect not is_doubted(tab)
  choose_circuits(tab, 2)
  expect is_doubted(tab)
  tab.click("Keep the present wiring")
  expect not is_doubted(tab)
}

test "a wiring follows the farms until it's kept" {
  tab = open_with_circuits(2)
  expect wiring_listed(tab) == two_circuits and verdicts(tab) == [true, true, false, true, true]
  remove_grand_champ(tab)
  expect wiring_listed(tab) == ["A: rows 8–10, 23–25", "B: rows 11, 22"]
  tab.click("Undo")
  tab.click("Keep the present wiring")
  remove_grand_champ(tab)
  expect wiring_listed(tab) == two_circuits and tab.is_visible("10 shut-offs, placed by hand")
  tab.click("Try the 3 m drill")
  expect tab.is_visible("Replace the shut-offs that you placed by hand?")
  tab.click("Keep mine")
  expect wiring_listed(tab) == two_circuits
}

test "a shut-off can be moved, and A takes those that are added or lose their circuit" {
  tab = open_with_circuits(2)
  tab.type("Circuit of row 22", "B")
  expect wiring_listed(tab) == ["A: rows 7, 11, 26", "B: rows 8–10, 22–25"]
  tab.click("Row 1")
  moved: List<Text> = ["A: rows 1, 7, 11, 26", "B: rows 8–10, 22–25"]
  expect wiring_listed(tab) == moved
  tab.reload()
  expect wiring_listed(tab) == moved
  expect wiring_listed(share(tab)) == moved

  choose_circuits(tab, 1)
  choose_circuits(tab, 2)
  expect wiring_listed(tab) == ["A: rows 1, 7–11, 22–26", "B: empty"]
  tab.click("Undo")
  tab.click("Undo")
  expect wiring_listed(tab) == moved
}

test "a kept wiring is dropped when the page is asked to choose again" {
  tab = open_with_circuits(2)
  tab.type("Circuit of row 7", "B")
  expect wiring_listed(tab) == ["A: rows 11, 22, 26", "B: rows 7–10, 23–25"]
  match each("place", "each row", "try") {
    "place" => tab.click("Place them for me")
    "each row" => {
      tab.type("Circuits", "Each row by itself")
      expect tab.is_visible("10 shut-offs, placed by hand")
      choose_circuits(tab, 2)
    }
    else => {
      tab.click("Try the 4 m drill")
      tab.click("Replace them")
    }
  }

  expect wiring_listed(tab) == two_circuits and tab.is_visible("Keep the present wiring")
}

test "a drill that suits no farm can still be wired" {
  tab = open_with_circuits(2)
  enter(tab, "Shut-offs, at most", "0")
  expect wiring_listed(tab) == ["A: empty", "B: empty"]
  tab.click("Row 3")
  expect wiring_listed(tab) == ["A: row 3", "B: empty"]
  expect tab.texts(css(".lossless"))
    == ["1 circuit would lose the compatible farms nothing, since there are none."]
}

test "the wiring can be kept and changed by keyboard, on a phone" {
  tab = open_with_circuits(2)
  tab.resize(360, 740)
  tab.press_in("Keep the present wiring", "enter")
  expect tab.is_focused(css(".wiring-notes"))
  tab.press_in("Circuit of row 22", "down")
  expect wiring_listed(tab) == ["A: rows 7, 11, 26", "B: rows 8–10, 22–25"]
  expect tab.is_focused("Circuit of row 22") and not tab.overflows_horizontally(css("html"))
  expect tab.bounding_box("Circuit of row 22").x == tab.bounding_box("Row 22").x
}
