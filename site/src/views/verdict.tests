import test_tabs { css, open_tab }
import ./helpers { choose_farm, enter }

with test_tabs

test "the verdict gives the repeat, or the rows that are in the way" {
  tab = open_tab("/")
  expect tab.texts(css(".verdict p"))
    == ["Compatible. Every wheel runs in an unsown lane, through the full repeat of 14 passes."]
  enter(tab, "Shut-offs, at most", "6")
  choose_farm(tab, "Bois Joli")
  expect tab.texts(css(".verdict p")) == [
    "Not compatible. There's crop in the wheels' way, since the drill has no shut-off on rows 11, 22.",
  ]
}
