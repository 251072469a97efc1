import test_tabs { css, open_tab }
import ./helpers { bands }

with test_tabs

test "the first farm's tramlines are 90 cm to each side of 14 m, 42 m and so on" {
  tab = open_tab("/")
  expect bands(tab, ".unsown") == [
    "12.875 to 13.250", "14.750 to 15.125", "40.875 to 41.250", "42.750 to 43.125",
    "68.875 to 69.250", "70.750 to 71.125", "96.875 to 97.250", "98.750 to 99.125",
  ]
  expect bands(tab, ".strip.up")[..2] == ["0.000 to 4.000", "8.000 to 12.000"]
  expect tab.texts(css(".pass-number"))[12..16] == ["13", "14", "1", "2"]
}
