import test_tabs { css, open_tab }

with test_tabs

test "the keyboard reaches the chart's readout, which opens at the peak" {
  tab = open_tab("/")
  tab.press_in("Break even by adjusting", "tab")
  expect tab.texts(css("#readout strong")) == ["22:15–22:30"]
  tab.press("left")
  expect tab.texts(css("#readout strong")) == ["22:00–22:15"]
  tab.press("tab")
  expect tab.count(css("#readout")) == 0
}
