import test_tabs { css, open_tab }

with test_tabs

test "the keyboard reaches the chart's readout, which opens at the peak" {
  tab = open_tab("/")
  tab.press_in("Break even by adjusting", "tab")
  expect tab.texts(css("#readout strong")) == ["22:15–22:30"]
  tab.press("left")
  expect tab.texts(css("#readout strong")) == ["22:00–22:15"]
  tab.press("tab")
  expect tab.count(css("#readout")) == 0
}

test "the arrow keys go on past midnight, and a screen reader is told the same figures" {
  tab = open_tab("/")
  tab.press_in("Demand by time of day", "end")
  expect tab.texts(css("#readout strong")) == ["23:45–00:00"]
  tab.press("right")
  expect tab.texts(css("#readout b")) == ["83 kW", "228 kW", "3 kW", "141 kW"]
  expect tab.attribute(css("#demand"), "aria-valuetext")
    == "00:00: today 83 kW, this tariff 228 kW, washing 3 kW, cars 141 kW"
}

test "Up goes to a later time, and Down to an earlier one" {
  tab = open_tab("/")
  tab.press_in("Break even by adjusting", "tab")
  tab.press("up")
  expect tab.texts(css("#readout > *"))[..3]
    == ["22:30–22:45", "Today 222 kW", "This tariff 660 kW"]
  tab.press("home")
  tab.press("down")
  expect tab.texts(css("#readout > *"))[..3] == ["23:45–00:00", "Today 90 kW", "This tariff 301 kW"]
}

test "a tap reads out the time under the finger" {
  tab = open_tab("/")
  tab.finger_down(css("#demand"), tab.bounding_box(css("#demand")).width * 30.5 / 96.0, 100.0)
  tab.finger_up()
  expect tab.texts(css("#readout strong")) == ["07:30–07:45"]
}
