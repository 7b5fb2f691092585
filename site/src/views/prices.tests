import test_tabs { css, open_tab }
import ../reading { enter, figure }

with test_tabs

test "each band lists its hours" {
  expect open_tab("/").texts(css(".lever .name small")) == ["18–22", "07–18", "no hours", "22–07"]
}

test "five euros more on the fee brings in €36,000, and moves nobody" {
  tab = open_tab("/")
  tab.type("Fixed fee slider", "1500")
  expect tab.value("Fixed fee") == "15.00"
  expect figure(tab, "revenue") == ["Revenue gained a year", "+€18,307", "+3.2% on €574,588"]
  expect figure(tab, "day-peak")[1] == "830 kW"
}

test "with today's price in every band, nothing changes" {
  tab = open_tab("/")
  for field in ["Peak price", "Day price", "Night price"] { enter(tab, field, "25") }
  expect tab.value("Night price slider") == "250"
  expect tab.texts(css("#verdict")) == ["Nobody moves, so the evening peak stays."]
  expect figure(tab, "revenue") == ["Revenue unchanged", "€0", "0.0% on €574,588"]
  expect figure(tab, "savers") == ["Households that save", "0 of 600", "0 pay more"]
}

test "a price that makes no sense is turned down" {
  tab = open_tab("/")
  enter(tab, "Peak price", each("-1", "80.1", "cheap", "", "1e30", "12.34"))
  tab.focus("Day price")
  expect tab.value("Peak price") == "36.0"
  expect figure(tab, "revenue")[1] == "−€17,693"
}

test "a fee that's too high says what's allowed" {
  tab = open_tab("/")
  enter(tab, "Fixed fee", "51")
  tab.focus("Day price")
  expect tab.screen().contains("Fixed fee can be from 0 to €50.00.")
}
