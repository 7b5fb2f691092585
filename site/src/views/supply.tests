import json
import test_tabs { BrowserTab, css, open_blank_tab, open_tab }
import ../reading { enter, figure, headline, margin_parts, open_with, plotted }
import ../rules/costs { Costs }
import ../rules/examples

with test_tabs

const at_first = "10.0 ".repeat(6)
  + "13.0 ".repeat(4)
  + "8.0 ".repeat(6)
  + "12.0 ".repeat(2)
  + "17.0 ".repeat(4)
  + "13.0 13.0 80"

fn gentle_nudge() -> BrowserTab { open_with(examples.all[3].tariff) }

// Each hour's field, and then the peak's.
fn fields(tab: BrowserTab) -> Text {
  List.filled_by(24, hour => tab.value("Cost at {hour.zero_pad(2)}:00")).join(" ")
    + " {tab.value("Peak cost")}"
}

test "the panel has the first costs, and the three parts of the change in margin" {
  tab = gentle_nudge()
  expect fields(tab) == at_first
  expect margin_parts(tab) == ["−€3,239", "−€18,682", "−€12,307", "+€27,750"]
}

test "a typed cost outlasts another tariff, Undo and a reload, until the first are restored" {
  tab = gentle_nudge()
  enter(tab, "Cost at 20:00", "40")
  expect figure(tab, "margin")[1] == "+€39,824" and tab.is_disabled("Undo")
  expect (figure(tab, "day-peak")[1], figure(tab, "revenue")[1]) == ("533 kW", "−€3,239")
  tab.type("Open a tariff", "Solar noon")
  tab.click("Undo")
  tab.reload()
  expect (tab.value("Open a tariff"), tab.value("Cost at 20:00")) == ("Gentle nudge", "40.0")
  enter(tab, "Peak cost", "200")
  tab.click("Restore the first costs")
  expect figure(tab, "margin")[1] == "+€27,750" and fields(tab) == at_first
}

test "a cost that makes no sense is turned down" {
  tab = gentle_nudge()
  for text in ["-1", "80.1", "cheap", "", "1e30", "12.34"] { enter(tab, "Cost at 20:00", text) }
  for text in ["-1", "501", "cheap", "", "1e30", "12.5"] { enter(tab, "Peak cost", text) }
  tab.focus("Day price")
  expect fields(tab) == at_first and figure(tab, "margin")[1] == "+€27,750"
}

test "a cost that's too high says what's allowed, and the limits themselves are taken" {
  set_time_limit(120s)
  tab = gentle_nudge()
  (field, highest, too_high, message) = each(
    ("Cost at 00:00", "80.0", "80.1", "Cost at 00:00 can be from 0 to 80c."),
    ("Peak cost", "500", "501", "Peak cost can be from 0 to €500."),
  )

  enter(tab, field, highest)
  enter(tab, field, too_high)
  expect tab.screen().contains(message)
  tab.reload()
  expect tab.value(field) == highest
}

fn moves_and_bills(tab: BrowserTab) -> (List<Int>, List<Text>) {
  (
    plotted(tab, "#demand .load-car"),
    tab.texts(css("#verdict, #revenue, #savers, .summary, #home")),
  )
}

test "the costs change no move, bill or verdict" {
  tab = open_tab("/")
  (before, margin) = (moves_and_bills(tab), figure(tab, "margin"))
  enter(tab, "Cost at 22:00", "80")
  enter(tab, "Peak cost", "0")
  expect moves_and_bills(tab) == before and figure(tab, "margin") != margin
}

test "two tabs share the costs, and neither undoes the other's" {
  (first, second) = (gentle_nudge(), open_tab("/"))
  first.type("Cost at 03:00", "4.5")
  enter(second, "Cost at 20:00", "40.5")
  second.type("Peak cost", "200")
  first.press("enter")
  second.press("enter")
  expect fields(first) == fields(second)
  expect ["Cost at 03:00", "Cost at 20:00", "Peak cost"].map(field => first.value(field))
    == ["4.5", "40.5", "200"]
}

test "stored costs that are damaged give way to the first ones" {
  set_time_limit(120s)
  whole = json.encode(Costs { power: List.filled(24, 30), peak: 90 })
  tab = open_blank_tab()
  tab.store(:local, "costs", whole)
  tab.visit("/")
  expect fields(tab) == "30.0 ".repeat(24) + "90"
  (part, damage) = each(("30.0,", ""), ("30.0", "80.1"), ("90", "501"), ("}", ""))
  tab.store(:local, "costs", whole.replace_first(part, damage))
  tab.reload()
  expect fields(tab) == at_first
}
