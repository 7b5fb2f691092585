import json
import test_tabs { BrowserTab, css, open_blank_tab, open_tab, wait }
import ../driving { enter, open_with }
import ../reading { figure, margin_parts, plotted }
import ../rules/costs { Costs }
import ../rules/examples { gentle_nudge }

with test_tabs

const at_first = "10.0 ".repeat(6)
  + "13.0 ".repeat(4)
  + "8.0 ".repeat(6)
  + "12.0 ".repeat(2)
  + "17.0 ".repeat(4)
  + "13.0 13.0 80"

// Each hour's field, and then the peak's.
fn fields(tab: BrowserTab) -> Text {
  List.filled_by(24, hour => tab.value("Cost at {hour.zero_pad(2)}:00")).join(" ")
    + " {tab.value("Peak cost")}"
}

test "the panel has the first costs, and the three parts of the change in margin" {
  tab = open_with(gentle_nudge)
  expect fields(tab) == at_first
  expect margin_parts(tab) == ["−€3,239", "−€18,682", "−€12,307", "+€27,750"]
}

test "a typed cost outlasts another tariff, Undo and a reload, until the first are restored" {
  tab = open_with(gentle_nudge)
  enter(tab, "Cost at 20:00", "40")
  expect figure(tab, "margin")[1] == "+€39,824" and tab.is_disabled("Undo")
  expect (figure(tab, "day-peak")[1], figure(tab, "revenue")[1]) == ("533 kW", "−€3,239")
  tab.type("Open a tariff", "Solar noon")
  tab.click("Undo")
  tab.reload()
  expect (tab.value("Open a tariff"), tab.value("Cost at 20:00")) == ("Gentle nudge", "40.0")
  enter(tab, "Peak cost", "200")
  tab.click("Restore the first costs")
  tab.click("Restore")
  expect figure(tab, "margin")[1] == "+€27,750" and fields(tab) == at_first
}

const question = "Restore the first costs?"

test "restoring the first costs asks first, unless they're there already" {
  set_time_limit(120s)
  tab = open_tab("/")
  enter(tab, "Cost at 19:00", "40")
  enter(tab, "Peak cost", "200")
  own = fields(tab)
  tab.click("Restore the first costs")
  expect tab.is_visible(question) and tab.has_text(css("dialog"), "can't be undone")
  if each(true, false) { tab.click("Cancel") } else { tab.press("escape") }
  expect fields(tab) == own and figure(tab, "margin")[1] == "−€18,446"

  // Until a reload, a field keeps the spelling that was entered.
  tab.reload()
  expect fields(tab) == own.replace(" 40 ", " 40.0 ") and figure(tab, "margin")[1] == "−€18,446"

  tab.click("Restore the first costs")
  tab.click("Restore")
  expect fields(tab) == at_first and figure(tab, "margin")[1] == "−€17,572"
  expect tab.is_disabled("Undo")
  tab.click("Restore the first costs")
  expect not tab.is_visible(question)
}

test "one cost of our own is enough to be asked about, even if it's only just been typed" {
  tab = open_tab("/")
  field = each("Cost at 23:00", "Peak cost")
  tab.type(field, "7")
  tab.click("Restore the first costs")
  expect tab.is_visible(question)
  tab.click("Cancel")
  tab.reload()
  expect tab.value(field).to_float() == 7.0
}

test "a cost that makes no sense is turned down" {
  tab = open_with(gentle_nudge)
  for text in ["-1", "80.1", "cheap", "", "1e30", "12.34"] { enter(tab, "Cost at 20:00", text) }
  for text in ["-1", "501", "cheap", "", "1e30", "12.5"] { enter(tab, "Peak cost", text) }
  tab.focus("Day price")
  expect fields(tab) == at_first and figure(tab, "margin")[1] == "+€27,750"
}

test "a cost that's too high says what's allowed, and the limits themselves are taken" {
  set_time_limit(120s)
  tab = open_with(gentle_nudge)
  (field, highest, too_high, message) = each(
    ("Cost at 00:00", "80.0", "80.1", "Cost at 00:00 can be from 0 to 80c."),
    ("Peak cost", "500", "501", "Peak cost can be from 0 to €500."),
  )

  enter(tab, field, highest)
  enter(tab, field, too_high)
  expect tab.screen().contains(message)
  tab.reload()
  expect tab.value(field) == highest
}

fn moves_and_bills(tab: BrowserTab) -> (List<Int>, List<Text>) {
  (
    plotted(tab, "#demand .load-car"),
    tab.texts(css("#verdict, #revenue, #savers, .summary, #home")),
  )
}

test "the costs change no move, bill or verdict" {
  tab = open_tab("/")
  (before, margin) = (moves_and_bills(tab), figure(tab, "margin"))
  enter(tab, "Cost at 22:00", "80")
  enter(tab, "Peak cost", "0")
  expect moves_and_bills(tab) == before and figure(tab, "margin") != margin
}

test "two tabs share the costs, and neither undoes the other's" {
  (first, second) = (open_with(gentle_nudge), open_tab("/"))
  first.type("Cost at 03:00", "4.5")
  enter(second, "Cost at 20:00", "40.5")
  second.type("Peak cost", "200")
  first.press("enter")
  second.press("enter")
  expect fields(first) == fields(second)
  expect ["Cost at 03:00", "Cost at 20:00", "Peak cost"].map(field => first.value(field))
    == ["4.5", "40.5", "200"]
}

test "stored costs that are damaged give way to the first ones" {
  set_time_limit(120s)
  whole = json.encode(Costs { power: List.filled(24, 30), peak: 90 })
  tab = open_blank_tab()
  tab.store(:local, "costs", whole)
  tab.visit("/")
  expect fields(tab) == "30.0 ".repeat(24) + "90"
  (part, damage) = each(("30.0,", ""), ("30.0", "80.1"), ("90", "501"), ("}", ""))
  tab.store(:local, "costs", whole.replace_first(part, damage))
  tab.reload()
  expect fields(tab) == at_first
}

test "24 costs can be pasted into their own field or an hour's, and the peak's stays" {
  tab = open_with(gentle_nudge)
  tab.paste(each("Paste all 24 costs", "Cost at 00:00"), "12,45\n".repeat(24))
  expect fields(tab) == "12.5 ".repeat(24) + "80" and tab.value("Paste all 24 costs") == ""
  expect figure(tab, "margin")[2] == "from €268,327 to €277,395"
  enter(tab, "Peak cost", "200")
  tab.paste("Cost at 05:00", List.filled_by(24, hour => "{hour}").join("\t"))
  tab.reload()
  expect fields(tab) == List.filled_by(24, hour => "{hour}.0 ").join("") + "200"
}

test "a paste replaces what was half typed, even in an hour that it leaves as it was" {
  tab = open_with(gentle_nudge)
  tab.type("Cost at 00:00", each("", "5"))
  tab.paste("Cost at 00:00", "10 ".repeat(24))
  expect tab.is_focused("Cost at 00:00")
  tab.focus("Day price")
  expect fields(tab) == "10.0 ".repeat(24) + "80"
}

test "one number that's pasted into an hour is as good as typed" {
  tab = open_with(gentle_nudge)
  tab.type("Cost at 20:00", "")
  tab.paste("Cost at 20:00", "40")
  tab.press("enter")
  expect figure(tab, "margin")[1] == "+€39,824"
}

test "24 costs that a phone's keyboard puts in, with no paste event, are read too" {
  tab = open_with(gentle_nudge)
  enter(tab, "Paste all 24 costs", "12,45; ".repeat(24))
  expect fields(tab) == "12.5 ".repeat(24) + "80" and tab.value("Paste all 24 costs") == ""
}

test "a bad paste changes nothing, and says why" {
  set_time_limit(120s)
  tab = open_with(gentle_nudge)
  field = each("Paste all 24 costs", "Cost at 00:00")
  for (rest, reason) in [
    ("", "That has 23 numbers, and a day needs 24."),
    ("12 12", "That has 25 numbers, and a day needs 24."),
    ("80,01", "“80,01” isn't from 0 to 80c."),
    ("-1", "“-1” isn't from 0 to 80c."),
    ("n/a", "“n/a” isn't a number."),
  ] {
    tab.paste(field, "12\n".repeat(20) + rest + "\n12".repeat(3))
    expect tab.screen().contains("{reason} Nothing was changed.")
    wait(10s)
  }

  expect fields(tab) == at_first and figure(tab, "margin")[1] == "+€27,750"
}

test "a paste's notice counts a lone number, and quotes at most 30 characters" {
  tab = open_tab("/")
  thirty = "x".repeat(30)
  for (pasted, reason) in [
    ("12", "That has 1 number, and a day needs 24."),
    ("{thirty}", "“{thirty}” isn't a number."),
    ("{thirty}x", "“{thirty}…” isn't a number."),
  ] {
    tab.paste("Paste all 24 costs", pasted)
    expect tab.screen().contains("{reason} Nothing was changed.")
  }
}

test "costs of 30c make both margins negative, and costs of nothing leave just revenue" {
  tab = open_with(gentle_nudge)
  tab.paste("Paste all 24 costs", "30 ".repeat(24))
  expect figure(tab, "margin") == ["Margin gained a year", "+€9,068", "from −€83,485 to −€74,417"]
  expect margin_parts(tab)[1] == "€0"
  tab.paste("Paste all 24 costs", "0 ".repeat(24))
  enter(tab, "Peak cost", "0")
  expect figure(tab, "margin")[..2] == ["Margin lost a year", "−€3,239"]
}
