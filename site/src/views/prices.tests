import random
import test_tabs { BrowserTab, css, open_tab }
import ../driving { enter, open_with }
import ../reading { figure }
import ../rules/examples { gentle_nudge }
import ../rules/town { Assumptions }

with test_tabs

test "each band lists its hours, or counts them if they're scattered" {
  tab = open_tab("/")
  expect tab.texts(css(".lever .name small")) == ["18–22", "07–18", "no hours", "22–07"]
  tab.type("Open a tariff", "Gentle nudge")
  expect tab.texts(css(".lever .name small")) == ["19–22", "11 hours", "11–15", "01–07"]
}

test "five euros more on the fee brings in €36,000, and moves nobody" {
  tab = open_tab("/")
  tab.type("Fixed fee slider", "1500")
  expect tab.value("Fixed fee") == "15.00"
  expect figure(tab, "revenue") == ["Revenue gained a year", "+€18,307", "+3.2% on €574,588"]
  expect figure(tab, "day-peak")[1] == "830 kW"
}

test "with today's price in every band, nothing changes" {
  tab = open_tab("/")
  for field in ["Peak price", "Day price", "Night price"] { enter(tab, field, "25") }
  expect tab.value("Night price slider") == "250"
  expect tab.texts(css("#verdict")) == ["Nobody moves, so the evening peak stays."]
  expect figure(tab, "revenue") == ["Revenue unchanged", "€0", "0.0% on €574,588"]
  expect figure(tab, "savers") == ["Households that save", "0 of 600", "0 pay more"]
}

test "a price that makes no sense is turned down" {
  tab = open_tab("/")
  enter(tab, "Peak price", each("-1", "80.1", "cheap", "", "1e30", "12.34"))
  tab.focus("Day price")
  expect tab.value("Peak price") == "36.0"
  expect figure(tab, "revenue")[1] == "−€17,693"
}

test "a price or an hour's cost may be written with two decimals, if the second is a zero" {
  (language, mark) = each(("en-US", "."), ("it-IT", ","))
  tab = open_with(language: language)
  enter(tab, "Peak price", "12{mark}50")
  expect tab.value("Peak price slider") == "125" and figure(tab, "revenue")[1] == "−€165,872"
  enter(tab, "Peak price", "12{mark}55")
  tab.focus("Day price")
  expect tab.screen().contains("Peak price: This isn't valid.")
  expect tab.value("Peak price slider") == "125" and figure(tab, "revenue")[1] == "−€165,872"
  enter(tab, "Cost at 19:00", "12{mark}50")
  tab.reload()
  expect [tab.value("Peak price"), tab.value("Cost at 19:00")] == ["12.5", "12.5"]
}

test "a field in cents takes any whole tenths, however the fee lets them be written, and no other" {
  set_time_limit(8m)
  var rng = random.new(1)
  (language, marks) = each(("en-US", "."), ("it-IT", ".,"))
  tab = open_with(language: language)
  for field in ["Peak price", "Day price", "Sun price", "Night price", "Cost at 07:00"] {
    for _ in 0..4 {
      (whole, tenths) = (rng.below(50), rng.below(10))
      hundredths = if rng.chance(0.7) { 0 } else { rng.between(1, 9) }
      mark = Char(marks[rng.below(marks.size)])
      typed = ["", " ", "0", "+"][rng.below(4)] + "{whole}{mark}{tenths}{hundredths}"
      enter(tab, "Fixed fee", typed)
      enter(tab, field, "55")
      enter(tab, field, typed)
      tab.reload()
      expect tab.value("Fixed fee") == "{whole}.{tenths}{hundredths}"
      expect tab.value(field) == if hundredths == 0 { "{whole}.{tenths}" } else { "55.0" }
    }
  }
}

test "a price that's too high says what's allowed, and the limit itself is taken" {
  tab = open_tab("/")
  enter(tab, "Peak price", "80.1")
  tab.focus("Day price")
  expect tab.screen().contains("Peak price can be from 0 to 80c.")
  expect tab.value("Peak price") == "36.0" and tab.is_disabled("Undo")
  enter(tab, "Peak price", "80")
  expect figure(tab, "revenue")[1] == "+€240,441"
}

test "a fee that's refused says why, and the limit itself is taken" {
  (typed, notice) = each(
    ("51", "Fixed fee can be from 0 to €50.00."),
    ("-1", "Fixed fee can be from 0 to €50.00."),
    ("10.005", "Fixed fee: This isn't valid."),
  )

  tab = open_tab("/")
  enter(tab, "Fixed fee", typed)
  tab.focus("Day price")
  expect tab.screen().contains(notice) and tab.value("Fixed fee") == "10.00"
  enter(tab, "Fixed fee", "50")
  expect figure(tab, "revenue")[1] == "+€270,307"
}

test "the fee can follow the prices, and stays put when it's let off" {
  tab = open_tab("/")

  // The €17,693 that's lost is €2.457 on each of 7,200 monthly bills.
  tab.type("Break even by adjusting", "Fixed fee")
  expect tab.value("Fixed fee") == "12.46" and tab.is_disabled("Fixed fee slider")
  expect figure(tab, "revenue")[1] == "+€19"
  for field in ["Peak price", "Day price", "Night price"] { enter(tab, field, "24") }

  // Energy brings in €502,588 at 25 cents, so a cent is worth €2.792 on each bill.
  expect tab.value("Fixed fee") == "12.79"
  tab.type("Break even by adjusting", "Nothing")
  enter(tab, "Day price", "30")
  expect tab.value("Fixed fee") == "12.79" and tab.is_enabled("Fixed fee")
}

test "a price can follow the fee, until it runs out of room" {
  tab = open_tab("/")
  tab.type("Break even by adjusting", "Night price")
  enter(tab, "Fixed fee", "12.46")
  expect tab.value("Night price") == "14.0" and tab.count(css(".editor .alert")) == 0
  enter(tab, "Fixed fee", "50")
  expect tab.value("Night price") == "0.0"
  expect tab.is_visible("Night price is at zero, and revenue is still above today's.")
  tab.type("Break even by adjusting", "Sun price")
  expect tab.is_visible("Sun price applies to no hours, so it can't change revenue.")
}

test "a price that can't make up for the others stops at its limit, and says so" {
  tab = open_tab("/")
  tab.type("Break even by adjusting", "Peak price")
  for field in ["Day price", "Night price", "Fixed fee"] { enter(tab, field, "0") }
  expect tab.value("Peak price") == "80.0" and figure(tab, "revenue")[0] == "Revenue lost a year"
  expect tab.texts(css(".editor .alert"))
    == ["Peak price is at its limit, and revenue still falls short."]
}

test "a price breaks even at the best setting, even where a higher one brings in less" {
  tab = open_tab("/")
  for share in ["Flexible households", "Homes with an electric car"] { tab.type(share, "100") }
  enter(tab, "Day price", "25")
  enter(tab, "Night price", "24")

  // The model in model.tests gives −€8,383.47 and −€8,630.09.
  for (price, revenue) in [("25.8", "−€8,383"), ("25.9", "−€8,630")] {
    enter(tab, "Peak price", price)
    expect figure(tab, "revenue")[1] == revenue
  }

  // €1.17 more on each of 7,200 monthly bills is €8,424, which leaves €40.53 over.
  tab.type("Break even by adjusting", "Peak price")
  enter(tab, "Fixed fee", "11.17")
  expect tab.value("Peak price") == "25.8" and figure(tab, "revenue")[1] == "+€41"
}

test "the fee can hold the margin, and that choice is undone and kept" {
  tab = open_tab("/")
  tab.type("Open a tariff", "Gentle nudge")
  tab.type("Break even by adjusting", "Fixed fee")
  expect held_and_fee(tab) == ("revenue", "10.45") and figure(tab, "savers")[1] == "283 of 600"
  tab.type("Hold at today's", "Margin")
  expect held_and_fee(tab) == ("margin", "6.15") and figure(tab, "savers")[1] == "564 of 600"
  expect (figure(tab, "margin")[1], figure(tab, "revenue")[1]) == ("+€30", "−€30,959")
  tab.click("Undo")
  expect held_and_fee(tab) == ("revenue", "10.45")
  tab.click("Redo")
  expect held_and_fee(tab) == ("margin", "6.15")
  tab.reload()
  expect held_and_fee(tab) == ("margin", "6.15")

  // It follows the costs, but only while it holds the margin.
  enter(tab, "Peak cost", "200")
  expect (tab.value("Fixed fee"), figure(tab, "margin")[1]) == ("3.58", "−€13")
  expect tab.count(css(".editor .alert")) == 0
  enter(tab, "Peak cost", "500")
  expect (tab.value("Fixed fee"), figure(tab, "margin")[1]) == ("0.00", "+€20,363")
  expect tab.is_visible("Fixed fee is at zero, and margin is still above today's.")
  tab.type("Hold at today's", "Revenue")
  expect held_and_fee(tab) == ("revenue", "10.45")
}

fn held_and_fee(tab: BrowserTab) -> (Text, Text) {
  (tab.value("Hold at today's"), tab.value("Fixed fee"))
}

test "a price can hold the margin, even where that passes today's several times" {
  tab = open_tab("/")
  tab.type("Hold at today's", "Margin")
  tab.type("Open a tariff", "Solar noon")
  tab.type("Break even by adjusting", "Peak price")
  expect (tab.value("Peak price"), figure(tab, "margin")[1]) == ("30.4", "−€131")
  expect figure(tab, "day-peak")[1] == "509 kW"
  tab.type("Open a tariff", "Cheap nights")
  tab.type("Break even by adjusting", "Peak price")
  enter(tab, "Fixed fee", "20")
  enter(tab, "Peak cost", "200")
  expect (tab.value("Peak price"), figure(tab, "margin")[1]) == ("29.2", "−€10")
  expect figure(tab, "revenue")[1] == "+€15,236"
}

test "the nearest price may leave the margin far from today's, with no warning" {
  tab = open_with(gentle_nudge, assumptions: Assumptions { flexible: 100, with_cars: 100 })
  enter(tab, "Fixed fee", "12")
  tab.type("Hold at today's", "Margin")
  tab.type("Break even by adjusting", "Day price")
  expect (tab.value("Day price"), figure(tab, "margin")[1]) == ("21.5", "−€14,413")
  expect tab.count(css(".editor .alert")) == 0
}

test "the other warnings say margin too, when that's held" {
  tab = open_tab("/")
  tab.type("Hold at today's", "Margin")
  tab.type("Break even by adjusting", "Sun price")
  expect tab.is_visible("Sun price applies to no hours, so it can't change margin.")
  tab.type("Break even by adjusting", "Peak price")
  for field in ["Day price", "Night price", "Fixed fee"] { enter(tab, field, "0") }
  expect tab.value("Peak price") == "80.0"
  expect tab.is_visible("Peak price is at its limit, and margin still falls short.")
}

const cap_hint = "Remove the cap to break even."

fn following(tab: BrowserTab) -> List<Text> {
  ["Cap on rises", "Fixed fee", "Break even by adjusting"].map(field => tab.value(field))
}

test "a cap stops the following where it had got to, in one step to undo" {
  tab = open_tab("/")
  tab.type("Open a tariff", "Gentle nudge")
  tab.type("Break even by adjusting", "Fixed fee")
  enter(tab, "Cap on rises", "20")
  expect following(tab) == ["20", "10.45", ""] and tab.is_enabled("Fixed fee")
  expect tab.is_disabled("Break even by adjusting") and tab.is_visible(cap_hint)
  tab.click("Undo")
  expect following(tab) == ["", "10.45", "fee"] and tab.is_disabled("Fixed fee")
  expect tab.is_enabled("Break even by adjusting") and not tab.is_visible(cap_hint)
  tab.click("Redo")
  expect following(tab) == ["20", "10.45", ""]
  tab.reload()
  expect following(tab) == ["20", "10.45", ""] and tab.is_disabled("Break even by adjusting")

  // Removing the cap doesn't start the following again.
  enter(tab, "Fixed fee", "11.25")
  expect following(tab) == ["20", "11.25", ""]
  enter(tab, "Cap on rises", "")
  expect following(tab) == ["", "11.25", ""] and tab.is_enabled("Break even by adjusting")
}

test "a cap that's blank or refused doesn't stop the following" {
  tab = open_tab("/")
  tab.type("Break even by adjusting", "Fixed fee")
  enter(tab, "Cap on rises", each(" ", "101", "low"))
  tab.focus("Day price")
  expect tab.value("Cap on rises").is_blank() and following(tab)[1..] == ["12.46", "fee"]
}

test "a cap that makes no sense is turned down" {
  typed = each("101", "-1", "12.5", "low", "1e30", "99999999999999999999")
  tab = open_tab("/")
  tab.type("Open a tariff", "High fee")
  enter(tab, "Cap on rises", "35")
  enter(tab, "Cap on rises", typed)
  tab.focus("Day price")
  expect tab.value("Cap on rises") == "35" and figure(tab, "revenue")[1] == "−€4,607"
  expect tab.screen().contains("Cap on rises can be from 0 to 100%.") == (typed is "101" | "-1")
  enter(tab, "Cap on rises", "100")
  expect tab.value("Cap on rises") == "100" and figure(tab, "revenue")[1] == "−€4,171"
}

test "the cap's field is in line under the fee's" {
  tab = open_tab("/")
  for width in [340, 1440] {
    tab.resize(width, 900)
    (fee, cap) = (tab.bounding_box("Fixed fee"), tab.bounding_box("Cap on rises"))
    expect (cap.x, cap.width) == (fee.x, fee.width) and fee.y < cap.y < fee.y + 2.0 * fee.height
  }
}
