import test_tabs { BrowserTab, css }
import ../driving { downloaded, enter, open_with }
import ../reading { Sheet, figure, headline, open_row }
import ../rules/examples { cheap_nights, gentle_nudge, high_fee, office_hours, solar_noon }
import ../rules/tariff { flat }
import ../rules/town { Assumptions }

with test_tabs

fn staggered(flexible: Int) -> Assumptions { Assumptions { flexible, is_staggered: true } }

fn peak_and_note(tab: BrowserTab) -> (Text, Text) {
  shown = open_row(tab)
  (shown.peak, shown.peak_note)
}

test "a noon that rises almost to the evening is a second peak" {
  tab = open_with(gentle_nudge, assumptions: staggered(100))
  expect headline(tab) == "The evening peak falls, but a second peak appears at 13:00."
  expect peak_and_note(tab) == ("421 kW", "second at 13:00")
  expect tab.texts(css("#comparison small.warning")).has("second at 13:00")

  // The download still gives the time of the day's peak.
  sheet = Sheet(downloaded(tab))
  expect sheet.cell("Gentle nudge", "Peak (kW)") == "421"
  expect sheet.cell("Gentle nudge", "Peak at") == "20:30"
}

test "a second peak may begin just as the evening ends" {
  tab = open_with(cheap_nights, assumptions: Assumptions { flexible: 20 })
  expect headline(tab) == "The evening peak falls, but a second peak appears at 22:00."
  expect peak_and_note(tab) == ("611 kW", "second at 22:00")
}

test "a second peak has to reach four fifths of the evening's" {
  // 13:45 has 360 kW against 478 kW, and then 372 kW against 464 kW.
  tab = open_with(solar_noon, assumptions: staggered(60))
  expect headline(tab) == "The evening peak falls, and nothing overtakes it."
  tab.type("Flexible households", "65")
  expect headline(tab) == "The evening peak falls, but a second peak appears at 13:45."
}

test "a higher time that the tariff hardly raised isn't the second peak" {
  // 22:15 has 360 kW, but only rose by 54 kW. 23:00 went from 179 to 333 kW.
  tab = open_with(cheap_nights, assumptions: staggered(80))
  expect headline(tab) == "The evening peak falls, but a second peak appears at 23:00."
  expect peak_and_note(tab) == ("391 kW", "second at 23:00")
}

test "a peak that shows as today's is neither higher nor lower" {
  tab = open_with(office_hours, assumptions: staggered(5))
  expect headline(tab) == "Some runs move, but the peak is as high as ever."
  expect peak_and_note(tab) == ("687 kW", "same, 20:30")
  expect tab.count(css(".figures .trend-up, .figures .trend-down")) == 0
}

test "an evening peak that has only grown isn't new" {
  tab = open_with(office_hours)
  expect headline(tab) == "The evening peak grows."
  expect peak_and_note(tab) == ("802 kW", "higher, 20:15")
  expect tab.texts(css("#comparison small.danger")).has("higher, 20:15")
}

test "a new peak is compared with today's in whole kilowatts" {
  // These prices give 687.82, 686.58 and 683.82 kW, and today has 687.092 kW.
  tab = open_with(cheap_nights, assumptions: Assumptions { flexible: 45 })
  for (price, height, kilowatts, note) in [
    ("16.0", "higher than", "688 kW", "higher"),
    ("16.5", "as high as", "687 kW", "new"),
    ("17.0", "lower than", "684 kW", "new"),
  ] {
    enter(tab, "Night price", price)
    expect headline(tab) == "A new peak appears at 22:15, {height} today's."
    expect peak_and_note(tab) == (kilowatts, "{note}, 22:15")
    expect tab.texts(css(if note == "new" { "small.warning" } else { "small.danger" }))[0]
      == "{note}, 22:15"
    expect tab.count(css("#day-peak .trend-up")) == Int(height == "higher than")
    expect tab.count(css("#day-peak .trend-down")) == Int(height == "lower than")
  }
}

test "the margin is gained, lost or unchanged, whatever revenue does" {
  tab = open_with(gentle_nudge)
  expect figure(tab, "revenue")[..2] == ["Revenue lost a year", "−€3,239"]
  expect figure(tab, "margin") == ["Margin gained a year", "+€27,750", "from €248,471 to €276,221"]
  tab.type("Open a tariff", "Cheap nights")
  expect figure(tab, "margin") == ["Margin lost a year", "−€17,572", "from €248,471 to €230,899"]
  tab.type("Open a tariff", "Today's flat price")
  expect figure(tab, "margin") == ["Margin unchanged", "€0", "from €248,471 to €248,471"]
}

test "staggered timers can turn the margin round, and leave revenue as it was" {
  tab = open_with(cheap_nights, assumptions: staggered(60))
  expect (figure(tab, "revenue")[1], figure(tab, "margin")[1]) == ("−€17,693", "+€17,301")
}

test "the margin is beside revenue, and the phone's line has room for it" {
  tab = open_with(gentle_nudge, assumptions: staggered(100))
  for width in [340, 390, 768, 910, 1100, 1440] {
    tab.resize(width, 800)
    expect tab.bounding_box(css("#margin")).y == tab.bounding_box(css("#revenue")).y
    if width < 900 {
      (line, last) = (tab.bounding_box(css("#glance")), tab.bounding_box(css("#glance span")))
      expect last.y + last.height <= line.y + line.height
    }
  }
}

fn capped(tab: BrowserTab) -> List<Text> { tab.texts(css("#capped")) }

fn averages(tab: BrowserTab) -> List<Text> { tab.texts(css(".group .summary b")) }

test "the findings count the households that are capped, and what's taken off" {
  tab = open_with(high_fee)
  enter(tab, "Cap on rises", "35")
  expect capped(tab) == [
    "Capped at +35%: 12 households, with €437 a year taken off. The cap lowers revenue by €437.",
  ]
  expect (figure(tab, "revenue")[1], figure(tab, "margin")[1]) == ("−€4,607", "+€26,382")
  expect averages(tab)[0] == "+€17"
  enter(tab, "Cap on rises", "50")
  expect capped(tab)
    == ["Capped at +50%: 1 household, with €8 a year taken off. The cap lowers revenue by €8."]
  enter(tab, "Cap on rises", "53")
  expect capped(tab) == ["Capped at +53%: no households. The cap leaves revenue unchanged."]
    and figure(tab, "revenue")[1] == "−€4,171"
}

test "revenue and who saves follow the cap" {
  tab = open_with(high_fee, assumptions: Assumptions { flexible: 0 })
  expect figure(tab, "revenue")[1] == "+€8,735"
  enter(tab, "Cap on rises", "10")
  expect capped(tab) == [
    "Capped at +10%: 198 households, with €11,120 a year taken off. The cap lowers revenue by €11,120.",
  ]
  expect figure(tab, "revenue")[1] == "−€2,385" and averages(tab) == ["+€15", "−€13", "−€13"]
  enter(tab, "Cap on rises", "0")
  expect capped(tab) == [
    "Capped at +0%: 388 households, with €31,253 a year taken off. The cap lowers revenue by €31,253.",
  ]
  expect figure(tab, "revenue")[1] == "−€22,518"
  expect figure(tab, "savers")[1..] == ["212 of 600", "0 pay more"]
}

test "the cap covers the fee, and a bill that's just at it isn't capped" {
  tab = open_with(flat)
  enter(tab, "Cap on rises", "0")
  expect capped(tab) == ["Capped at +0%: no households. The cap leaves revenue unchanged."]
  enter(tab, "Fixed fee", "20.00")
  expect capped(tab) == [
    "Capped at +0%: 600 households, with €72,000 a year taken off. The cap lowers revenue by €72,000.",
  ]
  expect figure(tab, "revenue")[0] == "Revenue unchanged"
  enter(tab, "Cap on rises", "10")
  expect capped(tab) == [
    "Capped at +10%: 473 households, with €18,717 a year taken off. The cap lowers revenue by €18,717.",
  ]
  expect figure(tab, "revenue")[1] == "+€53,283"
}

test "if every bill is held at the cap whatever moves, nobody moves" {
  tab = open_with(cheap_nights)
  enter(tab, "Fixed fee", "50")
  expect headline(tab) == "A new peak appears at 22:15, higher than today's."
  enter(tab, "Cap on rises", "0")
  expect headline(tab) == "Nobody moves, so the evening peak stays."
  expect (figure(tab, "revenue")[1], figure(tab, "margin")[1]) == ("€0", "€0")
}

test "the findings say what a cap does to revenue, which isn't the sum that it takes off" {
  set_time_limit(120s)
  (tariff, flexible, cap, households, effect) = each(
    (
      solar_noon,
      100,
      "3",
      "216 households, with €17,857 a year taken off",
      "raises revenue by €4,376",
    ),
    (
      cheap_nights,
      60,
      "0",
      "354 households, with €26,268 a year taken off",
      "lowers revenue by €15,313",
    ),
    (cheap_nights, 100, "10", "no households", "raises revenue by €80"),
  )

  tab = open_with(tariff, assumptions: Assumptions { flexible })
  enter(tab, "Cap on rises", cap)
  expect capped(tab) == ["Capped at +{cap}%: {households}. The cap {effect}."]
  enter(tab, "Cap on rises", "")
  expect capped(tab).is_empty()
  expect not tab.screen().contains("Capped") and not tab.screen().contains("The cap")
}

test "what a cap does to revenue is rounded once" {
  tab = open_with(solar_noon)
  expect figure(tab, "revenue")[1] == "−€6,835"
  enter(tab, "Cap on rises", "3")
  expect figure(tab, "revenue")[1] == "−€18,977"
  expect capped(tab) == [
    "Capped at +3%: 277 households, with €24,449 a year taken off. The cap lowers revenue by €12,141.",
  ]
}
