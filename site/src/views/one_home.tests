import test_tabs { BrowserTab, css, open_tab }
import ../driving { enter, open_with }
import ../model
import ../reading { plotted }
import ../rules/examples { cheap_nights }
import ../rules/household { Group }
import ../rules/sketches { tariff_of }
import ../rules/tariff { Tariff, flat }

with test_tabs

fn change_for(home: Household) -> Int {
  model.bill(model.shifted(home, cheap_nights), cheap_nights) - model.bill(home, flat)
}

fn best_off_first(group: Group) -> List<Household> {
  changes =
    model.usual_homes().filter(home => home.group == group).map(home => (change_for(home), home))
  changes.sorted_by(pair => pair.0).map(pair => pair.1)
}

fn expect_shown(tab: BrowserTab, usual: Household) {
  shifted = model.shifted(usual, cheap_nights)
  bills = [
    model.bill(usual, flat),
    model.bill(usual, cheap_nights),
    model.bill(shifted, cheap_nights),
  ]
  expect tab.texts(css("#home h2")) == ["{usual.name}'s day"]
  expect tab.texts(css("#home dd")) == bills.map(words.euros)
  expect plotted(tab, "#home path.today") == model.meter(usual)
  expect plotted(tab, "#home path.load-car") == model.meter(shifted)
}

test "a click at the far left picks the night worker who saves most" {
  tab = open_tab("/")
  tab.point_at("Night workers, from best off to worst", 2.0, 50.0)
  tab.pointer_down()
  tab.pointer_up()
  expect_shown(tab, best_off_first(:night_workers)[0])
  expect tab.count(css("#group-night_workers .chosen")) == 1 and tab.count(css(".chosen")) == 1
}

test "the keyboard steps through a group, and stops at its end" {
  tab = open_tab("/")
  tab.press_in("Retirees, from best off to worst", "end")
  tab.press("right")
  tab.press("left")
  expect_shown(tab, best_off_first(:retirees)[198])
}

test "each run says what became of it" {
  tab = open_tab("/")

  // The car's 2.25 kWh of day and 3 kWh of peak get cheaper by 10 and 22 cents, and so does the
  // 0.91 kWh of the wash that was in the peak. The wash waits for the dishwasher to heat its water.
  expect tab.texts(css("#home .runs p")) == [
    "Car charger, 5.3 kWh. Moves from 17:15 to 22:00, and saves 88.5c a day.",
    "Washing machine, 1.0 kWh. Moves from 20:45 to 22:30, and saves 20c a day.",
    "Dishwasher, 1.1 kWh. Stays at 22:00, since no time that suits is cheaper.",
  ]

  expect tab.attribute(css("li.load-car .running"), "style") == "left: 91.667%; width: 7.292%;"
  expect tab.attribute(css("li.load-car .usual"), "style") == "left: 71.875%; width: 7.292%;"
  expect tab.attribute(css("li.load-car .allowed + .allowed"), "style")
    == "left: 0%; width: 27.083%;"
  expect tab.is_visible("Family · 5,363 kWh a year · moves a run to save 10c or more")
  enter(tab, "Peak price", "24")
  expect tab.texts(css("li.load-washer p"))
    == ["Washing machine, 1.0 kWh. Stays at 20:45, since 9.1c isn't worth the bother."]
  tab.type("Flexible households", "0")
  expect tab.texts(css("li.load-washer p"))
    == ["Washing machine, 1.0 kWh. Stays at 20:45, whatever it costs."]
}

test "a run says when the meter kept it from a cheaper time" {
  tab = open_with(tariff_of("ddddddddddddddddddddddsd"))
  tab.press_in("Families, from best off to worst", "home")

  // From 22:00, the dishwasher would heat its water along with the wash, while the car charges.
  // That's 1.7, 1.8 and 3 kW.
  expect tab.is_visible("6 kW limit")
  expect tab.texts(css("#home .runs p")) == [
    "Car charger, 9.0 kWh. Moves from 19:15 to 20:00, and saves 22.5c a day.",
    "Washing machine, 1.0 kWh. Moves from 20:45 to 22:15, and saves 7.2c a day.",
    "Dishwasher, 1.1 kWh. Stays at 21:45, since a cheaper time would have tripped the meter.",
  ]
}

test "a new bill is colored against today's, however much the moves saved" {
  tab = open_tab("/")
  expect tab.count(css("#home dd.trend-down")) == 1
  enter(tab, "Fixed fee", "50")
  expect tab.count(css("#home dd.trend-up")) == 1
}

test "a household that loses its car stays on show" {
  tab = open_tab("/")
  tab.type("Homes with an electric car", "0")
  expect tab.is_visible("Davide Fontana's day") and tab.is_visible("3 kW limit")
  expect tab.count(css("#home .lane")) == 2
}

test "a capped household's day gives the uncapped amount under its new bill" {
  tab = open_with(Tariff { ..flat, fee: 20, cap: 5 })
  expect tab.is_visible("Davide Fontana's day")
  expect tab.texts(css("#home dd")) == ["€1,461", "€1,534", "€1,534", "capped, from €1,581"]
  enter(tab, "Cap on rises", "10")
  expect tab.texts(css("#home dd")) == ["€1,461", "€1,581", "€1,581"]
}

test "under a cap, a run saves only what takes the bill below it, and otherwise stays" {
  // Unmoved, this comes to €1,882.61, against €1,460.65 today. A cap of 10 takes off 75.6c a day,
  // which leaves 12.9c of the car's 88.5c.
  tab = open_with(Tariff { ..cheap_nights, fee: 35, cap: 10 })
  expect tab.texts(css("#home dd")) == ["€1,461", "€1,607", "€1,487"]
  expect tab.texts(css("#home .runs p"))[..2] == [
    "Car charger, 5.3 kWh. Moves from 17:15 to 22:00, and saves 12.9c a day.",
    "Washing machine, 1.0 kWh. Moves from 20:45 to 22:30, and saves 20c a day.",
  ]

  // Each point less takes off another 4c, and this household asks for 10c.
  enter(tab, "Cap on rises", "9")
  expect tab.texts(css("#home dd")) == ["€1,461", "€1,592", "€1,592", "capped, from €1,883"]
  expect tab.texts(css("#home .runs p")) == [
    "Car charger, 5.3 kWh. Stays at 17:15, since 8.9c isn't worth the bother.",
    "Washing machine, 1.0 kWh. Stays at 20:45, since this move alone wouldn't get the bill below the cap.",
    "Dishwasher, 1.1 kWh. Stays at 22:00, since no time that suits is cheaper.",
  ]
  expect plotted(tab, "#home path.load-car") == plotted(tab, "#home path.today")
}

test "a household with no runs says so, has no legend, and is capped like any other" {
  tab = open_tab("/")
  expect tab.count(css("#home .legend")) == 1
  tab.type("Open a tariff", "High fee")
  tab.press_in("Families, from best off to worst", "end")
  expect tab.texts(css("#home hgroup > *"))
    == ["Franco Fontana's day", "Family · 1,592 kWh a year · not flexible"]
  expect tab.texts(css("#home dd")) == ["€518", "€676", "€676"]
  expect tab.texts(css("#home .runs p")) == ["This household has no runs to move."]
  expect tab.count(css("#home .legend")) == 0
  enter(tab, "Cap on rises", "10")
  expect tab.texts(css("#home dd")) == ["€518", "€570", "€570", "capped, from €676"]
}
