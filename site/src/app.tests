// The figures that are written out here were worked out from the model in model.tests.
import test_tabs { css, open_tab }
import ./model
import ./reading { figure, plotted }
import ./rules/examples
import ./rules/household { Household }

with test_tabs

test "the first screen shows that cheap nights make a new peak" {
  tab = open_tab("/")
  expect tab.texts(css("#verdict")) == ["A new peak appears at 22:15, higher than today's."]
  expect figure(tab, "evening-peak") == ["Evening peak, 18–22", "466 kW", "−32.2% on 687 kW"]
  expect figure(tab, "day-peak") == ["Day's peak, at 22:15", "830 kW", "+20.8% on 687 kW"]
  expect figure(tab, "revenue") == ["Revenue lost a year", "−€17,693", "−3.1% on €574,588"]
  expect figure(tab, "savers") == ["Households that save", "335 of 600", "249 pay more"]
  expect tab.texts(css("#demand .flag")) == ["830 kW at 22:15"]
}

test "each layer of the chart matches the model" {
  tab = open_tab("/")
  usual = model.usual_homes()
  homes = usual.map(home => model.shifted(home, examples.all[0].tariff))
  carless =
    homes.map(home => Household { ..home, runs: home.runs.filter(run => run.appliance != :car) })
  expect plotted(tab, "#demand .today") == model.demand(usual)
  expect plotted(tab, "#demand .load-car") == model.demand(homes)
  expect plotted(tab, "#demand .load-washer") == model.demand(carless)
  expect plotted(tab, "#demand .load-base")
    == model.demand(homes.map(home => Household { ..home, runs: [] }))
  expect tab.texts(css("#demand .tint")) == ["24c", "36c", "14c", "14c"]
}

test "pointing at the chart reads out that quarter of an hour" {
  tab = open_tab("/")
  tab.point_at(css("#demand"), tab.bounding_box(css("#demand")).width * 89.5 / 96.0, 100.0)
  expect tab.texts(css("#readout strong")) == ["22:15–22:30"]
  expect tab.texts(css("#readout p"))[1] == "This tariff 830 kW"
  tab.hover(css("h1"))
  expect tab.count(css("#readout")) == 0
}
