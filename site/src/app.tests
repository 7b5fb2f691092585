// The figures that are written out here were worked out from the model in model.tests.
import random
import test_tabs { BrowserTab, css, open_tab }
import ./driving { enter, open_with }
import ./model
import ./reading { figure, headline, margin_parts, open_row, plotted, row, rows }
import ./rules/costs { Costs }
import ./rules/examples
import ./rules/household { Group, Household }
import ./rules/sketches { draw_assumptions, draw_costs, draw_tariff, tariff_of }
import ./rules/tariff { Tariff, flat }
import ./rules/town { Assumptions }
import ./words

with test_tabs

test "the first screen shows that cheap nights make a new peak" {
  tab = open_tab("/")
  expect tab.texts(css("#verdict")) == ["A new peak appears at 22:15, higher than today's."]
  expect figure(tab, "evening-peak") == ["Evening peak, 18–22", "466 kW", "−32.2% on 687 kW"]
  expect figure(tab, "day-peak") == ["Day's peak, at 22:15", "830 kW", "+20.8% on 687 kW"]
  expect figure(tab, "revenue") == ["Revenue lost a year", "−€17,693", "−3.1% on €574,588"]
  expect figure(tab, "savers") == ["Households that save", "335 of 600", "249 pay more"]
  expect tab.texts(css("#demand .flag")) == ["830 kW at 22:15"]
  expect tab.texts(css(".figures .trend-down")) == ["−32.2% on 687 kW"]
  expect tab.texts(css(".figures .trend-up")) == ["+20.8% on 687 kW"]
}

test "the example in README.md runs as it's shown" {
  tab = open_tab("/")
  tab.type("Open a tariff", "Gentle nudge")
  expect figure(tab, "revenue")[1] == "−€3,239"
  enter(tab, "Peak price", "30")
  expect headline(tab) == "The evening peak falls, and nothing overtakes it."
  expect figure(tab, "day-peak")[1..] == ["528 kW", "−23.2% on 687 kW"]
  expect ["revenue", "margin", "savers"].map(id => figure(tab, id)[1])
    == ["+€1,601", "+€33,305", "293 of 600"]
  tab.click("Save tariff")
  tab.type("Name", "Firmer nudge")
  tab.click("Save")
  top = rows(tab)[0]
  expect (top.name, top.retirees.average, top.night_workers.average, top.families.average)
    == ("Firmer nudge", "−€18", "−€22", "+€24")
  expect row(tab, "Gentle nudge").families.average == "+€13"
}

test "a dear morning moves some runs, but none out of the evening" {
  tab = open_with(tariff_of("dddddddddpdddddddddddddd"))
  expect tab.texts(css("#verdict")) == ["Some runs move, but the peak is as high as ever."]
  expect figure(tab, "day-peak") == ["Day's peak, at 20:30", "687 kW", "0.0% on 687 kW"]
}

test "solar noon makes a new peak that's lower than today's" {
  usual = model.usual_homes()
  demand = model.demand(usual.map(home => model.shifted(home, examples.solar_noon)))
  peak = demand.max() else 0
  expect demand.find(peak) == 22 * 4 + 1 and peak < (model.demand(usual).max() else 0)

  tab = open_tab("/")
  tab.type("Open a tariff", "Solar noon")
  expect tab.texts(css("#verdict")) == ["A new peak appears at 22:15, lower than today's."]
}

fn expect_layers(tab: BrowserTab, usual: [Household], homes: [Household]) {
  carless =
    homes.map(home => Household { ..home, runs: home.runs.filter(run => run.appliance != :car) })
  expect plotted(tab, "#demand .today") == model.demand(usual)
  expect plotted(tab, "#demand .load-car") == model.demand(homes)
  expect plotted(tab, "#demand .load-washer") == model.demand(carless)
  expect plotted(tab, "#demand .load-base")
    == model.demand(homes.map(home => Household { ..home, runs: [] }))
}

test "each layer of the chart matches the model" {
  tab = open_tab("/")
  usual = model.usual_homes()
  expect_layers(tab, usual, usual.map(home => model.shifted(home, examples.cheap_nights)))
  expect tab.texts(css("#demand .tint")) == ["24c", "36c", "14c", "14c"]
  expect tab.attribute(css("#demand .band-peak"), "style") == "left: 75%; width: 16.667%;"

  // The top of the chart is 1,000 kW, for its shapes and for its grid.
  expect tab.attribute(css("#demand svg"), "viewBox") == "0 -250000 96 250000"
  expect tab.attribute(css("#demand .gridline", text: "600 kW"), "style") == "bottom: 60%;"

  // 22:15 is 89 quarters out of 96.
  expect tab.attribute(css("#demand .axis span", text: "18"), "style") == "left: 75%;"
  expect (tab.attribute(css("#demand .flag"), "style") else "").starts_with("left: 92.708%;")
}

fn expect_peaks(tab: BrowserTab, demand: [Int]) {
  peak = demand.max() else 0
  expect figure(tab, "day-peak")[..2]
    == ["Day's peak, at {words.time(demand.find(peak) else 0)}", words.kilowatts(peak)]
  expect figure(tab, "evening-peak")[1] == words.kilowatts(demand[72..88].max() else 0)
}

fn expect_bills(tab: BrowserTab, usual: [Household], homes: [Household], tariff: Tariff) {
  changes = homes.map(home => model.bill(home, tariff) - model.bill(usual[home.id], flat))
  today = usual.sum(home => model.bill(home, flat))
  expect figure(tab, "revenue")[1..] == [
    words.signed_euros(changes.sum()),
    "{words.signed_percent(changes.sum(), today)} on {words.euros(today)}",
  ]
  expect tab.texts(css("#capped")) == capped_lines(usual, homes, tariff)
  expect figure(tab, "savers")[1] == "{changes.count(change => change <= -500_000)} of 600"
  for group in Group.all {
    amounts = homes.filter(home => home.group == group).map(home => changes[home.id])
    savers = amounts.count(amount => amount <= -500_000).with_noun("saves", "save")
    losers = amounts.count(amount => amount >= 500_000).with_noun("pays", "pay")
    expect tab.texts(css("#group-{group.name} .summary p")) == [
      "{words.signed_euros(amounts.sum() / amounts.size)} on average",
      "{savers}, {losers} more",
    ]
  }
}

fn capped_lines(usual: [Household], homes: [Household], tariff: Tariff) -> List<Text> {
  percent = tariff.cap else return []
  amounts = homes
    .map(home => model.uncapped_bill(home, tariff) - model.bill(home, tariff))
    .filter(amount => amount > 0)
  households = if amounts.is_empty() {
    "no households"
  } else {
    "{amounts.size.with_noun("household", "households")}, with {words.euros(amounts.sum())} a year taken off"
  }

  // With the cap removed, the town would choose its times afresh.
  uncapped = Tariff { ..tariff, cap: none }
  gain = homes.sum(home => model.bill(home, tariff))
    - usual.sum(home => model.bill(model.shifted(home, uncapped), uncapped))
  effect = match words.euros(gain.abs()) {
    "€0" => "leaves revenue unchanged"
    else => "{if gain > 0 { "raises" } else { "lowers" }} revenue by {words.euros(gain.abs())}"
  }

  ["Capped at +{percent}%: {households}. The cap {effect}."]
}

fn expect_margin(
  tab: BrowserTab,
  usual: [Household],
  homes: [Household],
  tariff: Tariff,
  costs: Costs,
) {
  (before, after) = (model.margin(usual, flat, costs), model.margin(homes, tariff, costs))
  expect figure(tab, "margin")[1..]
    == [words.signed_euros(after - before), "from {words.euros(before)} to {words.euros(after)}"]
  expect margin_parts(tab)
    == [
      homes.sum(home => model.bill(home, tariff)) - usual.sum(home => model.bill(home, flat)),
      model.power_cost(homes, costs) - model.power_cost(usual, costs),
      model.peak_cost(homes, costs) - model.peak_cost(usual, costs),
      after - before,
    ].map(words.signed_euros)
}

test "the chart and the figures match the model, on random tariffs and towns" {
  set_time_limit(4m)
  var rng = random.new(u64(each(0..60)))
  tariff = draw_tariff(edit rng)
  assumptions = draw_assumptions(edit rng)
  expect_model(tariff, assumptions, draw_costs(edit rng))
}

test "they match it under a cap too, where a household may have nothing to gain by moving" {
  set_time_limit(4m)
  var rng = random.new(u64(each(100..124)))
  banded = examples.all.map(named => named.tariff).filter(tariff => tariff != flat)
  tariff = if rng.chance(0.5) { draw_tariff(edit rng) } else { banded[rng.below(banded.size)] }
  cap = rng.between(0, if rng.chance(0.7) { 15 } else { 100 })
  expect_model(Tariff { ..tariff, cap }, draw_assumptions(edit rng), draw_costs(edit rng))
}

fn expect_model(tariff: Tariff, assumptions: Assumptions, costs: Costs) {
  tab = open_with(tariff, assumptions: assumptions, costs: costs)
  usual = model.usual_homes(assumptions)
  homes = usual.map(home => model.shifted(home, tariff))
  expect_layers(tab, usual, homes)
  expect_peaks(tab, model.demand(homes))
  expect_bills(tab, usual, homes, tariff)
  expect_margin(tab, usual, homes, tariff, costs)
  expect (headline(tab), open_row(tab).peak_note)
    == model.verdict(model.demand(usual), model.demand(homes), homes != usual)
}

test "pointing at the chart reads out that quarter of an hour" {
  tab = open_tab("/")
  tab.point_at(css("#demand"), tab.bounding_box(css("#demand")).width * 89.5 / 96.0, 100.0)
  expect tab.texts(css("#readout strong")) == ["22:15–22:30"]
  [today, total, no_cars, base] = ["today", "load-car", "load-washer", "load-base"].map(
    layer => plotted(tab, "#demand .{layer}")[89]
  )[..] else panic("there are four")
  expect tab.texts(css("#readout b"))
    == [today, total, no_cars - base, total - no_cars].map(words.kilowatts)
  tab.hover(css("h1"))
  expect tab.count(css("#readout")) == 0
}

fn new_lines(tab: BrowserTab, at_rest: Str) -> List<Text> {
  tab.screen().lines().filter(line => not at_rest.contains(line)).map(line => "{line}")
}

test "whatever pointing at a panel reveals, the keyboard can reveal too" {
  set_time_limit(120s)
  tab = open_tab("/")
  tab.resize(1280, 2600)
  at_rest = tab.screen()

  var by_keys = Set<List<Text>>()
  while not tab.is_focused("Open Today's flat price") {
    tab.press("tab")
    if new_lines(tab, at_rest).is_empty() { continue }
    tab.press("home")
    while by_keys.add(new_lines(tab, at_rest)) { tab.press("right") }
  }

  var by_pointer = List<List<Text>>()
  frame = tab.bounding_box(css("main"))
  for panel in tab.bounding_boxes(css(".panel")) {
    for tenth in 1..10 {
      (x, y) = (panel.x + panel.width * F64(tenth) / 10.0, panel.y + panel.height / 2.0)
      tab.point_at(css("main"), x - frame.x, y - frame.y)
      revealed = new_lines(tab, at_rest)
      if not revealed.is_empty() { by_pointer.push(revealed) }
    }
  }

  expect not by_pointer.is_empty()
  for revealed in by_pointer { expect by_keys.has(revealed) }
}

test "the page copes with free power, and with the dearest that there is" {
  tab = open_tab("/")
  tab.type("Open a tariff", "Today's flat price")
  for field in ["Day price", "Fixed fee"] { enter(tab, field, "0") }
  expect figure(tab, "revenue")[1..] == ["−€574,588", "−100.0% on €574,588"]

  // Energy brings in €502,587.75 at 25 cents, so 55 cents more is 2.2 times that. The fee adds
  // €288,000.
  enter(tab, "Day price", "80")
  enter(tab, "Fixed fee", "50")
  expect figure(tab, "revenue")[1] == "+€1,393,693"
  tab.type("Homes with an electric car", "100")
  expect tab.count(css(".dot.trend-up")) == 600
}

test "the page fits any window, and a narrow one has the verdict by the clock" {
  tab = open_tab("/")
  for width in [340, 390, 768, 910, 1100, 1440] {
    tab.resize(width, 800)
    expect not tab.overflows_horizontally(css("html"))
    tab.hover(css(".small-print"))
    expect not tab.bounding_box(css(".editor")).overlaps(tab.bounding_box(css("#comparison")))
    expect tab.is_visible(
      "A new peak appears at 22:15, higher than today's. Revenue: −3.1%. Margin: −€17,572."
    ) == (width < 900)
  }
}

test "a cap that's set by clicking elsewhere doesn't move what's clicked" {
  tab = open_with(Tariff { ..flat, fee: 50 })
  tab.resize(each(340, 390, 768, 910, 1100, 1440), 7000)
  buttons = ["Restore the first costs", "Download CSV"]
  before = buttons.map(button => tab.bounding_box(button).y)
  tab.type("Cap on rises", "7")
  tab.click("Restore the first costs")
  expect tab.count(css("#capped, .uncapped")) == 2 and not tab.overflows_horizontally(css("html"))
  expect buttons.map(button => tab.bounding_box(button).y) == before
}

test "random use doesn't break the page" {
  set_time_limit(4m)
  tab = open_tab("/")
  tab.run_random_steps(80)
  tab.reload()
  expect tab.count(css("#clock .hour")) == 24
}
