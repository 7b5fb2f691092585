import ./costs { first_costs }
import ./outcome { Today }
import ./sketches { home_with, night_from_23, run_of }
import ./tariff

const euro = 1_000_000

// Its wash takes 2 kWh, and moves from 20:00 to 23:00. It draws 2.4 kW then, and otherwise 0.4 kW.
fn one_wash_moved() -> Outcome {
  Today([home_with([run_of(:washer, 17, 20, 5)])]).try_tariff(night_from_23)
}

test "a margin is revenue, less a year of power, less the peak" {
  margin = Margin.of(one_wash_moved(), first_costs)

  // The day's 11.6 kWh bring in €2.90. The first costs add up to 278c, so the power costs €1.452.
  expect margin.today == 365 * (2_900_000 - 1_452_000) + 120 * euro - 192 * euro

  // The day's bill falls to €2.36, and the wash's power from 17c to 13c.
  expect (margin.revenue, margin.power_cost, margin.peak_cost) == (365 * -540_000, 365 * -80_000, 0)
  expect margin.change == 365 * -460_000
}

test "the peak costs by the watt, whenever it falls" {
  var outcome = one_wash_moved()
  outcome.after.total[each(0, 40, 80, 95)] = 601
  expect Margin.of(outcome, Costs { ..first_costs, peak: 500 }).peak_cost == 2 * euro
}

test "a margin may be negative" {
  dearest = Costs { power: List.filled(24, costs.max_power_cost), peak: costs.max_peak_cost }
  expect Margin.of(one_wash_moved(), dearest).today
    == 365 * (2_900_000 - 9_280_000) + 120 * euro - 1200 * euro
}

expect Margin.of(Today([]).try_tariff(tariff.flat), first_costs)
  == Margin { today: 0, change: 0, revenue: 0, power_cost: 0, peak_cost: 0 }
