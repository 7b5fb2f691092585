import ./demand { Demand, Peak }
import ./outcome { Today }
import ./sketches { home_with, night_from_23, run_of, tariff_of }

test "runs that were spread over the evening pile up when the night price begins" {
  spread = Today([home_with([run_of(:washer, 17, 18, 5)]), home_with([run_of(:car, 20, 20, 5)])])
  outcome = spread.try_tariff(night_from_23)
  expect Verdict.of(outcome) == :new_higher_peak
  expect outcome.after.peak() == Peak { at: 92, watt_hours: 1200 }
  expect outcome.after.evening_peak().watt_hours == 200
}

test "a new peak may still be lower than the old one" {
  together = Today([home_with([run_of(:washer, 12, 20, 20)]), home_with([run_of(:car, 20, 20, 5)])])
  expect Verdict.of(together.try_tariff(night_from_23)) == :new_lower_peak
}

test "a morning that's left standing above the evening is a new peak" {
  morning = home_with([run_of(:car, 8, 8, 8)])
  (early, late) = (home_with([run_of(:washer, 12, 20, 20)]), home_with([run_of(:car, 20, 20, 5)]))
  outcome = Today([morning, early, late]).try_tariff(night_from_23)
  expect outcome.after.peak().at == 8 * 4 and Verdict.of(outcome) == :new_lower_peak
}

test "a lower peak that the tariff made within the evening is new too" {
  homes = [home_with([run_of(:washer, 18, 20, 20)]), home_with([run_of(:car, 20, 20, 21)])]
  outcome = Today(homes).try_tariff(tariff_of("ddddddddddddddddddddpddd"))
  expect outcome.after.peak() == Peak { at: 19 * 4, watt_hours: 700 }
  expect Verdict.of(outcome) == :new_lower_peak
}

// Today has 200 kW at 20:00, and 20 kW at other times. The tariff changes just the times given.
fn with_demand(before: [(Int, Int)], after: [(Int, Int)]) -> Outcome {
  var usual: day.Readings = List.filled(day.quarters, 5000)
  usual[80] = 50_000
  for (at, watt_hours) in before { usual[at] = watt_hours }
  var shifted: day.Readings = copy usual
  for (at, watt_hours) in after { shifted[at] = watt_hours }
  Outcome { before: demand_of(usual), after: demand_of(shifted), bills: [], runs: 0, runs_moved: 0 }
}

fn demand_of(total: day.Readings) -> Demand {
  Demand { total, washing: day.no_readings(), cars: day.no_readings() }
}

test "a second peak may be just a tenth up and four fifths as high, but not a watt-hour less" {
  expect Verdict.of(with_demand([(52, 27_000)], [(80, 40_000), (52, 32_000)])) == :second_peak
  expect Verdict.of(with_demand([(52, 27_001)], [(80, 40_000), (52, 32_000)])) == :flatter
  expect Verdict.of(with_demand([], [(80, 40_000), (52, 31_999)])) == :flatter
}

test "a second peak is outside the evening" {
  (at, verdict) =
    each((71, Verdict.second_peak), (72, :flatter), (87, :flatter), (88, :second_peak))
  expect Verdict.of(with_demand([], [(80, 40_000), (at, 39_000)])) == verdict
}

test "of several second peaks, the highest is named, and then the earliest" {
  outcome = with_demand([], [(80, 40_000), (8, 33_000), (52, 39_000), (92, 39_000)])
  expect (Verdict.of(outcome), time_of(outcome)) == (:second_peak, 52)
}

test "a peak changes at half a kilowatt, and overtakes the evening by a watt-hour" {
  expect Verdict.of(with_demand([], [(80, 49_874)])) == :flatter
  expect Verdict.of(with_demand([], [(80, each(49_875, 50_124))])) == :no_better
  expect Verdict.of(with_demand([], [(80, 50_125)])) == :higher_evening
  expect Verdict.of(with_demand([], [(8, 50_000)])) == :no_better
  expect Verdict.of(with_demand([], [(8, 50_001)])) == :new_equal_peak
  expect Verdict.of(with_demand([], [(8, 50_125)])) == :new_higher_peak
}
