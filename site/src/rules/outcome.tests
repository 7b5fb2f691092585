import ./demand { Peak }
import ./sketches { home_with, night_from_23, run_of, tariff_of }
import ./town

// The family washes at 20:00, and will move that. The retiree charges then, and won't.
fn hamlet() -> Today {
  retiree = Household {
    ..home_with([run_of(:car, 20, 20, 5)]),
    id: 1,
    group: :retirees,
    is_flexible: false,
  }

  Today([home_with([run_of(:washer, 17, 20, 5)]), retiree])
}

test "bills and revenue match a sum by hand" {
  // Each uses 11.6 kWh a day, which costs €2.90 today. On the new tariff the steady 400 W costs
  // €2.16, and a run €0.20 at night or €0.80 at the peak. The fee rises by €24 a year.
  dearer_fee = Tariff { ..night_from_23, fee: 12 }
  outcome = hamlet().try_tariff(dearer_fee)
  expect outcome.bills == [
    Bill { id: 0, group: :families, today: 1_178_500_000, change: -173_100_000, taken_off: 0 },
    Bill { id: 1, group: :retirees, today: 1_178_500_000, change: 45_900_000, taken_off: 0 },
  ]

  tally = Tally.of(outcome.bills)
  expect tally == Tally {
    households: 2,
    saving: 1,
    paying_more: 1,
    capped: 0,
    today: 2_357_000_000,
    change: -127_200_000,
    taken_off: 0,
  }

  expect tally.average_change() == -63_600_000
  expect hamlet().revenue_change(dearer_fee) == -127_200_000
  expect outcome.bills_of(:retirees) == [outcome.bills[1]]
  expect Tally.of(outcome.bills_of(:night_workers)).average_change() == 0
}

test "a cap takes the top off a rise, and leaves a saving alone" {
  // The retiree would pay €45.90 more, and 2% of €1,178.50 is €23.57.
  promise = Tariff { ..night_from_23, fee: 12, cap: 2 }
  outcome = hamlet().try_tariff(promise)
  expect outcome.bills.map(bill => (bill.change, bill.taken_off))
    == [(-173_100_000, 0), (23_570_000, 22_330_000)]
  tally = Tally.of(outcome.bills)
  expect (tally.capped, tally.taken_off, tally.change) == (1, 22_330_000, -149_530_000)
  expect hamlet().revenue_change(promise) == -149_530_000
}

test "a bill that's just at the cap isn't capped" {
  expect Tally.of(hamlet().try_tariff(Tariff { ..flat, cap: 0 }).bills).capped == 0
  tally = Tally.of(hamlet().try_tariff(Tariff { ..flat, fee: 10.01, cap: 0 }).bills)
  expect (tally.capped, tally.taken_off, tally.change) == (2, 240_000, 0)
}

test "a household that would be capped anyway leaves its run where it is" {
  // With a €30 fee the family pays €261.90 more, or €42.90 more if it moves its wash. 3% of its
  // bill is €35.355, and 4% is €47.14.
  (cap, runs_moved, change, taken_off) =
    each((3, 0, 35_355_000, 226_545_000), (4, 1, 42_900_000, 0))
  outcome = hamlet().try_tariff(Tariff { ..night_from_23, fee: 30, cap })
  expect (outcome.bills[0].change, outcome.bills[0].taken_off) == (change, taken_off)
  expect outcome.runs_moved == runs_moved and (outcome.after == outcome.before) == (runs_moved == 0)
}

test "demand follows the runs that moved" {
  outcome = hamlet().try_tariff(night_from_23)
  expect (outcome.runs, outcome.runs_moved) == (2, 1)
  expect outcome.before.peak() == Peak { at: 80, watt_hours: 1200 }
  expect outcome.after.evening_peak() == Peak { at: 80, watt_hours: 700 }
  expect (outcome.after.washing[80], outcome.after.washing[92], outcome.after.cars[80])
    == (0, 500, 500)

  // The wash makes 23:00 as high as the evening.
  expect (outcome.verdict(), outcome.verdict_at()) == (:second_peak, 92)
  expect hamlet().try_tariff(flat).verdict() == :no_better
}

test "runs that were spread over the evening pile up when the night price begins" {
  spread = Today([home_with([run_of(:washer, 17, 18, 5)]), home_with([run_of(:car, 20, 20, 5)])])
  outcome = spread.try_tariff(night_from_23)
  expect outcome.verdict() == :new_higher_peak
  expect outcome.after.peak() == Peak { at: 92, watt_hours: 1200 }
  expect outcome.after.evening_peak().watt_hours == 200
}

test "a new peak may still be lower than the old one" {
  together = Today([home_with([run_of(:washer, 12, 20, 20)]), home_with([run_of(:car, 20, 20, 5)])])
  expect together.try_tariff(night_from_23).verdict() == :new_lower_peak
}

test "a morning that's left standing above the evening is a new peak" {
  morning = home_with([run_of(:car, 8, 8, 8)])
  (early, late) = (home_with([run_of(:washer, 12, 20, 20)]), home_with([run_of(:car, 20, 20, 5)]))
  outcome = Today([morning, early, late]).try_tariff(night_from_23)
  expect outcome.after.peak().at == 8 * 4 and outcome.verdict() == :new_lower_peak
}

test "a lower peak that the tariff made within the evening is new too" {
  homes = [home_with([run_of(:washer, 18, 20, 20)]), home_with([run_of(:car, 20, 20, 21)])]
  outcome = Today(homes).try_tariff(tariff_of("ddddddddddddddddddddpddd"))
  expect outcome.after.peak() == Peak { at: 19 * 4, watt_hours: 700 }
  expect outcome.verdict() == :new_lower_peak
}

test "today's peak is in the evening, however many have cars" {
  today = Today(town.households(town.residents(), town.Assumptions { with_cars: 5 * each(0..=20) }))
  expect today.demand.peak() == today.demand.evening_peak()
}

// Today has 200 kW at 20:00, and 20 kW at other times. The tariff changes just the times given.
fn with_demand(before: [(Int, Int)], after: [(Int, Int)]) -> Outcome {
  var usual: day.Readings = List.filled(day.quarters, 5000)
  usual[80] = 50_000
  for (at, watt_hours) in before { usual[at] = watt_hours }
  var shifted: day.Readings = copy usual
  for (at, watt_hours) in after { shifted[at] = watt_hours }
  Outcome { before: demand_of(usual), after: demand_of(shifted), bills: [], runs: 0, runs_moved: 0 }
}

fn demand_of(total: day.Readings) -> Demand {
  Demand { total, washing: day.no_readings(), cars: day.no_readings() }
}

test "a second peak may be just a tenth up and four fifths as high, but not a watt-hour less" {
  expect with_demand([(52, 27_000)], [(80, 40_000), (52, 32_000)]).verdict() == :second_peak
  expect with_demand([(52, 27_001)], [(80, 40_000), (52, 32_000)]).verdict() == :flatter
  expect with_demand([], [(80, 40_000), (52, 31_999)]).verdict() == :flatter
}

test "a second peak is outside the evening" {
  (at, verdict) =
    each((71, Verdict.second_peak), (72, :flatter), (87, :flatter), (88, :second_peak))
  expect with_demand([], [(80, 40_000), (at, 39_000)]).verdict() == verdict
}

test "of several second peaks, the highest is named, and then the earliest" {
  outcome = with_demand([], [(80, 40_000), (8, 33_000), (52, 39_000), (92, 39_000)])
  expect (outcome.verdict(), outcome.verdict_at()) == (:second_peak, 52)
}

test "a peak changes at half a kilowatt, and overtakes the evening by a watt-hour" {
  expect with_demand([], [(80, 49_874)]).verdict() == :flatter
  expect with_demand([], [(80, each(49_875, 50_124))]).verdict() == :no_better
  expect with_demand([], [(80, 50_125)]).verdict() == :higher_evening
  expect with_demand([], [(8, 50_000)]).verdict() == :no_better
  expect with_demand([], [(8, 50_001)]).verdict() == :new_equal_peak
  expect with_demand([], [(8, 50_125)]).verdict() == :new_higher_peak
}
