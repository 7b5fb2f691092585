import ./demand { Peak }
import ./sketches { home_with, night_from_23, run_of }
import ./tally { Tally }
import ./town
import ./verdict { Verdict }

// The family washes at 20:00, and will move that. The retiree charges then, and won't.
fn hamlet() -> Today {
  retiree = Household {
    ..home_with([run_of(:car, 20, 20, 5)]),
    id: 1,
    group: :retirees,
    is_flexible: false,
  }

  Today([home_with([run_of(:washer, 17, 20, 5)]), retiree])
}

test "bills and revenue match a sum by hand" {
  // Each uses 11.6 kWh a day, which costs €2.90 today. On the new tariff the steady 400 W costs
  // €2.16, and a run €0.20 at night or €0.80 at the peak. The fee rises by €24 a year.
  dearer_fee = Tariff { ..night_from_23, fee: 12 }
  outcome = hamlet().try_tariff(dearer_fee)
  expect outcome.bills == [
    Bill { id: 0, group: :families, today: 1_178_500_000, change: -173_100_000, taken_off: 0 },
    Bill { id: 1, group: :retirees, today: 1_178_500_000, change: 45_900_000, taken_off: 0 },
  ]

  tally = Tally.of(outcome.bills)
  expect tally == Tally {
    households: 2,
    saving: 1,
    paying_more: 1,
    capped: 0,
    today: 2_357_000_000,
    change: -127_200_000,
    taken_off: 0,
  }

  expect tally.average_change() == -63_600_000
  expect hamlet().revenue_change(dearer_fee) == -127_200_000
  expect outcome.bills_of(:retirees) == [outcome.bills[1]]
  expect Tally.of(outcome.bills_of(:night_workers)).average_change() == 0
}

test "a cap takes the top off a rise, and leaves a saving alone" {
  // The retiree would pay €45.90 more, and 2% of €1,178.50 is €23.57.
  capped = Tariff { ..night_from_23, fee: 12, cap: 2 }
  outcome = hamlet().try_tariff(capped)
  expect outcome.bills.map(bill => (bill.change, bill.taken_off))
    == [(-173_100_000, 0), (23_570_000, 22_330_000)]
  tally = Tally.of(outcome.bills)
  expect (tally.capped, tally.taken_off, tally.change) == (1, 22_330_000, -149_530_000)
  expect hamlet().revenue_change(capped) == -149_530_000
}

test "a bill that's just at the cap isn't capped" {
  expect Tally.of(hamlet().try_tariff(Tariff { ..flat, cap: 0 }).bills).capped == 0
  tally = Tally.of(hamlet().try_tariff(Tariff { ..flat, fee: 10.01, cap: 0 }).bills)
  expect (tally.capped, tally.taken_off, tally.change) == (2, 240_000, 0)
}

test "a household that would be capped anyway leaves its run where it is" {
  // With a €30 fee the family pays €261.90 more, or €42.90 more if it moves its wash. 3% of its
  // bill is €35.355, and 4% is €47.14.
  (cap, runs_moved, change, taken_off) =
    each((3, 0, 35_355_000, 226_545_000), (4, 1, 42_900_000, 0))
  outcome = hamlet().try_tariff(Tariff { ..night_from_23, fee: 30, cap })
  expect (outcome.bills[0].change, outcome.bills[0].taken_off) == (change, taken_off)
  expect outcome.runs_moved == runs_moved and (outcome.after == outcome.before) == (runs_moved == 0)
}

test "demand follows the runs that moved" {
  outcome = hamlet().try_tariff(night_from_23)
  expect (outcome.runs, outcome.runs_moved) == (2, 1)
  expect outcome.before.peak() == Peak { at: 80, watt_hours: 1200 }
  expect outcome.after.evening_peak() == Peak { at: 80, watt_hours: 700 }
  expect (outcome.after.washing[80], outcome.after.washing[92], outcome.after.cars[80])
    == (0, 500, 500)

  // The wash makes 23:00 as high as the evening.
  expect (Verdict.of(outcome), verdict.time_of(outcome)) == (:second_peak, 92)
  expect Verdict.of(hamlet().try_tariff(flat)) == :no_better
}

test "today's peak is in the evening, however many have cars" {
  today = Today(town.households(town.residents(), town.Assumptions { with_cars: 5 * each(0..=20) }))
  expect today.demand.peak() == today.demand.evening_peak()
}
