import ./costs { Costs, first_costs }
import ./examples
import ./margin { Margin }
import ./sketches { home_with, night_from_23, run_of }
import ./tariff { Cents, Euros, Prices, flat }
import ./town

fn one_home() -> Today { Today([home_with([run_of(:washer, 17, 20, 5)])]) }

test "the fee or a price makes up for a loss" {
  // The day's energy falls from €2.90 to €2.36. That's €16.425 a month, or 33.75 cents on each of
  // the 1.6 kWh that are still used at the peak. A tie goes to the customer.
  expect break_even(one_home(), :revenue, night_from_23, :fee)
    == Balanced { tariff: Tariff { ..night_from_23, fee: 26.42 } }
  expect break_even(one_home(), :revenue, night_from_23, :peak).tariff.prices.peak == 73.7
}

test "a lever says when it can't do the job" {
  high_fee = Tariff { ..night_from_23, fee: 50 }
  no_fee = Tariff { ..night_from_23, fee: 0 }
  expect break_even(one_home(), :revenue, no_fee, :sun)
    == Balanced { tariff: no_fee, obstacle: :has_no_hours }
  over = break_even(one_home(), :revenue, high_fee, :night)
  expect over.obstacle == :over_at_zero and over.tariff.prices.night == 0
  short = break_even(one_home(), :revenue, no_fee, :peak)
  expect short.obstacle == :short_at_highest and short.tariff.prices.peak == 80
}

expect break_even(one_home(), :revenue, flat, each(Lever.day, :fee)) == Balanced { tariff: flat }

test "no setting comes nearer to today's revenue, in a sample of the town" {
  homes = town.households(town.residents(), town.Assumptions {})
  today = Today(homes.filter(home => home.id % 20 == 0))
  lever = each(Lever.peak, :day, :night)
  balanced = break_even(today, :revenue, examples.cheap_nights, lever)
  miss = today.revenue_change(balanced.tariff).abs()
  expect balanced.obstacle is none
  for setting in 0..=lever.highest() {
    expect miss <= today.revenue_change(lever.set_in(balanced.tariff, setting)).abs()
  }
}

// Between 25.3 and 26.1 cents, the cars that leave the peak cost about as much as a higher price
// brings in. So revenue goes up and down, and passes today's several times. These answers come from
// trying all 801 prices.
test "the nearest price is found where revenue falls as the price rises" {
  today =
    Today(town.households(town.residents(), town.Assumptions { flexible: 100, with_cars: 100 }))
  tariff = Tariff {
    ..examples.cheap_nights,
    prices: Prices { peak: 36, day: 25, sun: 16, night: 24 },
  }

  expect [258, 259].map(price => today.revenue_change(Lever.peak.set_in(tariff, price)) / 1_000_000)
    == [-8383, -8630]

  (fee, price) = each((1116, 258), (1117, 258), (1120, 259), (1123, 253), (1125, 254), (1129, 255))
  balanced = break_even(today, :revenue, Tariff { ..tariff, fee: Euros.units(fee) }, :peak)
  expect balanced.tariff.prices.peak == Cents.units(price) and balanced.obstacle is none
}

test "holding the margin hands on what the utility saves" {
  // The wash's power falls by 8 cents a day, so 46 cents are left to make up. That's €13.992 a
  // month, or 28.75 cents on each of the 1.6 kWh at the peak. The tie still goes to the customer.
  goal = Goal.margin(first_costs)
  expect break_even(one_home(), goal, night_from_23, :fee).tariff.fee == 23.99
  expect break_even(one_home(), goal, night_from_23, :peak).tariff.prices.peak == 68.7
}

test "the nearest price is found where the margin passes today's five times" {
  today = Today(town.households(town.residents(), town.Assumptions {}))
  (tariff, costs) =
    (Tariff { ..examples.cheap_nights, fee: 20 }, Costs { ..first_costs, peak: 200 })
  changes = List.filled_by(
    19,
    step => Margin.of(today.try_tariff(Lever.peak.set_in(copy tariff, 275 + step)), costs).change,
  )
  expect List
      .filled_by(18, step => (changes[step] < 0) != (changes[step + 1] < 0))
      .count(passes => passes)
    == 5
  expect changes.min_by(change => change.abs()) == changes[292 - 275]
  expect break_even(today, :margin(costs), tariff, :peak)
    == Balanced { tariff: Lever.peak.set_in(copy tariff, 292) }
}
