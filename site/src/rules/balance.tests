import ./examples
import ./sketches { home_with, run_of, tariff_of }
import ./tariff { flat }
import ./town

fn cheap_nights() -> Tariff { tariff_of("nnnnnnndddddddddddppppdn") }

fn one_home() -> Today { Today([home_with([run_of(:washer, 17, 20, 5)])]) }

test "the fee or a price makes up for a loss" {
  // The day's energy falls from €2.90 to €2.36. That's €16.425 a month, or 33.75 cents on each of
  // the 1.6 kWh that are still used at the peak. A tie goes to the customer.
  expect break_even(one_home(), cheap_nights(), :fee)
    == Balanced { tariff: Tariff { ..cheap_nights(), fee: 26.42 } }
  expect break_even(one_home(), cheap_nights(), :peak).tariff.prices.peak == 73.7
}

test "a lever says when it can't do the job" {
  high_fee = Tariff { ..cheap_nights(), fee: 50 }
  no_fee = Tariff { ..cheap_nights(), fee: 0 }
  expect break_even(one_home(), no_fee, :sun)
    == Balanced { tariff: no_fee, obstacle: :has_no_hours }
  over = break_even(one_home(), high_fee, :night)
  expect over.obstacle == :over_at_zero and over.tariff.prices.night == 0
  short = break_even(one_home(), no_fee, :peak)
  expect short.obstacle == :short_at_highest and short.tariff.prices.peak == 80
}

expect break_even(one_home(), flat, each(Lever.day, :fee)) == Balanced { tariff: flat }

test "no setting comes nearer to today's revenue, in a sample of the town" {
  homes = town.households(town.residents(), town.Assumptions {})
  today = Today(homes.filter(home => home.id % 20 == 0))
  lever = each(Lever.peak, :day, :night)
  balanced = break_even(today, examples.all[0].tariff, lever)
  miss = today.revenue_change(balanced.tariff).abs()
  expect balanced.obstacle is none
  for setting in 0..=lever.highest() {
    expect miss <= trial(today, balanced.tariff, lever, setting).change.abs()
  }
}
