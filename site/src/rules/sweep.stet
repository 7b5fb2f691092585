// The change in revenue at every setting of a lever, without running the town for each.
import ./household { Household }
import ./lever { Lever }
import ./outcome { Today }
import ./shifting
import ./tariff { Rates, Tariff, days_per_year, micros_per_cent }

pub fn revenue_changes(today: Today, tariff: Tariff, lever: Lever) -> List<Int> {
  if lever is :fee { over_fees(today, tariff) } else { over_prices(today, tariff, lever) }
}

// The fee moves nobody, so each cent of it brings in the same.
fn over_fees(today: Today, tariff: Tariff) -> List<Int> {
  with_no_fee = today.revenue_change(Lever.fee.set_in(tariff, 0))
  per_cent = today.homes.size * 12 * micros_per_cent
  List.filled_by(Lever.fee.highest() + 1, cents => with_no_fee + cents * per_cent)
}

fn over_prices(today: Today, tariff: Tariff, lever: Lever) -> List<Int> {
  ramp: List<Rates> =
    List.filled_by(lever.highest() + 1, price => lever.set_in(copy tariff, price).rates())
  with_free_power = today.homes.size * tariff.yearly_bill(0) - today.bills.sum()
  daily_costs(today.homes, ramp).map(cost => with_free_power + cost * days_per_year)
}

// What the town's day costs at each price. `ramp` has the rates at each.
fn daily_costs(homes: [Household], ramp: [Rates]) -> List<Int> {
  var costs = List.filled(ramp.size, 0)
  add_line(edit costs, 0, ramp.size, base_cost(homes, ramp[0]), base_cost(homes, ramp[1]))
  for home in homes { add_runs(edit costs, home, ramp) }
  costs
}

// A household as it responds to one price.
data Trial { price: Size, home: Household }

fn trial(usual: Household, ramp: [Rates], price: Size) -> Trial {
  Trial { price, home: shifting.respond(usual, ramp[price]).home }
}

// Adds what one household's runs cost at each price.
fn add_runs(edit costs: List<Int>, usual: Household, ramp: [Rates]) {
  (lowest, highest) = (trial(usual, ramp, 0), trial(usual, ramp, ramp.size - 1))
  add_between(edit costs, usual, ramp, lowest, highest)
  costs[highest.price] += runs_cost(highest.home, ramp[highest.price])
}

// The same, from one price up to just below another. A household that does the same at two prices
// does so at all those between, so it's only tried near where it changes its mind.
fn add_between(edit costs: List<Int>, usual: Household, ramp: [Rates], low: Trial, high: Trial) {
  if low.home.runs == high.home.runs or high.price == low.price + 1 {
    (at_zero, at_one) = (runs_cost(low.home, ramp[0]), runs_cost(low.home, ramp[1]))
    add_line(edit costs, low.price, high.price, at_zero, at_one)
  } else {
    middle = trial(usual, ramp, (low.price + high.price) / 2)
    add_between(edit costs, usual, ramp, low, middle)
    add_between(edit costs, usual, ramp, middle, high)
  }
}

// The cost of whatever stays put is a straight line.
fn add_line(edit costs: List<Int>, from: Size, to: Size, at_zero: Int, at_one: Int) {
  for price in from..to { costs[price] += at_zero + price * (at_one - at_zero) }
}

fn base_cost(homes: [Household], rates: Rates) -> Int {
  homes.sum(home => tariff.daily_cost(home.base, rates))
}

fn runs_cost(home: Household, rates: Rates) -> Int { home.runs.sum(run => run.cost(rates)) }
