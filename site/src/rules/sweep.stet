// The change in revenue at every setting of a lever, without running the town for each.
import ./choices { is_response, response_to }
import ./household { Household }
import ./lemmas
import ./lever { Lever }
import ./outcome { Today, exact_change }
import ./ramps { exact_base_cost, exact_runs_cost, is_ramp, on_line }
import ./shifting
import ./tariff { Rates, Tariff, days_per_year, flat, micros_per_cent }

pub spec fn gain_at(today: Today, tariff: Tariff, lever: Lever, setting: Int) -> Int {
  opaque

  require 0 <= setting <= lever.highest()

  today.exact_gain(lever.applied(tariff, setting))
}

pub fn revenue_changes(today: Today, tariff: Tariff, lever: Lever) -> List<Int> {
  claim result.size == lever.highest() + 1
  claim every setting, change in result { change == gain_at(today, tariff, lever, setting) }

  if lever is :fee { over_fees(today, tariff) } else { over_prices(today, tariff, lever) }
}

// The fee moves nobody, so each cent of it brings in the same.
fn over_fees(today: Today, tariff: Tariff) -> List<Int> {
  claim result.size == Lever.fee.highest() + 1
  claim every setting, change in result { change == gain_at(today, tariff, Lever.fee, setting) }

  with_no_fee = today.revenue_change(Lever.fee.set_in(tariff, 0))
  per_cent = today.homes.size * 12 * micros_per_cent
  prove every cents in 0..=Lever.fee.highest() {
    gain_at(today, tariff, :fee, cents) == with_no_fee + cents * per_cent
  } by {
    gain_adds_up(today.homes, Lever.fee.applied(tariff, 0))
    gain_adds_up(today.homes, Lever.fee.applied(tariff, cents))
  }

  List.filled_by(Lever.fee.highest() + 1, cents => with_no_fee + cents * per_cent)
}

fn over_prices(today: Today, tariff: Tariff, lever: Lever) -> List<Int> {
  require lever is not :fee
  claim result.size == lever.highest() + 1
  claim every setting, change in result { change == gain_at(today, tariff, lever, setting) }

  ramp: List<Rates> =
    List.filled_by(lever.highest() + 1, price => lever.set_in(copy tariff, price).rates())
  with_free_power = today.homes.size * tariff.yearly_bill(0) - today.bills.sum()
  proof prices_make_a_ramp(tariff, lever, ramp)
  prove every price, rates in ramp {
    gain_at(today, tariff, lever, price) == with_free_power + 365 * town_cost(today.homes, rates)
  } by {
    gain_adds_up(today.homes, lever.applied(tariff, price))
  }

  daily_costs(today.homes, ramp).map(cost => with_free_power + cost * days_per_year)
}

// What the town's day costs at each price. `ramp` has the rates at each.
fn daily_costs(homes: [Household], ramp: [Rates]) -> List<Int> {
  proved require is_ramp(ramp)
  claim result.size == ramp.size
  claim every price, rates in ramp { result[price] == town_cost(homes, rates) }

  var costs = List.filled(ramp.size, 0)
  add_line(edit costs, 0, ramp.size, base_cost(homes, ramp[0]), base_cost(homes, ramp[1]))
  prove every price, rates in ramp { costs[price] == exact_base_cost(homes, rates) } by {
    ramps.bases_are_on_line(homes, ramp, price)
  }

  for done, home in homes {
    invariant every price, rates in ramp {
      costs[price]
        == exact_base_cost(homes, rates) + homes[..done].sum(usual => moved_cost(usual, rates))
    }

    add_runs(edit costs, home, ramp)
  }

  costs
}

// A household as it responds to one price.
data Trial { price: Size, home: Household }

fn trial(usual: Household, ramp: [Rates], price: Size) -> Trial {
  claim result.price == price and is_response(usual, result.home, ramp[price])

  Trial { price, home: shifting.respond(usual, ramp[price]).home }
}

// Adds what one household's runs cost at each price.
fn add_runs(edit costs: List<Int>, usual: Household, ramp: [Rates]) {
  proved require is_ramp(ramp) and costs.size == ramp.size
  claim has_runs_added(old costs, costs, usual, ramp, 0, ramp.size)

  (lowest, highest) = (trial(usual, ramp, 0), trial(usual, ramp, ramp.size - 1))
  add_between(edit costs, usual, ramp, lowest, highest)
  proof choices.response_is_unique(usual, highest.home, ramp[highest.price])
  costs[highest.price] += runs_cost(highest.home, ramp[highest.price])
}

// The same, from one price up to just below another. A household that does the same at two prices
// does so at all those between, so it's only tried near where it changes its mind.
fn add_between(edit costs: List<Int>, usual: Household, ramp: [Rates], low: Trial, high: Trial) {
  proved require is_ramp(ramp) and costs.size == ramp.size and low.price < high.price < ramp.size
  proved require is_response(usual, low.home, ramp[low.price])
    and is_response(usual, high.home, ramp[high.price])
  claim has_runs_added(old costs, costs, usual, ramp, low.price, high.price)

  if low.home.runs == high.home.runs or high.price == low.price + 1 {
    (at_zero, at_one) = (runs_cost(low.home, ramp[0]), runs_cost(low.home, ramp[1]))
    prove every price in low.price..high.price {
      moved_cost(usual, ramp[price]) == on_line(at_zero, at_one, price)
    } by {
      ramps.response_holds_between(
        usual,
        low.home,
        ramp,
        low.price,
        price,
        if price == low.price { low.price } else { high.price },
      )
      ramps.runs_are_on_line(low.home.runs, ramp, price)
    }

    add_line(edit costs, low.price, high.price, at_zero, at_one)
  } else {
    middle = trial(usual, ramp, (low.price + high.price) / 2)
    add_between(edit costs, usual, ramp, low, middle)
    add_between(edit costs, usual, ramp, middle, high)
  }
}

// The cost of whatever stays put is a straight line.
fn add_line(edit costs: List<Int>, from: Size, to: Size, at_zero: Int, at_one: Int) {
  claim costs.size == old costs.size
  claim every price, cost in old costs {
    costs[price] == cost + if from <= price < to { on_line(at_zero, at_one, price) } else { 0 }
  }

  for price in from..to { costs[price] += at_zero + price * (at_one - at_zero) }
}

fn base_cost(homes: [Household], rates: Rates) -> Int {
  claim result == exact_base_cost(homes, rates)

  homes.sum(home => tariff.daily_cost(home.base, rates))
}

fn runs_cost(home: Household, rates: Rates) -> Int {
  claim result == exact_runs_cost(home.runs, rates)

  home.runs.sum(run => run.cost(rates))
}

// What a household's runs cost in a day, once it has responded.
spec fn moved_cost(usual: Household, rates: Rates) -> Int {
  opaque

  exact_runs_cost(response_to(usual, rates).runs, rates)
}

spec fn town_cost(homes: [Household], rates: Rates) -> Int {
  exact_base_cost(homes, rates) + homes.sum(usual => moved_cost(usual, rates))
}

spec fn has_runs_added(
  before: [Int],
  after: [Int],
  usual: Household,
  ramp: [Rates],
  from: Int,
  to: Int,
) -> Bool {
  after.size == ramp.size and before.size == ramp.size and every price, rates in ramp {
    after[price] == before[price] + if from <= price < to { moved_cost(usual, rates) } else { 0 }
  }
}

// The bills can be added up by what they charge for, as well as household by household.
proof fn gain_adds_up(homes: [Household], tariff: Tariff) {
  claim homes.sum(home => exact_change(home, tariff))
    == 365 * town_cost(homes, tariff.quoted_rates())
      + homes.size * 120_000 * tariff.fee.units
      - homes.sum(home => home.exact_bill(flat))

  last = homes.last() else return
  gain_adds_up(homes[..homes.size - 1], tariff)
  cost_splits(last, tariff.quoted_rates())
}

proof fn cost_splits(usual: Household, rates: Rates) {
  claim response_to(usual, rates).exact_cost(rates)
    == tariff.exact_cost(usual.base, rates) + moved_cost(usual, rates)

  prove response_to(usual, rates).base == usual.base

  lemmas.costs_add_up(response_to(usual, rates).base, response_to(usual, rates).runs, rates)
}

proof fn prices_make_a_ramp(tariff: Tariff, lever: Lever, ramp: [Rates]) {
  require lever is not :fee and ramp.size == lever.highest() + 1
  require every price, rates in ramp { rates == lever.applied(tariff, price).quoted_rates() }
  claim is_ramp(ramp)
}
