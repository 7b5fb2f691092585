// The change in revenue or margin at every setting of a lever, without running the town for each.
// It's for a tariff with no cap, where no household has an excess and the bills add up by the hour.
import ./choices { is_response, moved_use, response_to, town_use }
import ./day { Readings }
import ./demand
import ./goal { Goal }
import ./household { Household }
import ./lever { Lever }
import ./outcome { Today, exact_bill_change }
import ./ramps { is_ramp }
import ./run { Run }
import ./shifting
import ./tariff { Rates, Tariff, daily_cost, days_per_year, exact_cost, flat, micros_per_cent }

pub spec fn change_at(today: Today, goal: Goal, tariff: Tariff, lever: Lever, setting: Int) -> Int {
  opaque

  require 0 <= setting <= lever.highest()

  goal.exact_change(today, lever.applied(tariff, setting))
}

pub fn changes_along(today: Today, goal: Goal, tariff: Tariff, lever: Lever) -> List<Int> {
  require tariff.cap is none
  claim result.size == lever.highest() + 1
  claim every setting, change in result { change == change_at(today, goal, tariff, lever, setting) }

  if lever is :fee {
    over_fees(today, goal, tariff)
  } else {
    over_prices(today, goal, tariff, lever)
  }
}

// The fee moves nobody, so each cent of it brings in the same.
fn over_fees(today: Today, goal: Goal, tariff: Tariff) -> List<Int> {
  require tariff.cap is none
  claim result.size == Lever.fee.highest() + 1
  claim every setting, change in result {
    change == change_at(today, goal, tariff, Lever.fee, setting)
  }

  with_no_fee = goal.change(today, Lever.fee.set_in(tariff, 0))
  per_cent = today.homes.size * 12 * micros_per_cent
  prove every cents in 0..=Lever.fee.highest() {
    change_at(today, goal, tariff, :fee, cents) == with_no_fee + cents * per_cent
  } by {
    revenue_adds_up(today.homes, Lever.fee.applied(tariff, 0))
    demand_goes_by_rates(today, Lever.fee.applied(tariff, 0))

    // This sum differs from that one only in its fees.
    revenue_adds_up(today.homes, Lever.fee.applied(tariff, cents))
    demand_goes_by_rates(today, Lever.fee.applied(tariff, cents))
  }

  List.filled_by(Lever.fee.highest() + 1, cents => with_no_fee + cents * per_cent)
}

fn over_prices(today: Today, goal: Goal, tariff: Tariff, lever: Lever) -> List<Int> {
  require lever is not :fee and tariff.cap is none
  claim result.size == lever.highest() + 1
  claim every setting, change in result { change == change_at(today, goal, tariff, lever, setting) }

  ramp: List<Rates> =
    List.filled_by(lever.highest() + 1, price => lever.set_in(copy tariff, price).rates())
  at_today = today.bills.sum() - goal.deductions(today.demand.total)
  fees = today.homes.size * tariff.uncapped_bill(0)
  proof prices_make_a_ramp(tariff, lever, ramp)
  demands = demands_along(today.homes, ramp)
  prove every price, rates in ramp {
    change_at(today, goal, tariff, lever, price)
      == fees
        + 365 * exact_cost(demands[price], rates)
        - goal.exact_deductions(demands[price])
        - at_today
  } by {
    revenue_adds_up(today.homes, lever.applied(tariff, price))
    demand_goes_by_rates(today, lever.applied(tariff, price))
    prove demands[price] == choices.town_demand(today.homes, rates)
    prove demands[price] == today.exact_demand(lever.applied(tariff, price))
  }

  List.filled_by(ramp.size, price => {
    revenue = fees + daily_cost(demands[price], ramp[price]) * days_per_year
    revenue - goal.deductions(demands[price]) - at_today
  })
}

// The town's demand at each price. `ramp` has the rates at each.
fn demands_along(homes: [Household], ramp: [Rates]) -> List<Readings> {
  proved require is_ramp(ramp)
  claim result.size == ramp.size
  claim every price, rates in ramp {
    every at in 0..day.quarters { result[price][at] == town_use(homes, rates, at) }
  }

  // At first each price has only what it changes from the one below, and then those are added up.
  var demands: List<Readings> = List.filled(ramp.size, day.no_readings())
  for done, home in homes {
    invariant demands.size == ramp.size and every price, rates in ramp {
      every at in 0..day.quarters {
        demands[price][at]
          == town_use(homes[..done], rates, at)
            - if price == 0 { 0 } else { town_use(homes[..done], ramp[price - 1], at) }
      }
    }

    add_home(edit demands, home, ramp)
  }

  for next in 1..ramp.size {
    invariant demands.size == ramp.size and every price, rates in ramp {
      every at in 0..day.quarters {
        demands[price][at]
          == town_use(homes, rates, at)
            - if price < next { 0 } else { town_use(homes, ramp[price - 1], at) }
      }
    }

    below = copy demands[next - 1]
    demand.add(edit demands[next], below)
  }

  demands
}

// A household as it responds to one price.
data Trial { price: Size, home: Household }

fn trial(usual: Household, ramp: [Rates], price: Size) -> Trial {
  claim result.price == price and is_response(usual, result.home, ramp[price], 0)

  Trial { price, home: shifting.respond(usual, ramp[price]).home }
}

// Adds a household's day at the lowest price, and how that changes at each of the others.
fn add_home(edit steps: List<Readings>, usual: Household, ramp: [Rates]) {
  proved require is_ramp(ramp) and steps.size == ramp.size
  claim has_steps_added(old steps, steps, usual, ramp, 0, ramp.size - 1)

  (lowest, highest) = (trial(usual, ramp, 0), trial(usual, ramp, ramp.size - 1))
  proof choices.response_is_unique(usual, lowest.home, ramp[0], 0)
  demand.add(edit steps[0], lowest.home.readings())
  add_between(edit steps, usual, ramp, lowest, highest)
}

// Adds the changes from just above one price up to another. A household that does the same at two
// prices does so at all those between, so it's only tried near where it changes its mind.
fn add_between(
  edit steps: List<Readings>,
  usual: Household,
  ramp: [Rates],
  low: Trial,
  high: Trial,
) {
  proved require is_ramp(ramp) and steps.size == ramp.size and low.price < high.price < ramp.size
  proved require is_response(usual, low.home, ramp[low.price], 0)
    and is_response(usual, high.home, ramp[high.price], 0)
  claim has_steps_added(old steps, steps, usual, ramp, low.price + 1, high.price)

  if low.home.runs == high.home.runs {
    prove every price in low.price..=high.price {
      response_to(usual, ramp[price], 0) == low.home
    } by {
      ramps.response_holds_between(usual, low.home, ramp, low.price, price, high.price)
    }
  } else if high.price == low.price + 1 {
    proof choices.response_is_unique(usual, low.home, ramp[low.price], 0)
    proof choices.response_is_unique(usual, high.home, ramp[high.price], 0)
    move_runs(edit steps[high.price], low.home.runs, high.home.runs)
  } else {
    middle = trial(usual, ramp, (low.price + high.price) / 2)
    add_between(edit steps, usual, ramp, low, middle)
    add_between(edit steps, usual, ramp, middle, high)
  }
}

fn move_runs(edit readings: Readings, before: [Run], after: [Run]) {
  claim every at in 0..day.quarters {
    readings[at]
      == (old readings)[at] - before.sum(run => run.use_at(at)) + after.sum(run => run.use_at(at))
  }

  for run in before { run.remove_from(edit readings) }
  for run in after { run.add_to(edit readings) }
}

// How much more a household draws at a time of day than at the price below.
spec fn step_at(usual: Household, ramp: [Rates], price: Int, at: Int) -> Int {
  moved_use(usual, ramp[price], at)
    - if price == 0 { 0 } else { moved_use(usual, ramp[price - 1], at) }
}

spec fn has_steps_added(
  before: [Readings],
  after: [Readings],
  usual: Household,
  ramp: [Rates],
  first: Int,
  last: Int,
) -> Bool {
  after.size == ramp.size and before.size == ramp.size and every price in 0..ramp.size {
    every at in 0..day.quarters {
      after[price][at]
        == before[price][at]
          + if first <= price <= last { step_at(usual, ramp, price, at) } else { 0 }
    }
  }
}

// With no cap, only the rates decide what the town draws.
proof fn demand_goes_by_rates(today: Today, tariff: Tariff) {
  require tariff.cap is none
  claim today.exact_demand(tariff) == choices.town_demand(today.homes, tariff.quoted_rates())
}

// The bills can be added up by the time of day, as well as household by household.
proof fn revenue_adds_up(homes: [Household], tariff: Tariff) {
  require tariff.cap is none

  spec rates = tariff.quoted_rates()
  claim homes.sum(home => exact_bill_change(home, tariff))
    == 365 * day.all_quarters().sum(at => town_use(homes, rates, at) * rates[at])
      + homes.size * 120_000 * tariff.fee.units
      - homes.sum(home => home.exact_uncapped_bill(flat))

  bills_add_up(homes, tariff)
  days_add_up(homes, rates)
}

proof fn bills_add_up(homes: [Household], tariff: Tariff) {
  require tariff.cap is none

  spec rates = tariff.quoted_rates()
  claim homes.sum(home => exact_bill_change(home, tariff))
    == 365 * homes.sum(home => moved_cost(home, rates))
      + homes.size * 120_000 * tariff.fee.units
      - homes.sum(home => home.exact_uncapped_bill(flat))

  if homes.size > 0 { bills_add_up(homes[..homes.size - 1], tariff) }
}

// What a household's day costs, once it has responded.
spec fn moved_cost(usual: Household, rates: Rates) -> Int {
  opaque

  response_to(usual, rates, 0).exact_cost(rates)
}

proof fn days_add_up(homes: [Household], rates: Rates) {
  claim homes.sum(home => moved_cost(home, rates))
    == day.all_quarters().sum(at => town_use(homes, rates, at) * rates[at])

  last = homes.last() else return
  days_add_up(homes[..homes.size - 1], rates)

  // Both sides then differ from that by the last household's cost.
  last_home_splits_off(homes, rates, day.quarters)
  prove moved_cost(last, rates)
    == day.all_quarters().sum(at => moved_use(last, rates, at) * rates[at])
}

// Up to any time of day, the last household's share of the cost can be counted apart from the rest.
proof fn last_home_splits_off(homes: [Household], rates: Rates, end: Size) {
  require homes.size > 0 and end <= day.quarters

  spec times = range_list(0, end)
  claim times.sum(at => town_use(homes, rates, at) * rates[at])
    == times.sum(at => town_use(homes[..homes.size - 1], rates, at) * rates[at])
      + times.sum(at => moved_use(homes[homes.size - 1], rates, at) * rates[at])

  if end > 0 { last_home_splits_off(homes, rates, end - 1) }
}

proof fn prices_make_a_ramp(tariff: Tariff, lever: Lever, ramp: [Rates]) {
  require lever is not :fee and ramp.size == lever.highest() + 1
  require every price, rates in ramp { rates == lever.applied(tariff, price).quoted_rates() }
  claim is_ramp(ramp)
}
