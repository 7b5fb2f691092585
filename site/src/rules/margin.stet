// What the utility has left in a year, once it has paid for the power and for the peak.
import ./costs { Costs }
import ./day
import ./outcome { Outcome, Today }
import ./tally { Tally }
import ./tariff { Tariff }

// `today` is today's margin. The rest are changes from today, so a cost that falls is negative.
pub type Margin {
  pub readonly today: Int,
  pub readonly change: Int,
  pub readonly revenue: Int,
  pub readonly power_cost: Int,
  pub readonly peak_cost: Int,
}
  claim @change == @revenue - @power_cost - @peak_cost

pub spec fn exact_margin(revenue: Int, total: [Int], costs: Costs) -> Int {
  require total.size == day.quarters

  revenue - costs.exact_of_power(total) - costs.exact_of_peak(total)
}

// The margin that a tariff gains in a year, or loses if it's negative.
pub spec fn exact_change(today: Today, tariff: Tariff, costs: Costs) -> Int {
  old_revenue = today.bills.sum()
  demand = today.exact_demand(tariff)
  exact_margin(old_revenue + today.exact_revenue_change(tariff), demand, costs)
    - exact_margin(old_revenue, today.demand.total, costs)
}

pub fn Margin.of(outcome: Outcome, costs: Costs) -> Margin {
  // Each margin has its own bills and demand, and both have the same costs.
  spec old_revenue = outcome.bills.sum(bill => bill.today)
  claim result.revenue == outcome.bills.sum(bill => bill.change)
  claim result.today == exact_margin(old_revenue, outcome.before.total, costs)
  claim result.today + result.change
    == exact_margin(old_revenue + result.revenue, outcome.after.total, costs)
  claim result.power_cost
    == costs.exact_of_power(outcome.after.total) - costs.exact_of_power(outcome.before.total)
  claim result.peak_cost
    == costs.exact_of_peak(outcome.after.total) - costs.exact_of_peak(outcome.before.total)

  // A higher peak never passes for a saving, wherever in the day it falls.
  claim if outcome.after.peak().watt_hours >= outcome.before.peak().watt_hours {
    result.peak_cost >= 0
  }

  town = Tally.of(outcome.bills)
  (old_power_cost, old_peak_cost) =
    (costs.of_power(outcome.before.total), costs.of_peak(outcome.before.total))
  power_cost = costs.of_power(outcome.after.total) - old_power_cost
  peak_cost = costs.of_peak(outcome.after.total) - old_peak_cost
  Margin {
    today: town.today - old_power_cost - old_peak_cost,
    change: town.change - power_cost - peak_cost,
    revenue: town.change,
    power_cost,
    peak_cost,
  }
}
