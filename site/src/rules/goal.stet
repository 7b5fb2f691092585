// What breaking even keeps at today's.
import json { Json }
import ./costs { Costs }
import ./day { Readings }
import ./margin { Margin }
import ./outcome { Today }
import ./tariff { Tariff }

// The team's choice.
pub table Held | label: Str {
  revenue      | "Revenue"
  margin       | "Margin"
}

pub Held is Json

// That choice, with the costs if it depends on them.
pub type Goal = revenue | margin(Costs)

pub fn Held.goal(self, costs: Costs) -> Goal {
  if self is :margin { :margin(costs) } else { :revenue }
}

// How far above today's a tariff leaves it, or below if this is negative.
pub spec fn Goal.exact_change(self, today: Today, tariff: Tariff) -> Int {
  match self {
    :revenue => today.exact_revenue_change(tariff)
    :margin(costs) => margin.exact_change(today, tariff, costs)
  }
}

pub fn Goal.change(self, today: Today, tariff: Tariff) -> Int {
  claim result == @exact_change(today, tariff)

  match self {
    :revenue => today.revenue_change(tariff)
    :margin(costs) => {
      outcome = today.try_tariff(tariff)
      prove outcome.before.total == today.demand.total
      prove outcome.after.total == today.exact_demand(tariff)
      Margin.of(outcome, costs).change
    }
  }
}

// What's taken off revenue, if the town draws this every day.
pub spec fn Goal.exact_deductions(self, total: Readings) -> Int {
  if self is :margin(costs) { costs.exact_of_power(total) + costs.exact_of_peak(total) } else { 0 }
}

pub fn Goal.deductions(self, total: Readings) -> Int {
  claim result == @exact_deductions(total)

  match self {
    :revenue => 0
    :margin(costs) => costs.of_power(total) + costs.of_peak(total)
  }
}
