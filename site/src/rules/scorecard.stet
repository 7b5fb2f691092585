// What a tariff comes to, in the few numbers that tariffs are compared by.
import fields
import ./costs { Costs }
import ./goal { Goal }
import ./household { Group }
import ./margin { Margin }
import ./outcome { Bill, Outcome, Today }
import ./tally { Tally }
import ./tariff { Tariff }
import ./verdict { Verdict }

// Sums of money are changes from today, for a year, in millionths of a euro. `peak` is the day's
// highest demand, in watt-hours.
pub data Scorecard {
  // This is none for a tariff that isn't saved.
  name: Text?,
  verdict: Verdict,
  verdict_at: Int,
  peak: Int,
  peak_at: Int,
  revenue: Int,
  margin: Int,
  power_cost: Int,
  peak_cost: Int,
  retirees: GroupScore,
  families: GroupScore,
  night_workers: GroupScore,
}

pub Scorecard is fields.Fields

pub data GroupScore { average: Int, saving: Int, households: Int }
pub GroupScore is fields.Fields

pub fn Scorecard.of(name: Str?, outcome: Outcome, costs: Costs) -> Scorecard {
  claim result.name == name and result.verdict == Verdict.of(outcome)
  claim result.verdict_at == verdict.time_of(outcome)
  claim outcome.after.total.get(result.peak_at) == result.peak
  claim every reading in outcome.after.total { reading <= result.peak }
  claim result.revenue == outcome.bills.sum(bill => bill.change)
  claim result.margin == result.revenue - result.power_cost - result.peak_cost
  claim result.power_cost
    == costs.exact_of_power(outcome.after.total) - costs.exact_of_power(outcome.before.total)
  claim result.peak_cost
    == costs.exact_of_peak(outcome.after.total) - costs.exact_of_peak(outcome.before.total)
  claim result.retirees.sums_up(outcome.bills, :retirees)
  claim result.families.sums_up(outcome.bills, :families)
  claim result.night_workers.sums_up(outcome.bills, :night_workers)

  (peak, margin) = (outcome.after.peak(), Margin.of(outcome, costs))
  Scorecard {
    name,
    verdict: Verdict.of(outcome),
    verdict_at: verdict.time_of(outcome),
    peak: peak.watt_hours,
    peak_at: peak.at,
    revenue: margin.revenue,
    margin: margin.change,
    power_cost: margin.power_cost,
    peak_cost: margin.peak_cost,
    retirees: GroupScore.of(Tally.of(outcome.bills_of(:retirees))),
    families: GroupScore.of(Tally.of(outcome.bills_of(:families))),
    night_workers: GroupScore.of(Tally.of(outcome.bills_of(:night_workers))),
  }
}

fn GroupScore.of(tally: Tally) -> GroupScore {
  GroupScore { average: tally.average_change(), saving: tally.saving, households: tally.households }
}

spec fn GroupScore.sums_up(self, bills: [Bill], group: Group) -> Bool {
  members = bills.filter(bill => bill.group == group)
  @households == members.size
    and @saving == members.count(bill => bill.change <= -500_000)
    and @average
      == if members.is_empty() { 0 } else { members.sum(bill => bill.change) / members.size }
}

// Breaking even, the findings and the comparison each work out the revenue, and get one answer.
pub proof fn revenues_agree(today: Today, tariff: Tariff, costs: Costs, name: Str?) {
  spec exact = today.exact_revenue_change(tariff)
  claim if today.revenue_change(tariff) returns change { change == exact }
  claim if Tally.of(today.try_tariff(tariff).bills) returns tally { tally.change == exact }
  claim if Scorecard.of(name, today.try_tariff(tariff), costs) returns card {
    card.revenue == exact
  }
}

// So do they for the margin.
pub proof fn margins_agree(today: Today, tariff: Tariff, costs: Costs, name: Str?) {
  spec exact = margin.exact_change(today, tariff, costs)
  claim if Goal.margin(costs).change(today, tariff) returns change { change == exact }
  claim if Margin.of(today.try_tariff(tariff), costs) returns shown { shown.change == exact }
  claim if Scorecard.of(name, today.try_tariff(tariff), costs) returns card { card.margin == exact }
}

// The costs change nothing in the comparison but the margin and its two costs.
pub proof fn costs_only_change_the_margin(name: Str?, outcome: Outcome, one: Costs, other: Costs) {
  claim if Scorecard.of(name, outcome, one) returns first {
    if Scorecard.of(name, outcome, other) returns second {
      first == Scorecard {
        ..second,
        margin: first.margin,
        power_cost: first.power_cost,
        peak_cost: first.peak_cost,
      }
    }
  }
}
