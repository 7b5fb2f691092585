// What a tariff comes to, in the few numbers that tariffs are compared by.
import fields
import ./outcome { Outcome, Tally, Verdict }

// Sums of money are changes from today, for a year, in millionths of a euro.
pub data Scorecard {
  name: Text,
  verdict: Verdict,
  peak: Int,
  peak_at: Int,
  revenue: Int,
  retirees: GroupScore,
  families: GroupScore,
  night_workers: GroupScore,
}

pub Scorecard is fields.Fields

pub data GroupScore { average: Int, saving: Int, households: Int }
pub GroupScore is fields.Fields

pub fn Scorecard.of(name: Str, outcome: Outcome) -> Scorecard {
  peak = outcome.after.peak()
  Scorecard {
    name,
    verdict: outcome.verdict(),
    peak: peak.watt_hours,
    peak_at: peak.at,
    revenue: Tally.of(outcome.bills).change,
    retirees: GroupScore.of(Tally.of(outcome.bills_of(:retirees))),
    families: GroupScore.of(Tally.of(outcome.bills_of(:families))),
    night_workers: GroupScore.of(Tally.of(outcome.bills_of(:night_workers))),
  }
}

fn GroupScore.of(tally: Tally) -> GroupScore {
  GroupScore { average: tally.average_change(), saving: tally.saving, households: tally.households }
}
