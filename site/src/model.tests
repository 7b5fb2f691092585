// A slow, plain model of the town, which the page's figures are compared with. It takes the same
// households and the lots that their staggered timers draw, but shares none of the code that moves,
// meters or bills them.
import ./rules/household { Household }
import ./rules/shifting { lot }
import ./rules/tariff { Tariff }
import ./rules/town { Assumptions }

pub fn usual_homes(assumptions: Assumptions = Assumptions {}) -> List<Household> {
  town.households(town.residents(), assumptions)
}

pub fn meter(home: Household) -> List<Int> {
  var readings: List<Int> = home.base
  for run in home.runs {
    for step, drawn in run.program { readings[(run.earliest + run.delay + step) % 96] += drawn }
  }

  readings
}

pub fn demand(homes: [Household]) -> List<Int> {
  meters = homes.map(meter)
  List.filled_by(96, quarter => meters.sum(readings => readings[quarter]))
}

// This is for a year, in millionths of a euro.
pub fn bill(home: Household, tariff: Tariff) -> Int {
  var total = tariff.fee.units * 120_000
  for quarter, reading in meter(home) {
    total += 365 * reading * tariff.price(tariff.dial.bands[quarter / 4]).units
  }

  total
}

// Tries each run at every time that's allowed, and works out the whole bill afresh for each.
pub fn shifted(take usual: Household, tariff: Tariff) -> Household {
  if not usual.is_flexible { return usual }
  var home = usual
  for index, run in usual.runs {
    bill_now = bill(home, tariff)
    best = List
        .filled_by(run.longest_delay + 1, delay => with_delay(home, index, delay))
        .filter(choice => meter(choice).all(reading => reading * 4 <= choice.contract_watts))
        .min_by(
          choice => (bill(choice, tariff), tie_rank(home, run.delay, choice.runs[index].delay))
        )
      else panic("the usual time is always allowed")
    if bill_now - bill(best, tariff) >= 365 * home.least_saving { home = best }
  }

  home
}

fn with_delay(take home: Household, index: Int, delay: Int) -> Household {
  home.runs[index].delay = delay
  home
}

fn tie_rank(home: Household, usual_delay: Int, delay: Int) -> Int {
  if home.timing is :staggered { lot(home.id, delay) } else { (delay - usual_delay).abs() }
}
