// A slow, plain model of the town, which the page's figures are compared with. It takes the same
// households and the lots that their staggered timers draw, but shares none of the code that moves,
// meters or bills them, or that gives the verdict or the margin.
import ./rules/costs { Costs }
import ./rules/household { Household }
import ./rules/shifting { lot }
import ./rules/tariff { Tariff, flat }
import ./rules/town { Assumptions }

pub fn usual_homes(assumptions: Assumptions = Assumptions {}) -> List<Household> {
  town.households(town.residents(), assumptions)
}

pub fn meter(home: Household) -> List<Int> {
  var readings: List<Int> = home.base
  for run in home.runs {
    for step, drawn in run.program { readings[(run.earliest + run.delay + step) % 96] += drawn }
  }

  readings
}

pub fn demand(homes: [Household]) -> List<Int> {
  meters = homes.map(meter)
  List.filled_by(96, quarter => meters.sum(readings => readings[quarter]))
}

// This is for a year, in millionths of a euro. On the flat price it doesn't matter when a run
// starts, so a household's bill today can be read from its meter even after it has moved some.
pub fn bill(home: Household, tariff: Tariff) -> Int {
  amount = uncapped_bill(home, tariff)
  percent = tariff.cap else return amount
  min(amount, uncapped_bill(home, flat) * (100 + percent) / 100)
}

pub fn uncapped_bill(home: Household, tariff: Tariff) -> Int {
  var total = tariff.fee.units * 120_000
  for quarter, reading in meter(home) {
    total += 365 * reading * tariff.price(tariff.dial.bands[quarter / 4]).units
  }

  total
}

// What 365 days of power cost. Each hour's watt-hours are bought at its own cost.
pub fn power_cost(homes: [Household], costs: Costs) -> Int {
  hourly = demand(homes).chunks(4).map(readings => readings.sum())
  365 * List.filled_by(24, hour => hourly[hour] * costs.power[hour].units).sum()
}

pub fn peak_cost(homes: [Household], costs: Costs) -> Int {
  watts = demand(homes).map(reading => reading * 4).max() else 0
  watts * costs.peak * 1_000_000 / 1000
}

pub fn margin(homes: [Household], tariff: Tariff, costs: Costs) -> Int {
  homes.sum(home => bill(home, tariff)) - power_cost(homes, costs) - peak_cost(homes, costs)
}

// Tries each run at every time that's allowed, and works out the whole bill afresh for each.
pub fn shifted(take usual: Household, tariff: Tariff) -> Household {
  if not usual.is_flexible { return usual }
  var home = usual
  for index, run in usual.runs {
    bill_now = bill(home, tariff)
    best = List
        .filled_by(run.longest_delay + 1, delay => with_delay(home, index, delay))
        .filter(choice => meter(choice).all(reading => reading * 4 <= choice.contract_watts))
        .min_by(
          choice => (bill(choice, tariff), tie_rank(home, run.delay, choice.runs[index].delay))
        )
      else panic("the usual time is always allowed")
    if bill_now - bill(best, tariff) >= 365 * home.least_saving { home = best }
  }

  home
}

// The verdict's sentence, and the comparison's note under the day's peak.
pub fn verdict(before: [Int], after: [Int], has_moves: Bool) -> (Text, Text) {
  (old_peak, peak) = (before.max() else 0, after.max() else 0)
  (peak_at, evening) = (after.find(peak) else 0, after[72..88].max() else 0)
  (at, rise) = (clock_time(peak_at), (peak + 125) / 250 - (old_peak + 125) / 250)
  if peak > evening or (rise < 0 and peak > before[peak_at]) {
    height = if rise > 0 { "higher than" } else if rise < 0 { "lower than" } else { "as high as" }
    note = if rise > 0 { "higher" } else { "new" }
    return ("A new peak appears at {at}, {height} today's.", "{note}, {at}")
  }

  if rise > 0 { return ("The evening peak grows.", "higher, {at}") }
  if rise == 0 {
    if has_moves {
      return ("Some runs move, but the peak is as high as ever.", "same, {at}")
    }

    return ("Nobody moves, so the evening peak stays.", "same, {at}")
  }

  second = List
    .filled_by(96, quarter => quarter)
    .filter(quarter => quarter / 4 is not 18..=21)
    .filter(quarter => 10 * after[quarter] >= 10 * before[quarter] + old_peak)
    .filter(quarter => 100 * after[quarter] >= 80 * evening)
    .min_by(quarter => (-after[quarter], quarter))
    .map(clock_time)
  match second {
    some(time) =>
      ("The evening peak falls, but a second peak appears at {time}.", "second at {time}")
    none => ("The evening peak falls, and nothing overtakes it.", "lower, {at}")
  }
}

fn clock_time(quarter: Int) -> Text {
  "{(quarter / 4).zero_pad(2)}:{(quarter % 4 * 15).zero_pad(2)}"
}

fn with_delay(take home: Household, index: Int, delay: Int) -> Household {
  home.runs[index].delay = delay
  home
}

fn tie_rank(home: Household, usual_delay: Int, delay: Int) -> Int {
  if home.timing is :staggered { lot(home.id, delay) } else { (delay - usual_delay).abs() }
}
