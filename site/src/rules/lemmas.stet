// A household decides by what one run costs, but it's billed from its meter, a quarter of an hour
// at a time. These lemmas show that the two ways of counting agree.
import ./day { Readings }
import ./run { Run }
import ./tariff { Rates }

pub proof fn costs_add_up(base: Readings, runs: [Run], rates: Rates) {
  claim day.all_quarters().sum(at => (base[at] + runs.sum(run => run.use_at(at))) * rates[at])
    == tariff.exact_cost(base, rates) + runs.sum(run => run.exact_cost(run.delay, rates))

  last = runs.last() else return
  costs_add_up(base, runs[..runs.size - 1], rates)
  last_run_splits_off(base, runs, rates, day.quarters)
  steps_are_metered(last, rates, last.program.size)
}

// Up to any time of day, the last run's share of the cost can be counted apart from the rest.
proof fn last_run_splits_off(base: Readings, runs: [Run], rates: Rates, end: Size) {
  require runs.size > 0 and end <= day.quarters

  spec times = range_list(0, end)
  spec rest = runs[..runs.size - 1]
  claim times.sum(at => (base[at] + runs.sum(run => run.use_at(at))) * rates[at])
    == times.sum(at => (base[at] + rest.sum(run => run.use_at(at))) * rates[at])
      + times.sum(at => runs[runs.size - 1].use_at(at) * rates[at])

  if end > 0 { last_run_splits_off(base, runs, rates, end - 1) }
}

// Each of a run's first `steps` lands in a quarter of its own, even past midnight.
proof fn steps_are_metered(run: Run, rates: Rates, steps: Size) {
  require steps <= run.program.size
  claim range_list(0, steps)
      .sum(step => Int(run.program[step]) * rates[(run.earliest + run.delay + step) % day.quarters])
    == day.all_quarters().sum(at => run.partial_use_at(at, steps) * rates[at])

  if steps > 0 {
    steps_are_metered(run, rates, steps - 1)
    sum_differs_at(
      day.all_quarters(),
      (run.earliest + run.delay + steps - 1) % day.quarters,
      at => run.partial_use_at(at, steps) * rates[at],
      at => run.partial_use_at(at, steps - 1) * rates[at],
    )
  }
}
