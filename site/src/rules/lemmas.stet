// A household decides by what one run costs, but it's billed from its meter, a quarter of an hour
// at a time. These lemmas show that the two ways of counting agree.
import ./choices { turn_of }
import ./day { Quarter, Readings }
import ./household { Household }
import ./run { Run }
import ./tariff { Rates }

// Changing one run changes the metered bill by the change in that run's cost.
pub proof fn bill_follows_run(before: Household, after: Household, index: Size, rates: Rates) {
  require index < before.runs.size and after.runs.size == before.runs.size
  require after.base == before.base
    and after.runs == before.runs.with_item_at(index, after.runs[index])

  spec was = before.runs[index]
  spec now = after.runs[index]
  claim after.exact_cost(rates) - before.exact_cost(rates)
    == now.exact_cost(now.delay, rates) - was.exact_cost(was.delay, rates)

  costs_add_up(before.base, before.runs, rates)
  costs_add_up(after.base, after.runs, rates)
}

pub proof fn costs_add_up(base: Readings, runs: [Run], rates: Rates) {
  claim day.all_quarters().sum(at => (base[at] + runs.sum(run => run.use_at(at))) * rates[at])
    == tariff.exact_cost(base, rates) + runs.sum(run => run.exact_cost(run.delay, rates))

  last = runs.last() else return
  costs_add_up(base, runs[..runs.size - 1], rates)
  last_run_splits_off(base, runs, rates, day.quarters)
  steps_are_metered(last, rates, last.program.size)
}

// Up to any time of day, the last run's share of the cost can be counted apart from the rest.
proof fn last_run_splits_off(base: Readings, runs: [Run], rates: Rates, end: Size) {
  require runs.size > 0 and end <= day.quarters

  spec times = range_list(0, end)
  spec rest = runs[..runs.size - 1]
  claim times.sum(at => (base[at] + runs.sum(run => run.use_at(at))) * rates[at])
    == times.sum(at => (base[at] + rest.sum(run => run.use_at(at))) * rates[at])
      + times.sum(at => runs[runs.size - 1].use_at(at) * rates[at])

  if end > 0 { last_run_splits_off(base, runs, rates, end - 1) }
}

// Each of a run's first `steps` lands in a quarter of its own, even past midnight.
proof fn steps_are_metered(run: Run, rates: Rates, steps: Size) {
  require steps <= run.program.size
  claim range_list(0, steps)
      .sum(step => Int(run.program[step]) * rates[(run.earliest + run.delay + step) % day.quarters])
    == day.all_quarters().sum(at => run.partial_use_at(at, steps) * rates[at])

  if steps > 0 {
    steps_are_metered(run, rates, steps - 1)
    sum_differs_at(
      day.all_quarters(),
      (run.earliest + run.delay + steps - 1) % day.quarters,
      at => run.partial_use_at(at, steps) * rates[at],
      at => run.partial_use_at(at, steps - 1) * rates[at],
    )
  }
}

// The code finds what else is drawn by taking one run off the meter's readings.
pub proof fn room_is_metered(home: Household, index: Size, others: Readings, delay: Quarter) {
  require index < home.runs.size
  require every at in 0..day.quarters {
    others[at] == home.use_at(at) - home.runs[index].use_at(at)
  }

  spec turn = turn_of(home, home, index, 0)
  claim turn.has_room(delay) == home.runs[index].would_fit(delay, others, home.limit())
}
