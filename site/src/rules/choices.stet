// What a household should do with its runs, said without the code that searches for it.
import ./day { Quarter }
import ./household { Household }
import ./run { Run }
import ./shifting { Decision }
import ./tariff { Rates }

// Whether `after` is what the household makes of its `usual` day, at these rates. A cap takes
// `excess` off that day's cost.
pub spec fn is_response(usual: Household, after: Household, rates: Rates, excess: Int) -> Bool {
  opaque

  after == Household { ..usual, runs: after.runs }
    and after.runs.size == usual.runs.size
    and every index, run in usual.runs {
      is_same_run(run, after.runs[index])
        and turn_of(usual, after, index, excess).chooses(after.runs[index].delay, rates)
    }
}

// The one day that `is_response` allows, so that other claims can name it.
pub spec fn response_to(usual: Household, rates: Rates, excess: Int) -> Household {
  opaque

  after_turns(usual, rates, excess, usual.runs.size)
}

// What a household draws at a time of day, once it has responded to a tariff with no cap.
pub spec fn moved_use(usual: Household, rates: Rates, at: Quarter) -> Int {
  opaque

  response_to(usual, rates, 0).use_at(at)
}

pub spec fn town_use(homes: [Household], rates: Rates, at: Quarter) -> Int {
  homes.sum(usual => moved_use(usual, rates, at))
}

pub spec fn town_demand(homes: [Household], rates: Rates) -> [Int] {
  claim result.size == day.quarters
  claim every at in 0..day.quarters { result[at] == town_use(homes, rates, at) }

  day.all_quarters().map(at => town_use(homes, rates, at))
}

spec fn after_turns(usual: Household, rates: Rates, excess: Int, turns: Size) -> Household {
  require turns <= usual.runs.size
  claim result == Household { ..usual, runs: result.runs } and result.runs.size == usual.runs.size

  if turns == 0 { return usual }
  so_far = after_turns(usual, rates, excess, turns - 1)
  run = turn_of(usual, so_far, turns - 1, excess).outcome(rates)
  Household { ..usual, runs: so_far.runs.with_item_at(turns - 1, run) }
}

spec fn Turn.outcome(self, rates: Rates) -> Run {
  delays = range_list(0, @run.longest_delay + 1)
  Run { ..@run, delay: delays.first_where(delay => @chooses(delay, rates)) else @run.delay }
}

// They differ at most in when they start.
pub spec fn is_same_run(before: Run, after: Run) -> Bool {
  after.appliance == before.appliance
    and after.program == before.program
    and after.earliest == before.earliest
    and after.longest_delay == before.longest_delay
}

// How things stand when a household comes to one of its runs.
pub spec data Turn { home: Household, run: Run, others: [Run], excess: Int }

// The runs before this one have settled by then, and the later ones are still at their usual times.
// Once any run has moved, the bill is below the cap.
pub spec fn turn_of(usual: Household, after: Household, index: Int, excess: Int) -> Turn {
  Turn {
    home: Household { ..usual, runs: [] },
    run: usual.runs[index],
    others: after.runs[..index] + usual.runs[index + 1..],
    excess: if after.runs[..index] == usual.runs[..index] { excess } else { 0 },
  }
}

// A run stays if no move is worth making, and otherwise goes to the best time that has room.
pub spec fn Turn.chooses(self, chosen: Quarter, rates: Rates) -> Bool {
  opaque

  if chosen == @run.delay {
    every delay in 0..=@run.longest_delay { not @is_worth_moving(delay, rates) }
  } else {
    @is_worth_moving(chosen, rates) and every delay in 0..=@run.longest_delay {
      if delay != chosen and @has_room(delay) { is_better(@home, @run, rates, chosen, delay) }
    }
  }
}

// Whether a decision, which the page turns into a sentence, tells the truth.
pub spec fn Turn.bears_out(self, decision: Decision, rates: Rates) -> Bool {
  opaque

  match decision {
    :moved(most) => @home.is_flexible and @is_best_saving(most, rates)
    :not_flexible => not @home.is_flexible
    :already_cheapest => every delay in 0..=@run.longest_delay { saving(@run, delay, rates) <= 0 }
    :over_limit => (any delay in 0..=@run.longest_delay { saving(@run, delay, rates) > 0 })
      and every delay in 0..=@run.longest_delay {
        if saving(@run, delay, rates) > 0 { not @has_room(delay) }
      }
    :capped => @excess > 0 and every delay in 0..=@run.longest_delay {
      if @has_room(delay) { @net_saving(delay, rates) <= 0 }
    }
    :not_worth_it(most) => 0 < most < @home.least_saving and @is_best_saving(most, rates)
  }
}

spec fn Turn.is_best_saving(self, most: Int, rates: Rates) -> Bool {
  (any delay in 0..=@run.longest_delay { @has_room(delay) and @net_saving(delay, rates) == most })
    and every delay in 0..=@run.longest_delay {
      if @has_room(delay) { @net_saving(delay, rates) <= most }
    }
}

// What a move takes off the day's bill after any cap, if this is positive.
spec fn Turn.net_saving(self, delay: Int, rates: Rates) -> Int {
  saving(@run, delay, rates) - @excess
}

pub spec fn Turn.is_worth_moving(self, delay: Int, rates: Rates) -> Bool {
  @home.is_flexible and @has_room(delay) and @net_saving(delay, rates) >= max(@home.least_saving, 1)
}

// Whether the home would keep within its contracted power from the run's start to its finish.
pub spec fn Turn.has_room(self, delay: Int) -> Bool {
  opaque

  every step, drawn in @run.program {
    at = (@run.earliest + delay + step) % day.quarters
    (@home.base[at] + @others.sum(other => other.use_at(at)) + drawn) * 4 <= @home.contract_watts
  }
}

pub spec fn saving(run: Run, delay: Int, rates: Rates) -> Int {
  run.exact_cost(run.delay, rates) - run.exact_cost(delay, rates)
}

// The cheaper time is better. A tie goes by the household's timing, and then to the earlier.
pub spec fn is_better(
  home: Household,
  run: Run,
  rates: Rates,
  one: Quarter,
  other: Quarter,
) -> Bool {
  lead = saving(run, one, rates) - saving(run, other, rates)
  if lead != 0 { return lead > 0 }
  if rank(home, run, one) == rank(home, run, other) { return one < other }
  rank(home, run, one) < rank(home, run, other)
}

pub spec fn rank(home: Household, run: Run, delay: Quarter) -> Int {
  match home.timing {
    :nearest => max(delay - run.delay, run.delay - delay)
    :staggered => shifting.lot(home.id, delay)
  }
}

// These rules leave nothing open, so a household responds alike wherever the page asks.
pub proof fn response_is_unique(usual: Household, after: Household, rates: Rates, excess: Int) {
  require is_response(usual, after, rates, excess)
  claim after == response_to(usual, rates, excess)

  turns_agree(usual, after, rates, excess, usual.runs.size)
}

proof fn turns_agree(usual: Household, after: Household, rates: Rates, excess: Int, turns: Size) {
  require is_response(usual, after, rates, excess) and turns <= usual.runs.size
  claim after_turns(usual, rates, excess, turns).runs[..turns] == after.runs[..turns]

  if turns > 0 {
    turns_agree(usual, after, rates, excess, turns - 1)
    choice_is_unique(turn_of(usual, after, turns - 1, excess), after.runs[turns - 1], rates)
  }
}

proof fn choice_is_unique(turn: Turn, chosen: Run, rates: Rates) {
  require is_same_run(turn.run, chosen) and turn.chooses(chosen.delay, rates)
  claim turn.outcome(rates) == chosen

  prove range_list(0, turn.run.longest_delay + 1)[chosen.delay] == chosen.delay

  // Two times can't each be better than the other, and a run can't both stay and be worth moving.
  prove every delay in 0..=turn.run.longest_delay {
    if turn.chooses(delay, rates) { delay == chosen.delay }
  }
}
