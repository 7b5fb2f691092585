// How a household moves its runs when the prices change.
import ./choices { is_better, is_response, is_same_run, turn_of }
import ./day { Quarter, Readings }
import ./household { Household }
import ./lemmas
import ./run { Run }
import ./tariff { Rates }

// What a household did with a run, and why. A saving is what comes off a day's bill, after any cap.
pub type Decision =
  | moved(saving: Int)
  | not_flexible
  | already_cheapest
  | over_limit
  | capped
  | not_worth_it(saving: Int)

// The household as it is afterward, with a decision for each of its runs.
pub data Response { home: Household, decisions: List<Decision> }

// The household goes through its runs once, in order, so a later one has to fit round the others.
// `excess` is what a cap takes off the cost of its usual day.
pub fn respond(usual: Household, rates: Rates, excess: Size = 0) -> Response {
  // Nothing changes but when the runs start, and each one that moves gets cheaper.
  claim result.home == Household { ..usual, runs: result.home.runs }
  claim result.home.runs.size == usual.runs.size and result.decisions.size == usual.runs.size
  claim every index, run in usual.runs { is_same_or_cheaper(run, result.home.runs[index], rates) }
  claim usual.is_flexible or result.home == usual

  // The meter counts the same energy, the bill falls if anything moved, and no move trips the
  // meter.
  claim result.home.energy() == usual.energy()
  claim result.home == usual
    or result.home.exact_cost(rates)
      <= usual.exact_cost(rates) - excess - max(usual.least_saving, 1)
  claim has_no_new_overload(usual, result.home)

  // A run does move when that fits and is worth it, and the reason given for each run is true.
  claim is_response(usual, result.home, rates, excess)
  claim result.home == choices.response_to(usual, rates, excess)
  claim every index, run in usual.runs {
    (result.decisions[index] is :moved(_)) == (result.home.runs[index].delay != run.delay)
      and turn_of(usual, result.home, index, excess).bears_out(result.decisions[index], rates)
  }

  var home = usual, decisions = List<Decision>()

  // The first move takes the bill below the cap, so any others save in full.
  var excess_left: Size = excess
  for index in 0..usual.runs.size {
    invariant home == Household { ..usual, runs: home.runs }
      and home.runs.size == usual.runs.size
      and decisions.size == index
    invariant every later in index..usual.runs.size { home.runs[later] == usual.runs[later] }
    invariant if home.runs[..index] == usual.runs[..index] {
      home == usual and excess_left == excess
    } else {
      excess_left == 0
        and home.exact_cost(rates) <= usual.exact_cost(rates) - excess - max(usual.least_saving, 1)
    }

    invariant every done in 0..index {
      turn_of(usual, home, done, excess).chooses(home.runs[done].delay, rates)
        and turn_of(usual, home, done, excess).bears_out(decisions[done], rates)
        and (decisions[done] is :moved(_)) == (home.runs[done].delay != usual.runs[done].delay)
    }

    spec before = home
    decision = reconsider(edit home, index, rates, excess_left)
    if decision is :moved(_) { excess_left = 0 }
    decisions.push(decision)

    // A move doesn't change how things stood at this turn, or at an earlier one.
    prove every done in 0..=index {
      turn_of(usual, home, done, excess) == turn_of(usual, before, done, excess)
    }
  }

  proof choices.response_is_unique(usual, home, rates, excess)
  Response { home, decisions }
}

spec fn is_same_or_cheaper(before: Run, after: Run, rates: Rates) -> Bool {
  is_same_run(before, after)
    and (after.delay == before.delay
      or after.exact_cost(after.delay, rates) < before.exact_cost(before.delay, rates))
}

// A watt-hour in a quarter of an hour is 4 watts. This reads the contract itself, so that a slip in
// `Household.limit` can't change the rule along with the code.
spec fn has_no_new_overload(before: Household, after: Household) -> Bool {
  every quarter in 0..day.quarters {
    after.use_at(quarter) * 4 <= before.contract_watts
      or after.use_at(quarter) <= before.use_at(quarter)
  }
}

fn reconsider(edit home: Household, index: Size, rates: Rates, excess: Size) -> Decision {
  require index < home.runs.size
  claim home == Household { ..old home, runs: home.runs } and home.runs.size == old home.runs.size
  claim every other, run in old home.runs { other == index or home.runs[other] == run }
  claim is_same_or_cheaper(old home.runs[index], home.runs[index], rates)
  claim home.is_flexible or home == old home
  claim home.energy() == old home.energy()
  claim if result is :moved(saving) {
    saving >= max(home.least_saving, 1)
      and home.exact_cost(rates) == old home.exact_cost(rates) - excess - saving
  } else {
    home == old home
  }

  claim has_no_new_overload(old home, home)

  spec turn = turn_of(old home, old home, index, excess)
  claim turn.chooses(home.runs[index].delay, rates)
  claim turn.bears_out(result, rates)
  claim (result is :moved(_)) == (home.runs[index].delay != old home.runs[index].delay)

  if not home.is_flexible { return :not_flexible }
  run = home.runs[index]
  if not has_cheaper_time(run, rates) { return :already_cheapest }
  var others: Readings = home.readings()
  run.remove_from(edit others)
  prove every delay in 0..=run.longest_delay {
    turn_of(home, home, index, excess).has_room(delay) == run.would_fit(delay, others, home.limit())
  } by {
    lemmas.room_is_metered(home, index, others, delay)
  }

  delay = cheapest_delay(home, run, others, rates)
  if delay == run.delay { return :over_limit }

  saving = run.cost(rates) - run.cost_after(delay, rates) - excess
  if saving <= 0 { return :capped }
  if saving < home.least_saving { return :not_worth_it(saving) }

  // The metered day's cost falls by just as much as the run's.
  spec before = home
  home.runs[index].delay = delay
  proof lemmas.bill_follows_run(before, home, index, rates)
  :moved(saving)
}

// `others` is what the household draws without this run.
fn cheapest_delay(home: Household, run: Run, others: Readings, rates: Rates) -> Quarter {
  claim result <= run.longest_delay
  claim result == run.delay
    or (run.would_fit(result, others, home.limit())
      and run.exact_cost(result, rates) < run.exact_cost(run.delay, rates))
  claim every delay in 0..=run.longest_delay {
    if run.would_fit(delay, others, home.limit()) {
      run.exact_cost(result, rates) <= run.exact_cost(delay, rates)
    }
  }

  claim every delay in 0..=run.longest_delay {
    if result != run.delay and delay != result and run.would_fit(delay, others, home.limit()) {
      is_better(home, run, rates, result, delay)
    }
  }

  var best: Quarter = run.delay, lowest = run.cost(rates)
  for delay in 0..=run.longest_delay {
    invariant lowest == run.exact_cost(best, rates)
    invariant every tried in 0..delay {
      if run.would_fit(tried, others, home.limit()) { lowest <= run.exact_cost(tried, rates) }
    }

    invariant best == run.delay or best < delay
    invariant every tried in 0..delay {
      if best != run.delay and tried != best and run.would_fit(tried, others, home.limit()) {
        is_better(home, run, rates, best, tried)
      }
    }

    cost = run.cost_after(delay, rates)
    wins_tie =
      cost == lowest and best != run.delay and dislike(home, run, delay) < dislike(home, run, best)
    if (cost < lowest or wins_tie) and run.fits_after(delay, others, home.limit()) {
      (best, lowest) = (delay, cost)
    }
  }

  best
}

fn has_cheaper_time(run: Run, rates: Rates) -> Bool {
  claim result == any delay in 0..=run.longest_delay { choices.saving(run, delay, rates) > 0 }

  usual_cost = run.cost(rates)
  for delay in 0..=run.longest_delay {
    if run.cost_after(delay, rates) < usual_cost { return true }
  }

  false
}

// Settles a tie between equally cheap times. People stay as near to their habit as they can, which
// is why they all start the moment that a cheap band does.
fn dislike(home: Household, run: Run, delay: Quarter) -> Int {
  match home.timing {
    :nearest => (delay - run.delay).abs()
    :staggered => lot(home.id, delay)
  }
}

// The number that a household with staggered timers draws for a time. The lowest wins.
pub fn lot(id: u16, delay: Quarter) -> Int { scramble(u32(id) * 100 + u32(delay)) }

// This is the last step of MurmurHash3. It stands in for chance, and gives the same town each time.
fn scramble(number: u32) -> u32 {
  once = (number ^ (number >> 16)) *% 0x85eb_ca6b
  twice = (once ^ (once >> 13)) *% 0xc2b2_ae35
  twice ^ (twice >> 16)
}
