// How a household moves its runs when the prices change.
import ./day { Quarter, Readings }
import ./household { Household }
import ./lemmas
import ./run { Run }
import ./tariff { Rates }

// What a household did with a run, and why.
pub type Decision = moved | not_flexible | already_cheapest | over_limit | not_worth_it(saving: Int)

// The household as it is afterward, with a decision for each of its runs.
pub data Response { home: Household, decisions: List<Decision> }

// The household goes through its runs once, in order, so a later one has to fit round the others.
pub fn respond(usual: Household, rates: Rates) -> Response {
  // Nothing changes but when the runs start, and each one that moves gets cheaper.
  claim result.home == Household { ..usual, runs: result.home.runs }
  claim result.home.runs.size == usual.runs.size and result.decisions.size == usual.runs.size
  claim every index, run in usual.runs { is_same_or_cheaper(run, result.home.runs[index], rates) }
  claim usual.is_flexible or result.home == usual

  // The meter counts the same energy, the bill falls if anything moved, and no move trips the
  // meter.
  claim result.home.energy() == usual.energy()
  claim result.home == usual or result.home.exact_cost(rates) < usual.exact_cost(rates)
  claim has_no_new_overload(usual, result.home)

  var home = usual, decisions = List<Decision>()
  for index in 0..usual.runs.size { decisions.push(reconsider(edit home, index, rates)) }

  Response { home, decisions }
}

spec fn is_same_or_cheaper(before: Run, after: Run, rates: Rates) -> Bool {
  after.appliance == before.appliance
    and after.program == before.program
    and after.earliest == before.earliest
    and after.longest_delay == before.longest_delay
    and (after.delay == before.delay or after.cost(rates) < before.cost(rates))
}

// A watt-hour in a quarter of an hour is 4 watts. This reads the contract itself, so that a slip in
// `Household.limit` can't change the rule along with the code.
spec fn has_no_new_overload(before: Household, after: Household) -> Bool {
  every quarter in 0..day.quarters {
    after.use_at(quarter) * 4 <= before.contract_watts
      or after.use_at(quarter) <= before.use_at(quarter)
  }
}

fn reconsider(edit home: Household, index: Size, rates: Rates) -> Decision {
  require index < home.runs.size
  claim home == Household { ..old home, runs: home.runs } and home.runs.size == old home.runs.size
  claim every other, run in old home.runs { other == index or home.runs[other] == run }
  claim is_same_or_cheaper(old home.runs[index], home.runs[index], rates)
  claim home.is_flexible or home == old home
  claim home.energy() == old home.energy()
  claim if result is :moved {
    home.exact_cost(rates) < old home.exact_cost(rates)
  } else {
    home == old home
  }

  claim has_no_new_overload(old home, home)

  if not home.is_flexible { return :not_flexible }
  run = home.runs[index]
  var others: Readings = home.readings()
  run.remove_from(edit others)
  delay = cheapest_delay(home, run, others, rates)
  if delay == run.delay {
    return if has_cheaper_time(run, rates) { :over_limit } else { :already_cheapest }
  }

  saving = run.cost(rates) - run.cost_after(delay, rates)
  if saving < home.least_saving { return :not_worth_it(saving) }

  // The metered bill falls by just what the run saves.
  spec before = home
  home.runs[index].delay = delay
  proof lemmas.bill_follows_run(before, home, index, rates)
  :moved
}

// `others` is what the household draws without this run.
fn cheapest_delay(home: Household, run: Run, others: Readings, rates: Rates) -> Quarter {
  claim result <= run.longest_delay
  claim result == run.delay
    or (run.fits_after(result, others, home.limit())
      and run.cost_after(result, rates) < run.cost(rates))
  claim every delay in 0..=run.longest_delay {
    if run.fits_after(delay, others, home.limit()) {
      run.cost_after(result, rates) <= run.cost_after(delay, rates)
    }
  }

  var best: Quarter = run.delay, lowest = run.cost(rates)
  for delay in 0..=run.longest_delay {
    invariant lowest == run.cost_after(best, rates)
    invariant every tried in 0..delay {
      if run.fits_after(tried, others, home.limit()) { lowest <= run.cost_after(tried, rates) }
    }

    cost = run.cost_after(delay, rates)
    wins_tie =
      cost == lowest and best != run.delay and dislike(home, run, delay) < dislike(home, run, best)
    if (cost < lowest or wins_tie) and run.fits_after(delay, others, home.limit()) {
      (best, lowest) = (delay, cost)
    }
  }

  best
}

fn has_cheaper_time(run: Run, rates: Rates) -> Bool {
  usual_cost = run.cost(rates)
  for delay in 0..=run.longest_delay {
    if run.cost_after(delay, rates) < usual_cost { return true }
  }

  false
}

// Settles a tie between equally cheap times. People stay as near to their habit as they can, which
// is why they all start the moment that a cheap band does.
fn dislike(home: Household, run: Run, delay: Quarter) -> Int {
  match home.timing {
    :nearest => (delay - run.delay).abs()
    :staggered => scramble(u32(home.id) * 100 + u32(delay))
  }
}

// This is the last step of MurmurHash3. It stands in for chance, and gives the same town each time.
fn scramble(number: u32) -> u32 {
  once = (number ^ (number >> 16)) *% 0x85eb_ca6b
  twice = (once ^ (once >> 13)) *% 0xc2b2_ae35
  twice ^ (twice >> 16)
}
