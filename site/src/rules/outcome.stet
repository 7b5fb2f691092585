// Runs the town on a tariff and bills it, beside today's flat price.
import ./capping
import ./choices { response_to }
import ./day
import ./demand { Demand }
import ./household { Group, Household }
import ./shifting { Response }
import ./tariff { Rates, Tariff, flat }

// The town on today's flat price. It's worked out once, however many tariffs are tried.
pub type Today {
  pub readonly homes: List<Household>,
  pub readonly demand: Demand,
  pub readonly bills: List<Int>,
} where bills.size == homes.size
  claim @demand.is_drawn_by(@homes)
  claim @bills == @homes.map(home => home.exact_uncapped_bill(flat))

pub fn Today.new(take homes: List<Household>) -> Today {
  claim result.homes == old homes

  (demand, bills) = (Demand.of(homes), uncapped_bills(homes, flat))
  Today { homes, demand, bills }
}

// A household's bill for a year, in millionths of a euro. `change` is after any cap, and
// `taken_off` is how much more it would be without one, for the same day.
pub data Bill { key id: u16, group: Group, today: Int, change: Int, taken_off: Int }

pub fn Bill.capped(self) -> Int { @today + @change }

pub fn Bill.uncapped(self) -> Int { @capped() + @taken_off }

// One household's part of an outcome, with its reasons, and its bill if it had moved nothing.
pub data HomeOutcome { response: Response, bill: Bill, if_unmoved: Bill }

pub data Outcome { before: Demand, after: Demand, bills: List<Bill>, runs: Int, runs_moved: Int }

pub fn Outcome.bills_of(self, group: Group) -> List<Bill> {
  @bills.filter(bill => bill.group == group)
}

// Today's flat price has no cap.
spec fn bill_today(home: Household) -> Int { home.exact_uncapped_bill(flat) }

// A household responds to the very prices and cap that it's then billed on.
pub spec fn new_day(home: Household, tariff: Tariff) -> Household {
  excess = capping.exact_excess(home, bill_today(home), tariff)
  response_to(home, tariff.quoted_rates(), excess)
}

spec fn new_uncapped_bill(home: Household, tariff: Tariff) -> Int {
  new_day(home, tariff).exact_uncapped_bill(tariff)
}

pub spec fn new_bill(home: Household, tariff: Tariff) -> Int {
  capping.exact_capped_bill(new_uncapped_bill(home, tariff), bill_today(home), tariff.cap)
}

spec fn unmoved_bill(home: Household, tariff: Tariff) -> Int {
  capping.exact_capped_bill(home.exact_uncapped_bill(tariff), bill_today(home), tariff.cap)
}

pub spec fn exact_bill_change(home: Household, tariff: Tariff) -> Int {
  new_bill(home, tariff) - bill_today(home)
}

// What the town draws at each time of day, once it has responded.
pub spec fn Today.exact_demand(self, tariff: Tariff) -> [Int] {
  opaque

  claim result.size == day.quarters

  day.all_quarters().map(at => @homes.sum(home => new_day(home, tariff).use_at(at)))
}

// The revenue that a tariff gains in a year, or loses if it's negative.
pub spec fn Today.exact_revenue_change(self, tariff: Tariff) -> Int {
  @homes.sum(home => exact_bill_change(home, tariff))
}

pub fn Today.try_tariff(self, tariff: Tariff) -> Outcome {
  spec responses = @homes.map(home => new_day(home, tariff))
  claim result.before.is_drawn_by(@homes) and result.after.is_drawn_by(responses)
  claim result.after.total.sum() == @homes.sum(home => home.energy())

  claim result.runs == @homes.sum(home => home.runs.size)
  claim result.runs_moved == @homes.sum(home => moves(home, new_day(home, tariff)))

  // Each household has one bill, and their changes add up to the revenue.
  claim result.bills.size == @homes.size
  claim every index, home in @homes { is_bill_for(result.bills[index], home, tariff) }
  claim result.bills.sum(bill => bill.change) == @exact_revenue_change(tariff)

  // No bill rises by more than the cap, and with no cap nothing is taken off.
  claim every bill in result.bills { capping.is_within(bill.change, bill.today, tariff.cap) }
  claim every bill in result.bills {
    bill.taken_off == 0 or (bill.taken_off > 0 and tariff.cap is not none)
  }

  // Nobody would have been better off keeping to their habits.
  claim every index, bill in result.bills {
    bill.today + bill.change <= unmoved_bill(@homes[index], tariff)
  }

  // Nor does anybody move a run for nothing, or for less than it asks, as it might under a cap.
  claim every index, bill in result.bills {
    home = @homes[index]
    new_day(home, tariff) == home
      or (bill.taken_off == 0
        and unmoved_bill(home, tariff) - (bill.today + bill.change)
          >= 365 * max(home.least_saving, 1))
  }

  shifted = @shift(tariff)
  var bills = List<Bill>(), runs_moved = 0
  for index, uncapped in uncapped_bills(shifted, tariff) {
    bills.push(@bill(index, uncapped, tariff))
    runs_moved += count_moves(@homes[index], shifted[index])
  }

  runs = @homes.sum(home => home.runs.size)
  Outcome { before: @demand, after: Demand.of(shifted), bills, runs, runs_moved }
}

spec fn moves(usual: Household, after: Household) -> Int {
  range_list(0, min(usual.runs.size, after.runs.size))
    .count(place => after.runs[place].delay != usual.runs[place].delay)
}

fn count_moves(usual: Household, after: Household) -> Int {
  claim result == moves(usual, after)

  var count = 0
  for place, run in usual.runs {
    if after.runs[place].delay != run.delay { count += 1 }
  }

  count
}

spec fn is_bill_for(bill: Bill, home: Household, tariff: Tariff) -> Bool {
  bill.id == home.id
    and bill.group == home.group
    and bill.today == bill_today(home)
    and bill.change == exact_bill_change(home, tariff)
    and bill.taken_off == new_uncapped_bill(home, tariff) - new_bill(home, tariff)
}

pub fn Today.try_on_home(self, index: Size, tariff: Tariff) -> HomeOutcome {
  require index < @homes.size

  // It has the same day and the same bill as it does in the whole town's outcome.
  spec home = @homes[index]
  claim result.response.home == new_day(home, tariff) and is_bill_for(result.bill, home, tariff)
  claim result.bill.capped() == new_bill(home, tariff)
  claim result.bill.uncapped() == new_uncapped_bill(home, tariff)
  claim result.if_unmoved.capped() == unmoved_bill(home, tariff)

  response = @respond(index, tariff, tariff.rates())
  bill = @bill(index, response.home.uncapped_bill(tariff), tariff)
  if_unmoved = @bill(index, @homes[index].uncapped_bill(tariff), tariff)
  HomeOutcome { response, bill, if_unmoved }
}

// This is quicker than a whole outcome, since it doesn't add up the town's demand.
pub fn Today.revenue_change(self, tariff: Tariff) -> Int {
  claim result == @exact_revenue_change(tariff)

  var change = 0
  for index, uncapped in uncapped_bills(@shift(tariff), tariff) {
    invariant change == @homes[..index].sum(home => exact_bill_change(home, tariff))

    change += @bill(index, uncapped, tariff).change
  }

  change
}

fn Today.shift(self, tariff: Tariff) -> List<Household> {
  claim result.size == @homes.size
  claim result == @homes.map(home => new_day(home, tariff))
  claim every index, home in @homes {
    result[index] == home
      or result[index].exact_uncapped_bill(tariff)
        <= unmoved_bill(home, tariff) - 365 * max(home.least_saving, 1)
  }

  claim result.sum(home => home.energy()) == @homes.sum(home => home.energy())

  rates = tariff.rates()
  var shifted = List<Household>()
  for index in 0..@homes.size { shifted.push(@respond(index, tariff, rates).home) }
  shifted
}

// `rates` are the tariff's, which are worked out once for the whole town.
fn Today.respond(self, index: Size, tariff: Tariff, rates: Rates) -> Response {
  home = @homes[index]
  shifting.respond(home, rates, excess: capping.excess(home, @bills[index], tariff))
}

// `uncapped` is what the tariff's prices and fee come to for that household.
fn Today.bill(self, index: Size, uncapped: Int, tariff: Tariff) -> Bill {
  (home, today) = (@homes[index], @bills[index])
  capped = capping.capped_bill(uncapped, today, tariff.cap)
  Bill {
    id: home.id,
    group: home.group,
    today,
    change: capped - today,
    taken_off: uncapped - capped,
  }
}

fn uncapped_bills(homes: [Household], tariff: Tariff) -> List<Int> {
  claim result == homes.map(home => home.exact_uncapped_bill(tariff))

  rates = tariff.rates()
  homes.map(home => tariff.uncapped_bill(home.daily_cost(rates)))
}
