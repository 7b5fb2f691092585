// What a tariff does to the town, compared with today's flat price.
import ./capping
import ./choices { response_to }
import ./day { Quarter }
import ./demand { Demand, evening_end, evening_start }
import ./household { Group, Household }
import ./rounding { whole_kilowatts }
import ./shifting
import ./tariff { Tariff, flat, micros_per_euro }

// The town on today's flat price. It's worked out once, however many tariffs are tried.
pub type Today {
  pub readonly homes: List<Household>,
  pub readonly demand: Demand,
  pub readonly bills: List<Int>,
} where bills.size == homes.size
  claim @demand.is_drawn_by(@homes)
  claim @bills == @homes.map(home => home.exact_bill(flat))

pub fn Today.new(take homes: List<Household>) -> Today {
  claim result.homes == old homes

  (demand, bills) = (Demand.of(homes), yearly_bills(homes, flat))
  Today { homes, demand, bills }
}

// A household's bill for a year, in millionths of a euro. `change` is after any cap, and
// `taken_off` is how much more it would be without one, for the same day.
pub data Bill { key id: u16, group: Group, today: Int, change: Int, taken_off: Int }

pub data Outcome { before: Demand, after: Demand, bills: List<Bill>, runs: Int, runs_moved: Int }

// A household responds to the very prices and cap that it's then billed on.
pub spec fn new_day(home: Household, tariff: Tariff) -> Household {
  excess = capping.exact_excess(home, home.exact_bill(flat), tariff)
  response_to(home, tariff.quoted_rates(), excess)
}

spec fn uncapped_bill(home: Household, tariff: Tariff) -> Int {
  new_day(home, tariff).exact_bill(tariff)
}

pub spec fn new_bill(home: Household, tariff: Tariff) -> Int {
  capping.exact_bill(uncapped_bill(home, tariff), home.exact_bill(flat), tariff.cap)
}

spec fn unmoved_bill(home: Household, tariff: Tariff) -> Int {
  capping.exact_bill(home.exact_bill(tariff), home.exact_bill(flat), tariff.cap)
}

pub spec fn exact_change(home: Household, tariff: Tariff) -> Int {
  new_bill(home, tariff) - home.exact_bill(flat)
}

// What the town draws at each time of day, once it has responded.
pub spec fn Today.exact_demand(self, tariff: Tariff) -> [Int] {
  opaque

  claim result.size == day.quarters

  day.all_quarters().map(at => @homes.sum(home => new_day(home, tariff).use_at(at)))
}

// The revenue that a tariff gains in a year, or loses if it's negative.
pub spec fn Today.exact_gain(self, tariff: Tariff) -> Int {
  @homes.sum(home => exact_change(home, tariff))
}

pub fn Today.try_tariff(self, tariff: Tariff) -> Outcome {
  spec responses = @homes.map(home => new_day(home, tariff))
  claim result.before.is_drawn_by(@homes) and result.after.is_drawn_by(responses)
  claim result.after.total.sum() == @homes.sum(home => home.energy())

  claim result.runs == @homes.sum(home => home.runs.size)
  claim result.runs_moved == @homes.sum(home => moves(home, new_day(home, tariff)))

  // Each household has one bill, and their changes add up to the revenue.
  claim result.bills.size == @homes.size
  claim every index, home in @homes { is_bill_for(result.bills[index], home, tariff) }
  claim result.bills.sum(bill => bill.change) == @exact_gain(tariff)

  // No bill rises by more than the cap, and with no cap nothing is taken off.
  claim every bill in result.bills { capping.is_within(bill.change, bill.today, tariff.cap) }
  claim every bill in result.bills {
    bill.taken_off == 0 or (bill.taken_off > 0 and tariff.cap is not none)
  }

  // Nobody would have been better off keeping to their habits.
  claim every index, bill in result.bills {
    bill.today + bill.change <= unmoved_bill(@homes[index], tariff)
  }

  // Nor does anybody move a run for nothing, or for less than it asks, as it might under a cap.
  claim every index, bill in result.bills {
    home = @homes[index]
    new_day(home, tariff) == home
      or (bill.taken_off == 0
        and unmoved_bill(home, tariff) - (bill.today + bill.change)
          >= 365 * max(home.least_saving, 1))
  }

  shifted = @shift(tariff)
  var bills = List<Bill>(), runs_moved = 0
  for index, uncapped in yearly_bills(shifted, tariff) {
    home = @homes[index]
    bill = capping.bill(uncapped, @bills[index], tariff.cap)
    bills.push(Bill {
      id: home.id,
      group: home.group,
      today: @bills[index],
      change: bill - @bills[index],
      taken_off: uncapped - bill,
    })

    runs_moved += count_moves(home, shifted[index])
  }

  runs = @homes.sum(home => home.runs.size)
  Outcome { before: @demand, after: Demand.of(shifted), bills, runs, runs_moved }
}

spec fn moves(usual: Household, after: Household) -> Int {
  range_list(0, min(usual.runs.size, after.runs.size))
    .count(place => after.runs[place].delay != usual.runs[place].delay)
}

fn count_moves(usual: Household, after: Household) -> Int {
  claim result == moves(usual, after)

  var count = 0
  for place, run in usual.runs {
    if after.runs[place].delay != run.delay { count += 1 }
  }

  count
}

spec fn is_bill_for(bill: Bill, home: Household, tariff: Tariff) -> Bool {
  bill.id == home.id
    and bill.group == home.group
    and bill.today == home.exact_bill(flat)
    and bill.change == exact_change(home, tariff)
    and bill.taken_off == uncapped_bill(home, tariff) - new_bill(home, tariff)
}

// This is quicker than a whole outcome, for a search that tries many tariffs.
pub fn Today.revenue_change(self, tariff: Tariff) -> Int {
  claim result == @exact_gain(tariff)

  var change = 0
  for index, uncapped in yearly_bills(@shift(tariff), tariff) {
    invariant change == @homes[..index].sum(home => exact_change(home, tariff))

    change += capping.bill(uncapped, @bills[index], tariff.cap) - @bills[index]
  }

  change
}

// The revenue that a tariff gains by its cap, given its outcome. That isn't just what's taken off
// the bills, since without the cap other runs would move.
pub fn Today.gain_from_cap(self, tariff: Tariff, outcome: Outcome) -> Int {
  claim result
    == outcome.bills.sum(bill => bill.change) - @exact_gain(Tariff { ..tariff, cap: none })

  Tally.of(outcome.bills).change - @revenue_change(Tariff { ..tariff, cap: none })
}

fn Today.shift(self, tariff: Tariff) -> List<Household> {
  claim result.size == @homes.size
  claim result == @homes.map(home => new_day(home, tariff))
  claim every index, home in @homes {
    result[index] == home
      or result[index].exact_bill(tariff)
        <= unmoved_bill(home, tariff) - 365 * max(home.least_saving, 1)
  }

  claim result.sum(home => home.energy()) == @homes.sum(home => home.energy())

  rates = tariff.rates()
  var shifted = List<Household>()
  for index, home in @homes {
    excess = capping.excess(home, @bills[index], tariff)
    shifted.push(shifting.respond(home, rates, excess: excess).home)
  }

  shifted
}

// These are before any cap.
fn yearly_bills(homes: [Household], tariff: Tariff) -> List<Int> {
  claim result == homes.map(home => home.exact_bill(tariff))

  rates = tariff.rates()
  homes.map(home => tariff.yearly_bill(home.daily_cost(rates)))
}

pub type Verdict =
  | no_better
  | flatter
  | second_peak
  | higher_evening
  | new_lower_peak
  | new_equal_peak
  | new_higher_peak

// A peak is new if it has overtaken the evening. One that's lower than today's is also new if the
// tariff raised it.
pub fn Outcome.verdict(self) -> Verdict {
  spec highest = @after.peak()
  spec rise = whole_kilowatts(highest.watt_hours) - whole_kilowatts(@before.peak().watt_hours)
  spec is_overtaken = any reading in @after.total { reading > @after.evening_peak().watt_hours }

  // Lower, the same and higher go by the kilowatts that are shown.
  claim (result is :flatter | :second_peak | :new_lower_peak) == (rise < 0)
  claim (result is :no_better) == (rise == 0 and not is_overtaken)
  claim (result is :new_equal_peak) == (rise == 0 and is_overtaken)
  claim (result is :higher_evening) == (rise > 0 and not is_overtaken)
  claim (result is :new_higher_peak) == (rise > 0 and is_overtaken)

  // A tariff is never called flatter, or its peak lower, unless all of the day is below today's
  // peak.
  claim if result is :flatter | :second_peak | :new_lower_peak {
    every reading in @after.total { reading < @before.peak().watt_hours }
  }

  // Nor is it called flatter if some other time has overtaken the evening.
  claim if result is :flatter {
    every reading in @after.total { reading <= @after.evening_peak().watt_hours }
  }

  // Nor if the tariff has built a second peak, at any time of the day.
  claim if result is :flatter {
    every at in 0..day.quarters { not @is_second_peak(at) }
  }

  claim if result is :second_peak {
    any at in 0..day.quarters { @is_second_peak(at) }
  }

  // A lower peak is new unless it's the evening's and the tariff didn't raise it.
  claim if result is :flatter | :second_peak | :new_lower_peak {
    (result is :flatter | :second_peak)
      == (highest.watt_hours == @after.evening_peak().watt_hours
        and @after.total[highest.at] <= @before.total[highest.at])
  }

  peak = @after.peak()
  overtakes = peak.watt_hours > @after.evening_peak().watt_hours
  match peak_trend(@before.peak().watt_hours, peak.watt_hours) {
    :up => if overtakes { :new_higher_peak } else { :higher_evening }
    :level => if overtakes { :new_equal_peak } else { :no_better }
    :down if overtakes or peak.watt_hours > @before.total[peak.at] => :new_lower_peak
    :down => if @second_peak() is none { :flatter } else { :second_peak }
  }
}

// The time that the verdict is about.
pub fn Outcome.verdict_at(self) -> Quarter {
  claim if @verdict() is :second_peak {
    @is_highest_second_peak(result, day.quarters)
  } else {
    result == @after.peak().at
  }

  if @verdict() is not :second_peak { return @after.peak().at }
  @second_peak() else panic("the verdict found one")
}

fn Outcome.second_peak(self) -> Quarter? {
  claim match result {
    some(found) => @is_highest_second_peak(found, day.quarters)
    none => every at in 0..day.quarters { not @is_second_peak(at) }
  }

  (old_peak, evening) = (@before.peak().watt_hours, @after.evening_peak().watt_hours)
  var highest: Quarter? = none
  for at, reading in @after.total {
    // `highest` is the answer for the part of the day that's been looked at.
    invariant match highest {
      some(found) => @is_highest_second_peak(found, at)
      none => every other in 0..at { not @is_second_peak(other) }
    }

    if evening_start <= at < evening_end { continue }
    if (reading - @before.total[at]) * 10 < old_peak or reading * 5 < evening * 4 { continue }
    if highest is some(earlier) and @after.total[earlier] >= reading { continue }
    highest = at
  }

  highest
}

// A time outside the evening that the tariff raised by at least a tenth of today's peak, to at
// least four fifths of the new evening peak.
spec fn Outcome.is_second_peak(self, at: Quarter) -> Bool {
  (at < 18 * 4 or at >= 22 * 4)
    and (@after.total[at] - @before.total[at]) * 10 >= @before.peak().watt_hours
    and @after.total[at] * 5 >= @after.evening_peak().watt_hours * 4
}

// Whether it's the highest before `end`, and the earliest of any that are as high.
spec fn Outcome.is_highest_second_peak(self, at: Quarter, end: Int) -> Bool {
  require end <= day.quarters

  at < end and @is_second_peak(at) and every other in 0..end {
    if @is_second_peak(other) {
      @after.total[other] < @after.total[at]
        or (@after.total[other] == @after.total[at] and other >= at)
    }
  }
}

pub type Trend = down | level | up

// A change that would show as €0 a year counts as none.
pub fn trend_of(change: Int) -> Trend {
  claim (result is :down) == (change <= -500_000) and (result is :up) == (change >= 500_000)

  if change.abs() * 2 < micros_per_euro { :level } else if change < 0 { :down } else { :up }
}

// Two peaks that show as the same kilowatts are level.
pub fn peak_trend(before: Int, after: Int) -> Trend {
  rise = whole_kilowatts(after) - whole_kilowatts(before)
  if rise == 0 { :level } else if rise < 0 { :down } else { :up }
}

// Some bills, added up. For the whole town, `today` and `change` are the utility's revenue.
pub data Tally {
  households: Int,
  saving: Int,
  paying_more: Int,
  capped: Int,
  today: Int,
  change: Int,
  taken_off: Int,
}

pub fn Tally.of(bills: [Bill]) -> Tally {
  claim result.today == bills.sum(bill => bill.today)
    and result.change == bills.sum(bill => bill.change)
  claim result.saving == bills.count(bill => bill.change <= -500_000)
  claim result.paying_more == bills.count(bill => bill.change >= 500_000)
  claim result.capped == bills.count(bill => bill.taken_off > 0)
    and result.taken_off == bills.sum(bill => bill.taken_off)
  claim result.households == bills.size

  Tally {
    households: bills.size,
    saving: bills.count(bill => trend_of(bill.change) is :down),
    paying_more: bills.count(bill => trend_of(bill.change) is :up),
    capped: bills.count(bill => bill.taken_off > 0),
    today: bills.sum(bill => bill.today),
    change: bills.sum(bill => bill.change),
    taken_off: bills.sum(bill => bill.taken_off),
  }
}

pub fn Tally.average_change(self) -> Int {
  claim if @households > 0 { (@change - result * @households).abs() < @households }

  if @households == 0 { 0 } else { @change / @households }
}

pub fn Outcome.bills_of(self, group: Group) -> List<Bill> {
  @bills.filter(bill => bill.group == group)
}

// Puts the best off first.
pub fn ranked(bills: [Bill]) -> List<Bill> { bills.sorted_by(bill => bill.change) }
