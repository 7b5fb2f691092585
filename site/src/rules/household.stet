// A household, and what its meter reads through the day.
import ./day { Readings }
import ./run { Run }
import ./tariff { Rates, Tariff }

pub table Group | label: Str      | singular: Str {
  retirees      | "Retirees"      | "Retired"
  families      | "Families"      | "Family"
  night_workers | "Night workers" | "Night worker"
}

// Which time a household takes when several are equally cheap.
pub type Timing = nearest | staggered

pub data Household {
  key id: u16,
  name: Text,
  group: Group,
  // The lights, cooking and so on, which happen when they happen.
  base: Readings,
  runs: List<Run>,
  // The most power that its contract allows. An Italian meter cuts the supply above that.
  contract_watts: u16,
  is_flexible: Bool,
  // A saving smaller than this, in millionths of a euro, isn't worth moving a run for.
  least_saving: Size,
  timing: Timing,
}

pub fn Household.has_car(self) -> Bool { @runs.any(run => run.appliance is :car) }

// The most watt-hours that it may draw in a quarter of an hour.
pub fn Household.limit(self) -> Int {
  claim result * 4 <= @contract_watts < (result + 1) * 4

  @contract_watts / 4
}

pub spec fn Household.use_at(self, quarter: Int) -> Int {
  @base[quarter] + @runs.sum(run => run.use_at(quarter))
}

pub spec fn Household.energy(self) -> Int { @base.sum() + @runs.sum(run => run.energy()) }

pub fn Household.readings(self) -> Readings {
  claim every quarter in 0..day.quarters { result[quarter] == @use_at(quarter) }
  claim result.sum() == @energy()

  var readings: Readings = @base
  for run in @runs { run.add_to(edit readings) }
  readings
}

// A household is billed from its meter, which doesn't know one appliance from another.
pub spec fn Household.exact_cost(self, rates: Rates) -> Int {
  day.all_quarters().sum(at => @use_at(at) * rates[at])
}

pub fn Household.daily_cost(self, rates: Rates) -> Int {
  claim result == @exact_cost(rates)

  tariff.daily_cost(@readings(), rates)
}

// Before any cap, a year's bill is 365 metered days and 12 fees. A cent is 10,000 millionths of a
// euro.
pub spec fn Household.exact_uncapped_bill(self, charged: Tariff) -> Int {
  365 * @exact_cost(charged.quoted_rates()) + 12 * 10_000 * charged.fee.units
}

pub fn Household.uncapped_bill(self, charged: Tariff) -> Int {
  claim result == @exact_uncapped_bill(charged)

  charged.uncapped_bill(@daily_cost(charged.rates()))
}
