// What the utility pays to supply the town. Like bills, costs are counted in millionths of a euro.
import json { Json }
import ./day { Hour, Readings }
import ./period { Period, join_alike }
import ./rounding { watt_hours_per_kilowatt }
import ./tariff { Cents, Tariff, days_per_year, micros_per_euro }

pub const max_power_cost: Cents = 80
pub const max_peak_cost = 500

// Power's cost is for a kWh. The peak's is in euros a year, for each kW of the day's peak.
pub type PowerCost = Cents where 0 <= it <= max_power_cost
pub type PeakCost = Int where 0 <= it <= max_peak_cost

pub data Costs { power: List<PowerCost>, peak: PeakCost } where power.size == day.hours
pub Costs is Json

pub const first_costs = Costs { power: List.filled_by(day.hours, first_power_cost), peak: 80 }

table first_power_cost(hour: Int) -> PowerCost {
  0..=5   => 10
  6..=9   => 13
  10..=15 => 8
  16..=17 => 12
  18..=21 => 17
  else    => 13
}

// A watt-hour at a tenth of a cent for each kWh costs a millionth of a euro.
pub spec fn Costs.exact_of_power(self, total: [Int]) -> Int {
  require total.size == day.quarters

  365 * day.all_quarters().sum(at => total[at] * @power[at / 4].units)
}

// A watt-hour in a quarter of an hour is 4 watts, and a watt at €1 a kW costs 1,000 millionths.
pub spec fn Costs.exact_of_peak(self, total: [Int]) -> Int {
  require total.size == day.quarters

  highest_of(total) * 4 * 1000 * @peak
}

spec fn highest_of(total: [Int]) -> Int {
  require total.size > 0
  claim any reading in total { reading == result }
  claim every reading in total { reading <= result }

  last = total[total.size - 1]
  if total.size == 1 { last } else { max(highest_of(total[..total.size - 1]), last) }
}

// What a year's power costs, if the town draws this every day.
pub fn Costs.of_power(self, total: Readings) -> Int {
  claim result == @exact_of_power(total)

  var cost = 0
  for at in 0..day.quarters { cost += total[at] * @power[at / 4].units }
  cost * days_per_year
}

pub fn Costs.of_peak(self, total: Readings) -> Int {
  claim result == @exact_of_peak(total)

  highest = total.max() else panic("a day has readings")
  highest * @peak * (micros_per_euro / watt_hours_per_kilowatt)
}

// The hours that a tariff sells below cost, by starting hour. A period may cross the tariff's
// bands.
pub fn Costs.periods_below_cost(self, charged: Tariff) -> List<Period> {
  claim every hour: Hour {
    (any loss in result { loss.covers(hour) })
      == (charged.quoted_rates()[hour * 4] < @power[hour].units)
  }

  is_below =
    List.filled_by(day.hours, hour => charged.price(charged.dial.bands[hour]) < @power[hour])
  join_alike(is_below).filter(alike => is_below[alike.start])
}
