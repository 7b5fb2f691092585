// What a tariff charges. Bills are counted in millionths of a euro, which is what a watt-hour costs
// at a tenth of a cent for each kWh, so nothing is rounded until it's shown.
import json { Json }
import ./day { Readings }
import ./dial { Band, Dial }

pub const micros_per_euro = 1_000_000
pub const micros_per_cent = 10_000
pub const days_per_year = 365

pub type Cents = Decimal(1)
pub type Euros = Decimal(2)

pub const max_price: Cents = 80
pub const max_fee: Euros = 50
pub const max_cap = 100

// A price is for a kWh, and the fee is for a month.
pub type Price = Cents where 0 <= it <= max_price
pub type Fee = Euros where 0 <= it <= max_fee

// The most that a household's yearly bill may rise, as a percentage of its own bill today.
pub type Cap = Int where 0 <= it <= max_cap

pub data Prices { peak: Price, day: Price, sun: Price, night: Price }
pub Prices is Json

pub data Tariff { dial: Dial, prices: Prices, fee: Fee, cap: Cap? = none }
pub Tariff is Json

// What a watt-hour costs in each quarter of an hour. A browser multiplies u16s faster than Ints.
pub type Rates = List<u16> where it.size == day.quarters

// What everyone pays today, which each new tariff is measured against.
pub const flat = Tariff {
  dial: Dial.all_day(:day),
  prices: Prices { peak: 25, day: 25, sun: 25, night: 25 },
  fee: 10,
}

pub fn Tariff.price(self, band: Band) -> Price {
  match band {
    :peak => @prices.peak
    :day => @prices.day
    :sun => @prices.sun
    :night => @prices.night
  }
}

pub fn Tariff.set_price(edit self, band: Band, price: Price) {
  claim every other: Band {
    @price(other) == if other == band { price } else { (old self).price(other) }
  }

  claim @dial == old @dial and @fee == old @fee and @cap == old @cap

  match band {
    :peak => @prices.peak = price
    :day => @prices.day = price
    :sun => @prices.sun = price
    :night => @prices.night = price
  }
}

// The rates as the tariff quotes them. This leaves `price` alone, so that a slip there is caught.
pub spec fn Tariff.quoted_rates(self) -> Rates {
  day.all_quarters().map(quarter => match @dial.bands[quarter / 4] {
    :peak => u16(@prices.peak.units)
    :day => u16(@prices.day.units)
    :sun => u16(@prices.sun.units)
    :night => u16(@prices.night.units)
  })
}

pub fn Tariff.rates(self) -> Rates {
  claim result == @quoted_rates()
  claim every hour in 0..24 {
    every part in 0..4 { result[hour * 4 + part] == @price(@dial.bands[hour]).units }
  }

  List.filled_by(day.quarters, quarter => u16(@price(@dial.bands[quarter / 4]).units))
}

// What a day's readings cost, in numbers that can't overflow.
pub spec fn exact_cost(readings: Readings, rates: Rates) -> Int {
  day.all_quarters().sum(quarter => readings[quarter] * rates[quarter])
}

pub fn daily_cost(readings: Readings, rates: Rates) -> Int {
  claim result == exact_cost(readings, rates)

  var cost = 0
  for quarter in 0..day.quarters { cost += readings[quarter] * rates[quarter] }
  cost
}

// A year is the same day over and over, and twelve fees. This is before any cap.
pub fn Tariff.uncapped_bill(self, cost_per_day: Int) -> Int {
  cost_per_day * days_per_year + @fee.units * micros_per_cent * 12
}
