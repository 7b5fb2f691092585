// The five numbers in a tariff, seen alike, so that any of them can be traded against the others.
import json { Json }
import ./dial { Band }
import ./tariff { Cents, Euros, Prices, Tariff, max_fee, max_price }

pub table Lever | band: Band? | label: Str {
  peak          | :peak       | "Peak price"
  day           | :day        | "Day price"
  sun           | :sun        | "Sun price"
  night         | :night      | "Night price"
  fee           | none        | "Fixed fee"
}

pub Lever is Json

// A setting counts tenths of a cent for a price, and cents for the fee.
pub fn Lever.setting(self, tariff: Tariff) -> Int {
  if @band is some(band) { tariff.price(band).units } else { tariff.fee.units }
}

pub fn Lever.highest(self) -> Int {
  if self is :fee { max_fee.units } else { max_price.units }
}

// The tariff with this lever at a setting.
pub spec fn Lever.applied(self, tariff: Tariff, setting: Int) -> Tariff {
  require 0 <= setting <= @highest()

  prices = tariff.prices
  match self {
    :peak => Tariff { ..tariff, prices: Prices { ..prices, peak: Cents.units(setting) } }
    :day => Tariff { ..tariff, prices: Prices { ..prices, day: Cents.units(setting) } }
    :sun => Tariff { ..tariff, prices: Prices { ..prices, sun: Cents.units(setting) } }
    :night => Tariff { ..tariff, prices: Prices { ..prices, night: Cents.units(setting) } }
    :fee => Tariff { ..tariff, fee: Euros.units(setting) }
  }
}

pub fn Lever.set_in(self, take tariff: Tariff, setting: Int) -> Tariff {
  require 0 <= setting <= @highest()
  claim result == @applied(old tariff, setting)
  claim result.dial == old tariff.dial
  claim every lever: Lever {
    lever.setting(result) == if lever == self { setting } else { lever.setting(old tariff) }
  }

  if @band is some(band) {
    tariff.set_price(band, Cents.units(setting))
  } else {
    tariff.fee = Euros.units(setting)
  }

  tariff
}
