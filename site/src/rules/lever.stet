// The five numbers in a tariff, seen alike, so that any of them can be traded against the others.
import json { Json }
import ./dial { Band }
import ./tariff { Cents, Euros, Tariff, max_fee, max_price }

pub table Lever | band: Band? | label: Str {
  peak          | :peak       | "Peak price"
  day           | :day        | "Day price"
  sun           | :sun        | "Sun price"
  night         | :night      | "Night price"
  fee           | none        | "Fixed fee"
}

pub Lever is Json

// A setting counts tenths of a cent for a price, and cents for the fee.
pub fn Lever.setting(self, tariff: Tariff) -> Int {
  if @band is some(band) { tariff.price(band).units } else { tariff.fee.units }
}

pub fn Lever.highest(self) -> Int {
  if self is :fee { max_fee.units } else { max_price.units }
}

pub fn Lever.set_in(self, take tariff: Tariff, setting: Int) -> Tariff {
  require 0 <= setting <= @highest()
  claim result.dial == old tariff.dial
  claim every lever: Lever {
    lever.setting(result) == if lever == self { setting } else { lever.setting(old tariff) }
  }

  if @band is some(band) {
    tariff.set_price(band, Cents.units(setting))
  } else {
    tariff.fee = Euros.units(setting)
  }

  tariff
}
