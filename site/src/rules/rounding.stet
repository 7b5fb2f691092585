// How amounts are rounded to be shown. The verdict goes by the same kilowatts as the figures do.

// A half rounds away from zero, so that a gain and the same loss look alike.
pub fn rounded(amount: Int, unit: Int) -> Int {
  spec excess = if amount < 0 { amount - result * unit } else { result * unit - amount }
  claim if unit > 0 { -unit < excess * 2 <= unit }

  size = (amount.abs() * 2 + unit) / (unit * 2)
  if amount < 0 { -size } else { size }
}

// A kilowatt draws this much in a quarter of an hour.
pub const watt_hours_per_kilowatt = 250

pub fn whole_kilowatts(watt_hours: Int) -> Int {
  claim if watt_hours >= 0 { result * 1000 - 500 <= watt_hours * 4 < result * 1000 + 500 }

  rounded(watt_hours, watt_hours_per_kilowatt)
}
