// What many households draw together.
import ./day { Quarter, Readings }
import ./household { Household }

// The evening peak is the highest demand from 18:00 to 22:00.
pub const evening_start = 18 * 4
pub const evening_end = 22 * 4

// `total` includes the washing and the cars.
pub data Demand { total: Readings, washing: Readings, cars: Readings }

pub data Peak { at: Quarter, watt_hours: Int }

pub fn Demand.of(homes: [Household]) -> Demand {
  claim result.total.sum() == homes.sum(home => home.energy())

  var total: Readings = day.no_readings()
  var washing: Readings = day.no_readings(), cars: Readings = day.no_readings()
  for home in homes {
    add(edit total, home.readings())
    for run in home.runs {
      match run.appliance {
        :washer | :dishwasher => run.add_to(edit washing)
        :car => run.add_to(edit cars)
      }
    }
  }

  Demand { total, washing, cars }
}

fn add(edit total: Readings, readings: Readings) {
  claim total.sum() == old total.sum() + readings.sum()

  for quarter, reading in readings { total[quarter] += reading }
}

pub fn Demand.peak(self) -> Peak { @peak_between(0, day.quarters) }

pub fn Demand.evening_peak(self) -> Peak { @peak_between(evening_start, evening_end) }

fn Demand.peak_between(self, start: Quarter, end: Int) -> Peak {
  require start < end <= day.quarters
  claim start <= result.at < end and result.watt_hours == @total[result.at]
  claim every quarter in start..end { @total[quarter] <= result.watt_hours }

  var at: Quarter = start
  for quarter in start..end {
    if @total[quarter] > @total[at] { at = quarter }
  }

  Peak { at, watt_hours: @total[at] }
}
