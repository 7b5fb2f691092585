// What many households draw together.
import ./day { Quarter, Readings }
import ./household { Household }
import ./run { Run }

// The evening peak is the highest demand from 18:00 to 22:00.
pub const evening_start = 18 * 4
pub const evening_end = 22 * 4

// `total` includes the washing and the cars.
pub data Demand { total: Readings, washing: Readings, cars: Readings }

pub data Peak { at: Quarter, watt_hours: Int }

// Whether each quarter of an hour has just what these homes draw then.
pub spec fn Demand.is_drawn_by(self, homes: [Household]) -> Bool {
  every at in 0..day.quarters {
    @total[at] == homes.sum(home => home.use_at(at))
      and @washing[at] == homes.sum(home => home.runs.sum(run => washing_at(run, at)))
      and @cars[at] == homes.sum(home => home.runs.sum(run => charging_at(run, at)))
  }
}

spec fn washing_at(run: Run, at: Int) -> Int {
  if run.appliance is :washer | :dishwasher { run.use_at(at) } else { 0 }
}

spec fn charging_at(run: Run, at: Int) -> Int {
  if run.appliance is :car { run.use_at(at) } else { 0 }
}

pub fn Demand.of(homes: [Household]) -> Demand {
  claim result.is_drawn_by(homes)
  claim result.total.sum() == homes.sum(home => home.energy())

  var total: Readings = day.no_readings()
  var washing: Readings = day.no_readings(), cars: Readings = day.no_readings()
  for home in homes {
    add(edit total, home.readings())
    add_runs(edit washing, edit cars, home.runs)
  }

  Demand { total, washing, cars }
}

pub fn add(edit total: Readings, readings: Readings) {
  claim every at in 0..day.quarters { total[at] == (old total)[at] + readings[at] }
  claim total.sum() == old total.sum() + readings.sum()

  for quarter, reading in readings { total[quarter] += reading }
}

fn add_runs(edit washing: Readings, edit cars: Readings, runs: [Run]) {
  claim every at in 0..day.quarters {
    washing[at] == (old washing)[at] + runs.sum(run => washing_at(run, at))
      and cars[at] == (old cars)[at] + runs.sum(run => charging_at(run, at))
  }

  for run in runs {
    match run.appliance {
      :washer | :dishwasher => run.add_to(edit washing)
      :car => run.add_to(edit cars)
    }
  }
}

pub fn Demand.peak(self) -> Peak {
  claim @is_first_highest(result, 0, 24 * 4)

  @peak_between(0, day.quarters)
}

pub fn Demand.evening_peak(self) -> Peak {
  claim @is_first_highest(result, 18 * 4, 22 * 4)

  @peak_between(evening_start, evening_end)
}

spec fn Demand.is_first_highest(self, peak: Peak, start: Int, end: Int) -> Bool {
  start <= peak.at < end
    and peak.watt_hours == @total[peak.at]
    and (every quarter in start..end { @total[quarter] <= peak.watt_hours })
    and every quarter in start..peak.at { @total[quarter] < peak.watt_hours }
}

fn Demand.peak_between(self, start: Quarter, end: Int) -> Peak {
  require start < end <= day.quarters
  claim @is_first_highest(result, start, end)

  var at: Quarter = start
  for quarter in start..end {
    if @total[quarter] > @total[at] { at = quarter }
  }

  Peak { at, watt_hours: @total[at] }
}
