// One run of an appliance, such as a wash or a night's charging.
import ./day { Quarter, Readings }
import ./tariff { Rates }

pub table Appliance | label: Str {
  washer            | "Washing machine"
  dishwasher        | "Dishwasher"
  car               | "Car charger"
}

// A run has one program and one start, so there's no way to write one that's in pieces.
pub data Run {
  appliance: Appliance,
  // The watt-hours that it draws in each quarter of an hour, from start to finish.
  program: List<u16>,
  // It starts `delay` quarters after the earliest time that suits its household, and can't wait
  // for more than `longest_delay`.
  earliest: Quarter,
  delay: Quarter,
  longest_delay: Quarter,
} where delay <= longest_delay and longest_delay + program.size <= day.quarters

pub fn Run.start(self) -> Quarter { day.quarter(@earliest + @delay) }

pub spec fn Run.energy(self) -> Int { @program.sum(drawn => Int(drawn)) }

// The watt-hours that it draws at a time of day.
pub spec fn Run.use_at(self, quarter: Int) -> Int { @partial_use_at(quarter, @program.size) }

// The same, counting only the first `steps` of its program.
pub spec fn Run.partial_use_at(self, quarter: Int, steps: Int) -> Int {
  step = (quarter - @start()).floor_mod(day.quarters)
  if step < min(steps, @program.size) { Int(@program[step]) } else { 0 }
}

pub fn Run.add_to(self, edit readings: Readings) {
  claim every quarter in 0..day.quarters {
    readings[quarter] == (old readings)[quarter] + @use_at(quarter)
  }

  claim readings.sum() == old readings.sum() + @energy()

  for step, drawn in @program { readings[day.quarter(@start() + step)] += drawn }
}

pub fn Run.remove_from(self, edit readings: Readings) {
  claim every quarter in 0..day.quarters {
    readings[quarter] == (old readings)[quarter] - @use_at(quarter)
  }

  for step, drawn in @program { readings[day.quarter(@start() + step)] -= drawn }
}

// What it would cost if it started after this delay, in numbers that can't overflow.
pub spec fn Run.exact_cost(self, delay: Int, rates: Rates) -> Int {
  range_list(0, @program.size)
    .sum(step => Int(@program[step]) * rates[(@earliest + delay + step) % day.quarters])
}

pub fn Run.cost_after(self, delay: Quarter, rates: Rates) -> Int {
  claim result == @exact_cost(delay, rates)

  var cost = 0
  for step, drawn in @program {
    cost += Int(drawn) * rates[(@earliest + delay + step) % day.quarters]
  }

  cost
}

pub fn Run.cost(self, rates: Rates) -> Int { @cost_after(@delay, rates) }

// Whether it would stay within `limit`, on top of what else is drawn, if it started after this
// delay.
pub spec fn Run.would_fit(self, delay: Int, others: Readings, limit: Int) -> Bool {
  every step, drawn in @program {
    others[(@earliest + delay + step) % day.quarters] + drawn <= limit
  }
}

pub fn Run.fits_after(self, delay: Quarter, others: Readings, limit: Int) -> Bool {
  claim result == @would_fit(delay, others, limit)

  for step, drawn in @program {
    if others[(@earliest + delay + step) % day.quarters] + drawn > limit { return false }
  }

  true
}
