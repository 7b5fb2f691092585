// Whether a tariff flattens the evening peak, or makes a new or a second one.
import ./day { Quarter }
import ./demand { evening_end, evening_start }
import ./outcome { Outcome }
import ./rounding { whole_kilowatts }
import ./trend { peak_trend }

pub type Verdict =
  | no_better
  | flatter
  | second_peak
  | higher_evening
  | new_lower_peak
  | new_equal_peak
  | new_higher_peak

// A peak is new if it has overtaken the evening. One that's lower than today's is also new if the
// tariff raised it.
pub fn Verdict.of(outcome: Outcome) -> Verdict {
  spec highest = outcome.after.peak()
  spec rise =
    whole_kilowatts(highest.watt_hours) - whole_kilowatts(outcome.before.peak().watt_hours)
  spec is_overtaken = any reading in outcome.after.total {
    reading > outcome.after.evening_peak().watt_hours
  }

  // Lower, the same and higher go by the kilowatts that are shown.
  claim (result is :flatter | :second_peak | :new_lower_peak) == (rise < 0)
  claim (result is :no_better) == (rise == 0 and not is_overtaken)
  claim (result is :new_equal_peak) == (rise == 0 and is_overtaken)
  claim (result is :higher_evening) == (rise > 0 and not is_overtaken)
  claim (result is :new_higher_peak) == (rise > 0 and is_overtaken)

  // A tariff is never called flatter, or its peak lower, unless all of the day is below today's
  // peak.
  claim if result is :flatter | :second_peak | :new_lower_peak {
    every reading in outcome.after.total { reading < outcome.before.peak().watt_hours }
  }

  // Nor is it called flatter if some other time has overtaken the evening.
  claim if result is :flatter {
    every reading in outcome.after.total { reading <= outcome.after.evening_peak().watt_hours }
  }

  // Nor if the tariff has built a second peak, at any time of the day.
  claim if result is :flatter {
    every at in 0..day.quarters { not is_second_peak(outcome, at) }
  }

  claim if result is :second_peak {
    any at in 0..day.quarters { is_second_peak(outcome, at) }
  }

  // A lower peak is new unless it's the evening's and the tariff didn't raise it.
  claim if result is :flatter | :second_peak | :new_lower_peak {
    (result is :flatter | :second_peak)
      == (highest.watt_hours == outcome.after.evening_peak().watt_hours
        and outcome.after.total[highest.at] <= outcome.before.total[highest.at])
  }

  peak = outcome.after.peak()
  overtakes = peak.watt_hours > outcome.after.evening_peak().watt_hours
  match peak_trend(outcome.before.peak().watt_hours, peak.watt_hours) {
    :up => if overtakes { :new_higher_peak } else { :higher_evening }
    :level => if overtakes { :new_equal_peak } else { :no_better }
    :down if overtakes or peak.watt_hours > outcome.before.total[peak.at] => :new_lower_peak
    :down => if second_peak(outcome) is none { :flatter } else { :second_peak }
  }
}

// The time that the verdict is about.
pub fn time_of(outcome: Outcome) -> Quarter {
  claim if Verdict.of(outcome) is :second_peak {
    is_highest_second_peak(outcome, result, day.quarters)
  } else {
    result == outcome.after.peak().at
  }

  if Verdict.of(outcome) is not :second_peak { return outcome.after.peak().at }
  second_peak(outcome) else panic("the verdict found one")
}

fn second_peak(outcome: Outcome) -> Quarter? {
  claim match result {
    some(found) => is_highest_second_peak(outcome, found, day.quarters)
    none => every at in 0..day.quarters { not is_second_peak(outcome, at) }
  }

  (old_peak, evening) = (outcome.before.peak().watt_hours, outcome.after.evening_peak().watt_hours)
  var highest: Quarter? = none
  for at, reading in outcome.after.total {
    // `highest` is the answer for the part of the day that's been looked at.
    invariant match highest {
      some(found) => is_highest_second_peak(outcome, found, at)
      none => every other in 0..at { not is_second_peak(outcome, other) }
    }

    if evening_start <= at < evening_end { continue }
    rise = reading - outcome.before.total[at]
    if rise * 10 < old_peak or reading * 5 < evening * 4 { continue }
    if highest is some(earlier) and outcome.after.total[earlier] >= reading { continue }
    highest = at
  }

  highest
}

// A time outside the evening that the tariff raised by at least a tenth of today's peak, to at
// least four fifths of the new evening peak.
spec fn is_second_peak(outcome: Outcome, at: Quarter) -> Bool {
  (before, after) = (outcome.before, outcome.after)
  (at < 18 * 4 or at >= 22 * 4)
    and (after.total[at] - before.total[at]) * 10 >= before.peak().watt_hours
    and after.total[at] * 5 >= after.evening_peak().watt_hours * 4
}

// Whether it's the highest before `end`, and the earliest of any that are as high.
spec fn is_highest_second_peak(outcome: Outcome, at: Quarter, end: Int) -> Bool {
  require end <= day.quarters

  at < end and is_second_peak(outcome, at) and every other in 0..end {
    if is_second_peak(outcome, other) {
      outcome.after.total[other] < outcome.after.total[at]
        or (outcome.after.total[other] == outcome.after.total[at] and other >= at)
    }
  }
}
