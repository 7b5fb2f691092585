// Whether a figure has gone down or up, by as much as the page would show.
import ./rounding { whole_kilowatts }
import ./tariff { micros_per_euro }

pub type Trend = down | level | up

// A change that would show as €0 a year counts as none.
pub fn trend_of(change: Int) -> Trend {
  claim (result is :down) == (change <= -500_000) and (result is :up) == (change >= 500_000)

  if change.abs() * 2 < micros_per_euro { :level } else if change < 0 { :down } else { :up }
}

// Two peaks that show as the same kilowatts are level.
pub fn peak_trend(before: Int, after: Int) -> Trend {
  rise = whole_kilowatts(after) - whole_kilowatts(before)
  if rise == 0 { :level } else if rise < 0 { :down } else { :up }
}
