// Some hours in a row, which may run past midnight.
import ./day { Hour }

pub type Length = Int where 0 <= it <= day.hours

pub data Period { start: Hour, length: Length }

pub fn Period.end(self) -> Hour { day.hour(@start + @length) }

pub fn Period.covers(self, hour: Hour) -> Bool { day.hour(hour - @start) < @length }

// Given a value for each hour, this joins the hours that are alike into the longest periods. They
// go by starting hour, so one that passes midnight comes last.
pub fn join_alike<T: Equal>(hourly: [T]) -> List<Period> {
  require hourly.size == day.hours

  // Every hour is in exactly one period, and is like that period's first.
  claim every hour: Hour { result.count(period => period.covers(hour)) == 1 }
  claim every period in result { is_alike(hourly, period) }

  first = first_change(hourly)
  var periods = List<Period>(), done = 0
  while done < day.hours {
    invariant every hour: Hour {
      periods.count(period => period.covers(hour))
        == if day.hour(hour - first) < done { 1 } else { 0 }
    }

    period = alike_from(hourly, day.hour(first + done), day.hours - done)
    periods.push(period)
    done += period.length
  }

  periods
}

spec fn is_alike<T: Equal>(hourly: [T], period: Period) -> Bool {
  every hour: Hour {
    if period.covers(hour) { hourly[hour] == hourly[period.start] }
  }
}

fn first_change<T: Equal>(hourly: [T]) -> Hour {
  for hour in 0..day.hours {
    if hourly[hour] != hourly[day.hour(hour - 1)] { return hour }
  }

  0
}

fn alike_from<T: Equal>(hourly: [T], start: Hour, longest: Length) -> Period {
  require hourly.size == day.hours and longest >= 1
  claim result.start == start and 1 <= result.length <= longest
  claim is_alike(hourly, result)

  var length = 1
  while length < longest and hourly[day.hour(start + length)] == hourly[start] { length += 1 }
  Period { start, length }
}
