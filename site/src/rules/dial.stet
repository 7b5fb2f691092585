// Which price band each hour of the day is in.
import json { Json }
import ./day { Hour }
import ./period { Length, Period, join_alike }

pub table Band | label: Str {
  peak         | "Peak"
  day          | "Day"
  sun          | "Sun"
  night        | "Night"
}

pub Band is Json

// There's one place for each hour, so no hour can be left out or be in two bands.
pub data Dial { bands: List<Band> } where bands.size == day.hours
pub Dial is Json

// A period whose hours share a band.
pub data Stretch { band: Band, start: Hour, length: Length }

pub fn Stretch.period(self) -> Period { Period { start: @start, length: @length } }

pub fn Stretch.covers(self, hour: Hour) -> Bool { @period().covers(hour) }

pub fn Dial.all_day(band: Band) -> Dial { Dial { bands: List.filled(day.hours, band) } }

pub fn Dial.band_at(self, hour: Int) -> Band { @bands[day.hour(hour)] }

// Whether one band ends and another begins as this hour strikes.
pub fn Dial.has_edge(self, hour: Hour) -> Bool { @band_at(hour - 1) != @band_at(hour) }

// The arcs that the clock shows, beginning at the day's first edge.
pub fn Dial.stretches(self) -> List<Stretch> {
  // Every hour is in exactly one arc, and that arc has the hour's own band.
  claim every hour: Hour { result.count(stretch => stretch.covers(hour)) == 1 }
  claim every stretch in result {
    every hour: Hour {
      if stretch.covers(hour) { stretch.band == @bands[hour] }
    }
  }

  join_alike(@bands)
    .map(alike => Stretch { band: @bands[alike.start], start: alike.start, length: alike.length })
}

pub fn Dial.painted(self, stretch: Stretch) -> Dial {
  claim every hour: Hour {
    result.bands[hour] == if stretch.covers(hour) { stretch.band } else { @bands[hour] }
  }

  Dial {
    bands: List.filled_by(day.hours, hour => if stretch.covers(hour) {
      stretch.band
    } else {
      @bands[hour]
    }),
  }
}

// Moves an edge clockwise, or back if `hours` is negative. The band behind it takes over every
// hour that it passes.
pub fn Dial.with_edge_moved(self, edge: Hour, hours: Int) -> Dial {
  length = min(hours.abs(), day.hours)
  if hours > 0 {
    @painted(Stretch { band: @band_at(edge - 1), start: edge, length })
  } else {
    @painted(Stretch { band: @band_at(edge), start: day.hour(edge - length), length })
  }
}

// Carries a whole stretch round the clock. The band behind it fills the hours that it leaves.
pub fn Dial.with_stretch_moved(self, stretch: Stretch, hours: Int) -> Dial {
  trailing_edge = if hours > 0 { stretch.start } else { stretch.period().end() }
  closed_up = @with_edge_moved(trailing_edge, hours.clamp(-stretch.length, stretch.length))
  closed_up.painted(Stretch { ..stretch, start: day.hour(stretch.start + hours) })
}
