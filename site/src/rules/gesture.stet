// A drag round the clock. Times here are hours after midnight, with a fraction.
import ./day { Hour }
import ./dial { Band, Dial, Stretch }

// A press this near to an edge takes hold of it.
const edge_reach = 0.4

type Grip = edge(Hour) | stretch(Stretch) | brush(Band)

// The dial is always worked out afresh from how it was `before`, so dragging back restores whatever
// was run over. `to` doesn't wrap at midnight, so it shows which way round the pointer went.
pub type Drag { pub readonly before: Dial, grip: Grip, from: F64, to: F64 }

pub fn Drag.new(take dial: Dial, time: F64, brush: Band?) -> Drag {
  grip = if brush is some(band) { Grip.brush(band) } else { grip_at(dial, time) }
  Drag { before: dial, grip, from: time, to: time }
}

fn grip_at(dial: Dial, time: F64) -> Grip {
  nearest = day.hour(whole_hours(time + 0.5))
  if dial.has_edge(nearest) and (time - time.round()).abs() <= edge_reach { return :edge(nearest) }
  hour = day.hour(whole_hours(time))
  :stretch(
    dial.stretches().first_where(arc => arc.covers(hour)) else panic("every hour has an arc")
  )
}

pub fn Drag.move_to(edit self, time: F64) {
  shorter_way = (time - @to + 12.0).floor_mod(24.0) - 12.0
  @to += shorter_way
}

pub fn Drag.dial(self) -> Dial {
  match @grip {
    :edge(edge) => @before.with_edge_moved(edge, whole_hours(@to + 0.5) - whole_hours(@from + 0.5))
    :stretch(stretch) => @before.with_stretch_moved(stretch, whole_hours(@to - @from + 0.5))
    :brush(band) => {
      (first, last) = (whole_hours(min(@from, @to)), whole_hours(max(@from, @to)))
      @before.painted(Stretch {
        band,
        start: day.hour(first),
        length: min(last - first + 1, day.hours),
      })
    }
  }
}

fn whole_hours(time: F64) -> Int { time.floor().to_int_clamped() }
