// Shapes for a 24-hour clock that's centered on the origin, with midnight at the top.
import ../rules/day { Readings }

const degrees_per_hour = 15.0

pub fn point(time: F64, radius: F64) -> (F64, F64) {
  angle = (time * degrees_per_hour).to_radians()
  ((radius * angle.sin()).round_to(2), (-radius * angle.cos()).round_to(2))
}

pub fn time_at(x: F64, y: F64) -> F64 {
  (x.atan2(-y).to_degrees() / degrees_per_hour).floor_mod(24.0)
}

fn written(time: F64, radius: F64) -> Text {
  (x, y) = point(time, radius)
  "{x} {y}"
}

// One hour's piece of a ring.
pub fn wedge(hour: Int, inner: F64, outer: F64) -> Text {
  (start, end) = (F64(hour), F64(hour + 1))
  rim = "M{written(start, outer)}A{outer} {outer} 0 0 1 {written(end, outer)}"
  "{rim}L{written(end, inner)}A{inner} {inner} 0 0 0 {written(start, inner)}Z"
}

// A day's readings as a loop, which runs from `inner` for nothing out to `outer` for `top`.
pub fn curve(readings: Readings, top: Int, inner: F64, outer: F64) -> Text {
  points = List.filled_by(day.quarters, quarter => {
    written((F64(quarter) + 0.5) / 4.0, inner + (outer - inner) * F64(readings[quarter]) / F64(top))
  })

  "M{points.join("L")}Z"
}

expect point(0.0, 10.0) == (0.0, -10.0) and point(6.0, 10.0) == (10.0, 0.0)
expect time_at(-3.0, 0.0).is_near(18.0, 0.001) and time_at(1.0, -1.0).is_near(3.0, 0.001)
