// The parts that the charts of a day have in common. Shapes are drawn in their own units and
// stretched to fit, and the words are HTML, so that they keep their size on a phone.
import ../rules/day { Readings }
import ../rules/demand { Demand }
import ../rules/tariff { Tariff }
import ../words

// How far across a chart a time is, in percent.
pub fn across(quarters: Int) -> F64 { (F64(quarters) * 100.0 / F64(day.quarters)).round_to(3) }

// Outlines the readings with a step for each. Up is negative in SVG.
pub fn steps(readings: Readings) -> Text {
  var path = "M0 {-readings[0]}"
  for quarter, reading in readings { path.add("V{-reading}H{quarter + 1}") }
  path
}

// `top` is the reading that would reach the top of the chart.
pub view Layers(before: Readings, after: Demand, top: Int, label: Str) {
  live below_cars = List.filled_by(day.quarters, at => after.total[at] - after.cars[at])
  live below_washing = List.filled_by(day.quarters, at => @below_cars[at] - after.washing[at])

  <svg
    viewBox="0 {-top} {day.quarters} {top}"
    preserveAspectRatio="none"
    role="img"
    aria-label={label}
  >
    <path class="layer load-car" d="{steps(after.total)}V0H0Z"/>
    <path class="layer load-washer" d="{steps(@below_cars)}V0H0Z"/>
    <path class="layer load-base" d="{steps(@below_washing)}V0H0Z"/>
    <path class="today" d={steps(before)}/>
  </svg>
}

// Tints the chart by band, with each price above it.
pub view Bands(tariff: Tariff) {
  for stretch in tariff.dial.stretches() key stretch.start {
    for (start, length) in cut_at_midnight(stretch.start * 4, stretch.length * 4) key start {
      <div
        class="tint band-{stretch.band.name}"
        style.left="{across(start)}%"
        style.width="{across(length)}%"
      >
        <span><b>{words.price(tariff.price(stretch.band))}</b></span>
      </div>
    }
  }
}

// A chart ends at midnight, so what runs past that carries on from its left edge.
pub fn cut_at_midnight(start: Int, length: Int) -> List<(Int, Int)> {
  overrun = start + length - day.quarters
  if overrun > 0 { [(start, length - overrun), (0, overrun)] } else { [(start, length)] }
}

expect cut_at_midnight(88, 36) == [(88, 8), (0, 28)]
expect cut_at_midnight(88, 8) == [(88, 8)]

// `height` is how far up the chart it is, in percent.
pub view Gridline(height: F64, label: Str) {
  <div class="gridline" style.bottom="{height}%"><span>{label}</span></div>
}

pub view TimeAxis() {
  <div class="axis" aria-hidden="true">
    for hour in 0..=day.hours by 3 {
      <span style.left="{across(hour * 4)}%">{hour.zero_pad(2)}</span>
    }
  </div>
}
