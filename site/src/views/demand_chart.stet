// The town's demand through the day, against today's.
import ../rules/day { Quarter }
import ../rules/outcome { Outcome }
import ../rules/tariff { Tariff }
import ../words
import ./plot { across }

// The lines across the chart are 200 kW apart, which is this many watt-hours in a quarter hour.
const grid_step = 50_000

pub view DemandChart(outcome: Outcome, tariff: Tariff) {
  var pointed_at: Quarter? = none
  live cursor: Quarter = @pointed_at else @peak.at

  // There's room above today's peak for a new one, so the scale seldom jumps during a drag.
  live peak = outcome.after.peak()
  live highest = max(outcome.before.peak().watt_hours * 5 / 4, @peak.watt_hours * 9 / 8)
  live top = @highest.ceil_div(grid_step / 2) * (grid_step / 2)

  fn height(watt_hours: Int) -> F64 { (F64(watt_hours) * 100.0 / F64(@top)).round_to(2) }

  fn point(event: PointerEvent) {
    @pointed_at = (event.x * F64(day.quarters) / event.width).to_int_clamped(0, day.quarters - 1)
  }

  fn press(event: KeyEvent) {
    @pointed_at = match event.key {
      "ArrowRight" | "ArrowUp" => day.quarter(@cursor + 1)
      "ArrowLeft" | "ArrowDown" => day.quarter(@cursor - 1)
      "Home" => 0
      "End" => day.quarters - 1
      else => return
    }

    event.prevent_default()
  }

  // To the keyboard, the chart is a slider that runs through the day.
  <div
    id="demand"
    class="chart"
    role="slider"
    tabindex="0"
    aria-label="Demand by time of day"
    aria-valuemin="0"
    aria-valuemax={day.quarters - 1}
    aria-valuenow={@cursor}
    aria-valuetext={spoken(outcome, @cursor)}
    on.pointermove={point(event)}
    on.click={point(event)}
    on.pointerleave={@pointed_at = none}
    on.focus={@pointed_at = @cursor}
    on.keydown={press(event)}
    on.blur={@pointed_at = none}
  >
    <plot.Bands tariff={tariff}/>
    for level in grid_step..@top by grid_step {
      <plot.Gridline height={height(level)} label={words.kilowatts(level)}/>
    }
    <plot.Layers
      before={outcome.before.total}
      after={outcome.after}
      top={@top}
      label="The town's demand through the day"
    />
    <plot.TimeAxis/>
    <div
      class="flag"
      style.left="{across(@peak.at)}%"
      style.bottom="{height(@peak.watt_hours)}%"
      style.translate="{-across(@peak.at)}%"
    >
      "{words.kilowatts(@peak.watt_hours)} at {words.time(@peak.at)}"
    </div>
    if @pointed_at is some(at) { <Readout outcome={outcome} at={at}/> }
  </div>
  <ul class="legend">
    <li class="load-base">"Lights, cooking, the rest"</li>
    <li class="load-washer">"Washing"</li>
    <li class="load-car">"Car charging"</li>
    <li class="line">"Today, on the flat price"</li>
  </ul>
}

view Readout(outcome: Outcome, at: Quarter) {
  <div class="cursor" style.left="{across(at)}%" style.width="{across(1)}%">
    <div id="readout" class.on-left={at > day.quarters / 2}>
      <strong>"{words.time(at)}–{words.time(at + 1)}"</strong>
      <p>"Today " <b>{words.kilowatts(outcome.before.total[at])}</b></p>
      <p>"This tariff " <b>{words.kilowatts(outcome.after.total[at])}</b></p>
      <p class="muted">"Washing " <b>{words.kilowatts(outcome.after.washing[at])}</b></p>
      <p class="muted">"Cars " <b>{words.kilowatts(outcome.after.cars[at])}</b></p>
    </div>
  </div>
}

// The readout, for a screen reader.
fn spoken(outcome: Outcome, at: Quarter) -> Text {
  (today, after) = (outcome.before, outcome.after)
  "{words.time(at)}: today {words.kilowatts(today.total[at])}, "
    + "this tariff {words.kilowatts(after.total[at])}, "
    + "washing {words.kilowatts(after.washing[at])}, cars {words.kilowatts(after.cars[at])}"
}
