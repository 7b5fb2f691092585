// A slider and a field for each band's price, and for the fixed fee, and a field for the cap.
import ../rules/balance { Obstacle }
import ../rules/dial { Stretch }
import ../rules/goal { Held }
import ../rules/lever { Lever }
import ../rules/tariff { Cents, Euros, max_cap }
import ../typing { SliderWithField }
import ../words
import ../workbench
import ./number_field { NumberField }

pub view Prices() {
  live has_cap = workbench.tariff.cap is not none

  <div class="levers">
    for lever in Lever.all { <LeverRow lever={lever}/> }
    <CapRow cap={workbench.tariff.cap}/>
  </div>
  <label class="balancer">
    "Hold at today's"
    <select value={workbench.held} on.change={workbench.hold(value)}>
      for held in Held.all { <option value={held.name}>{held.label}</option> }
    </select>
  </label>
  <label class="balancer">
    "Break even by adjusting"
    <select
      disabled={@has_cap}
      value={workbench.balancer}
      on.change={workbench.set_balancer(value)}
    >
      <option value="">"Nothing"</option>
      for lever in Lever.all { <option value={lever.name}>{lever.label}</option> }
    </select>
  </label>
  <p class="hint" role="status">
    if @has_cap { "Remove the cap to break even." }
  </p>
  if workbench.balancer is some(lever) and workbench.obstacle is some(obstacle) {
    <p class="alert warning" role="status">{explain(obstacle, lever, workbench.held)}</p>
  }
}

fn explain(obstacle: Obstacle, lever: Lever, held: Held) -> Text {
  match obstacle {
    :has_no_hours => "{lever.label} applies to no hours, so it can't change {held.name}."
    :short_at_highest => "{lever.label} is at its limit, and {held.name} still falls short."
    :over_at_zero => "{lever.label} is at zero, and {held.name} is still above today's."
  }
}

view LeverRow(lever: Lever) {
  live is_following = workbench.balancer == lever
  live setting = lever.setting(workbench.tariff)
  live stretches = workbench.tariff.dial.stretches().filter(stretch => stretch.band == lever.band)

  fn enter(typed: Int) {
    workbench.slide(lever, typed)
    workbench.finish_gesture()
  }

  <SliderWithField id="lever-{lever.name}" class="lever band-{lever.name}">
    <div class="name">
      if lever.band is some(band) {
        <strong>{band.label}</strong>
        <small>{describe_hours(@stretches)}</small>
      } else {
        <strong>{lever.label}</strong>
      }
    </div>
    // A slide gets no change event if it's interrupted, or if it ends where it began.
    <input
      disabled={@is_following}
      type="range"
      aria-label="{lever.label} slider"
      aria-valuetext={words.setting(lever, @setting)}
      min="0"
      max={lever.highest()}
      step={if lever is :fee { 25 } else { 5 }}
      value={@setting}
      on.input={workbench.slide(lever, value)}
      on.change={workbench.finish_gesture()}
      on.pointerup={workbench.finish_gesture()}
      on.pointercancel={workbench.finish_gesture()}
    />
    <NumberField
      is_disabled={@is_following}
      label={lever.label}
      amount={
        if lever is :fee { :euros(Euros.units(@setting)) } else { :cents(Cents.units(@setting)) }
      }
      highest={lever.highest()}
      on.enter={enter(value)}
    />
    <small>
      if lever is :fee { "€/month" } else { "c/kWh" }
    </small>
  </SliderWithField>
}

view CapRow(cap: Int?) {
  <div class="cap">
    <div class="name">
      <strong>"Cap on rises"</strong><small>"in any household's yearly bill"</small>
    </div>
    <NumberField
      label="Cap on rises"
      amount={:percent(cap)}
      highest={max_cap}
      on.enter={workbench.set_cap(value)}
      on.clear={workbench.set_cap(none)}
    />
    <small>"%"</small>
  </div>
}

// There's only room to list two stretches.
fn describe_hours(stretches: [Stretch]) -> Text {
  match stretches.size {
    0 => "no hours"
    1..=2 => stretches.map(stretch => words.hours(stretch.period())).join(", ")
    else => "{stretches.sum(stretch => stretch.length)} hours"
  }
}
