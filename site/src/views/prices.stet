// A slider and a field for each band's price, and for the fixed fee.
import widgets/toasts
import ../rules/lever { Lever }
import ../rules/tariff { Cents, Euros }
import ../words
import ../workbench

pub view Prices() {
  <div class="levers">
    for lever in Lever.all { <LeverRow lever={lever}/> }
  </div>
}

view LeverRow(lever: Lever) {
  live setting = lever.setting(workbench.tariff)
  live stretches = workbench.tariff.dial.stretches().filter(stretch => stretch.band == lever.band)

  fn enter(typed: Int) {
    if 0 <= typed <= lever.highest() {
      workbench.slide(lever, typed)
      workbench.finish_gesture()
    } else {
      toasts.show(
        "{lever.label} can be from 0 to {words.setting(lever, lever.highest())}.",
        kind: :warning,
      )
    }
  }

  <div id="lever-{lever.name}" class="lever band-{lever.name}">
    <div class="name">
      if lever.band is some(band) {
        hours = if @stretches.is_empty() {
          "no hours"
        } else {
          @stretches.map(words.hours).join(", ")
        }
        <strong>{band.label}</strong>
        <small title={hours}>{hours}</small>
      } else {
        <strong>{lever.label}</strong>
      }
    </div>
    <input
      type="range"
      aria-label="{lever.label} slider"
      aria-valuetext={words.setting(lever, @setting)}
      min="0"
      max={lever.highest()}
      step={if lever is :fee { 25 } else { 5 }}
      value={@setting}
      on.input={workbench.slide(lever, value)}
      on.change={workbench.finish_gesture()}
    />
    if lever.band is some(band) {
      <input
        class="amount"
        inputmode="decimal"
        aria-label={lever.label}
        value={Cents.units(@setting)}
        on.change={enter(value.units)}
      />
      <small>"c/kWh"</small>
    } else {
      <input
        class="amount"
        inputmode="decimal"
        aria-label={lever.label}
        value={Euros.units(@setting)}
        on.change={enter(value.units)}
      />
      <small>"€/month"</small>
    }
  </div>
}
