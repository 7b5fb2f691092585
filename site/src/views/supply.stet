// What the utility pays to supply the town, and what the tariff does to that.
import browser
import widgets/dialog
import widgets/toasts
import ../rules/costs { first_costs, max_peak_cost, max_power_cost }
import ../rules/day { Hour }
import ../rules/margin { Margin }
import ../rules/pasting { Refusal }
import ../rules/tariff { Cents }
import ../words
import ../workbench
import ./cost_chart { CostChart }
import ./number_field { NumberField }

pub view Supply() {
  <section id="costs" class="panel">
    <header>
      <hgroup>
        <h2>"Costs and margin"</h2>
        <p>
          "The margin is revenue, less what the utility pays to supply the town. These costs apply to every tariff."
        </p>
      </hgroup>
      <button on.click={ask_to_restore()}>"Restore the first costs"</button>
    </header>
    <Parts margin={workbench.margin}/>
    <CostChart costs={workbench.costs} tariff={workbench.tariff}/>
    <fieldset>
      <legend>"Power, in cents a kWh"</legend>
      <div class="hours">
        for hour, cost in workbench.costs.power key hour { <PowerField hour={hour} cost={cost}/> }
      </div>
      <input
        class="paste"
        aria-label="Paste all 24 costs"
        placeholder="Or paste all 24 here, from 00:00 on"
        value=""
        on.paste={paste(event)}
        on.change={use_all(value)}
      />
    </fieldset>
    <PeakField cost={workbench.costs.peak}/>
  </section>
}

action ask_to_restore() {
  skip if running

  if workbench.costs == first_costs { return }
  is_agreed = await dialog.confirm(
    "Restore the first costs?",
    detail: "Your own costs will be lost. This can't be undone.",
    accept: "Restore",
    is_destructive: true,
  )
  if is_agreed { workbench.restore_first_costs() }
}

fn paste(event: TextEvent) {
  event.prevent_default()
  use_all(event.text)
}

fn use_all(text: Str) {
  power = pasting.power_costs(text) catch refusal {
    toasts.show("{explain(refusal)} Nothing was changed.", kind: :warning)
    return
  }

  workbench.set_power_costs(power)
}

fn explain(refusal: Refusal) -> Text {
  match refusal {
    :not_a_number(entry) => "{quoted(entry)} isn't a number."
    :out_of_range(entry) => "{quoted(entry)} isn't from 0 to {words.price(max_power_cost)}."
    :wrong_count(count) => "That has {count.with_noun("number", "numbers")}, and a day needs 24."
  }
}

fn quoted(entry: Str) -> Text {
  if entry.char_count() > 30 { "“{entry.first_chars(30)}…”" } else { "“{entry}”" }
}

view Parts(margin: Margin) {
  <dl id="margin-parts">
    <div><dt>"Change in revenue"</dt><dd>{words.signed_euros(margin.revenue)}</dd></div>
    <div><dt>"Change in power cost"</dt><dd>{words.signed_euros(margin.power_cost)}</dd></div>
    <div><dt>"Change in peak cost"</dt><dd>{words.signed_euros(margin.peak_cost)}</dd></div>
    <div class="total"><dt>"Change in margin"</dt><dd>{words.signed_euros(margin.change)}</dd></div>
  </dl>
}

view PowerField(hour: Hour, cost: Cents) {
  var pastes = 0

  // A new key replaces the field, or else what was half typed in it might outlast the paste.
  fn paste_if_several(event: TextEvent) {
    if pasting.entries(event.text).size <= 1 { return }
    paste(event)
    @pastes += 1
    Window.focus("cost-{hour}")
  }

  <label on.paste={paste_if_several(event)}>
    <small>{words.time(hour * 4)}</small>
    <NumberField
      id="cost-{hour}"
      key={@pastes}
      label="Cost at {words.time(hour * 4)}"
      amount={:cents(cost)}
      highest={max_power_cost.units}
      on.enter={workbench.set_power_cost(hour, Cents.units(value))}
    />
  </label>
}

view PeakField(cost: Int) {
  <label class="peak">
    <strong>"Peak cost"</strong>
    <NumberField
      label="Peak cost"
      amount={:whole_euros(cost)}
      highest={max_peak_cost}
      on.enter={workbench.set_peak_cost(value)}
    />
    <small>"€ a year for each kW of the day's peak"</small>
  </label>
}
