// The answer in a sentence, and the five figures behind it, with what any cap does.
import icons { Icon }
import ../rules/cap_effect { CapEffect }
import ../rules/margin { Margin }
import ../rules/outcome { Outcome }
import ../rules/tally { Tally }
import ../rules/trend { peak_trend, trend_of }
import ../rules/verdict { Verdict }
import ../words

pub view Findings(outcome: Outcome, margin: Margin, cap: CapEffect?) {
  live old_peak = outcome.before.peak().watt_hours
  live old_evening = outcome.before.evening_peak().watt_hours
  live peak = outcome.after.peak()
  live town = Tally.of(outcome.bills)

  <h2 id="verdict" class="verdict-{Verdict.of(outcome).name}" aria-live="polite">
    match Verdict.of(outcome) {
      :no_better => <Icon name={icons.equal}/>
      :flatter => <Icon name={icons.trending_down}/>
      else => <Icon name={icons.triangle_alert}/>
    }
    {words.headline(outcome)}
  </h2>
  <dl class="figures">
    <PeakFigure
      id="evening-peak"
      label="Evening peak, 18–22"
      before={@old_evening}
      after={outcome.after.evening_peak().watt_hours}
    />
    <PeakFigure
      id="day-peak"
      label="Day's peak, at {words.time(@peak.at)}"
      before={@old_peak}
      after={@peak.watt_hours}
    />
    <div id="revenue">
      <dt>{gained_or_lost("Revenue", @town.change)}</dt>
      <dd class="figure">{words.signed_euros(@town.change)}</dd>
      <dd>"{words.signed_percent(@town.change, @town.today)} on {words.euros(@town.today)}"</dd>
    </div>
    <div id="margin">
      <dt>{gained_or_lost("Margin", margin.change)}</dt>
      <dd class="figure">{words.signed_euros(margin.change)}</dd>
      <dd>
        <span>"from {words.euros(margin.today)}"</span>
        " "
        <span>"to {words.euros(margin.today + margin.change)}"</span>
      </dd>
    </div>
    <div id="savers">
      <dt>"Households that save"</dt>
      <dd class="figure">"{@town.saving}" <small>" of {@town.households}"</small></dd>
      <dd>"{@town.paying_more.with_noun("pays", "pay")} more"</dd>
    </div>
  </dl>
  <div class="cap-line">
    if cap is some(effect) {
      <p id="capped">
        "Capped at +{effect.percent}%: {who_is_capped(effect)}. {effect_on_revenue(effect)}"
      </p>
    }
  </div>
}

fn who_is_capped(cap: CapEffect) -> Text {
  if cap.households == 0 { return "no households" }
  "{cap.households.with_noun("household", "households")}, with {words.euros(cap.taken_off)} a year taken off"
}

fn effect_on_revenue(cap: CapEffect) -> Text {
  match trend_of(cap.on_revenue) {
    :up => "The cap raises revenue by {words.euros(cap.on_revenue)}."
    :level => "The cap leaves revenue unchanged."
    :down => "The cap lowers revenue by {words.euros(-cap.on_revenue)}."
  }
}

fn gained_or_lost(what: Str, change: Int) -> Text {
  match trend_of(change) {
    :up => "{what} gained a year"
    :level => "{what} unchanged"
    :down => "{what} lost a year"
  }
}

// On a phone the findings are out of sight while the tariff is edited, so this goes by the clock.
pub view Glance(outcome: Outcome, margin: Margin) {
  town = Tally.of(outcome.bills)

  <p id="glance" class="verdict-{Verdict.of(outcome).name}">
    "{words.headline(outcome)} Revenue: {words.signed_percent(town.change, town.today)}. "
    <span>"Margin: {words.signed_euros(margin.change)}."</span>
  </p>
}

view PeakFigure(label: Str, before: Int, after: Int, ...div) {
  trend = peak_trend(before, after)

  <div ...>
    <dt>{label}</dt>
    <dd class="figure">{words.kilowatts(after)}</dd>
    <dd class.trend-down={trend is :down} class.trend-up={trend is :up}>
      "{words.signed_percent(after - before, before)} on {words.kilowatts(before)}"
    </dd>
  </div>
}
