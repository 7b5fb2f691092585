// One household's day: what it moved, what it didn't, and why.
import ../rules/demand { Demand }
import ../rules/household { Household }
import ../rules/outcome { Bill }
import ../rules/rounding { rounded }
import ../rules/run { Run }
import ../rules/shifting { Decision }
import ../rules/tariff { days_per_year }
import ../rules/trend { trend_of }
import ../words
import ../workbench
import ./plot { across, cut_at_midnight }

pub view OneHome(id: u16) {
  live usual = workbench.today.homes[id]
  live outcome = workbench.today.try_on_home(id, workbench.tariff)

  <section id="home" class="panel">
    <header>
      <hgroup><h2>"{@usual.name}'s day"</h2><p>{describe(@usual)}</p></hgroup>
      <Bills bill={@outcome.bill} if_unmoved={@outcome.if_unmoved}/>
    </header>
    <div class="meter">
      <plot.Bands tariff={workbench.tariff}/>
      <span class="limit">"{@usual.contract_watts / 1000} kW limit"</span>
      <plot.Layers
        before={@usual.readings()}
        after={Demand.of([@outcome.response.home])}
        top={@usual.limit()}
        label="This household's meter readings"
      />
      <plot.TimeAxis/>
    </div>
    <ul class="runs">
      for index, before in @usual.runs key before.appliance {
        after = @outcome.response.home.runs[index]
        <li class="load-{before.appliance.name}">
          <p>
            <strong>
              "{before.appliance.label}, {words.kilowatt_hours(after.program.sum(drawn => Int(drawn)))}. "
            </strong>
            {explain(@outcome.response.decisions[index], before, after)}
          </p>
          <div class="lane" aria-hidden="true">
            <Span
              class="allowed"
              start={before.earliest}
              length={before.longest_delay + before.program.size}
            />
            <Span class="running" start={after.start()} length={after.program.size}/>
            <Span class="usual" start={before.start()} length={before.program.size}/>
          </div>
        </li>
      }
      if @usual.runs.is_empty() { <li><p>"This household has no runs to move."</p></li> }
    </ul>
    if not @usual.runs.is_empty() {
      <ul class="legend">
        <li class="allowed-key">"When it may run"</li>
        <li class="usual-key">"When it runs today"</li>
      </ul>
    }
  </section>
}

fn describe(home: Household) -> Text {
  yearly = rounded(home.readings().sum() * days_per_year, 1000).with_commas()
  attitude = if home.is_flexible {
    "moves a run to save {words.cents(home.least_saving)} or more"
  } else {
    "not flexible"
  }

  "{home.group.singular} · {yearly} kWh a year · {attitude}"
}

fn explain(decision: Decision, before: Run, after: Run) -> Text {
  usual_time = words.time(before.start())
  match decision {
    :moved(saving) => "Moves from {usual_time} to {words.time(after.start())}, and saves {words.cents(saving)} a day."
    :not_flexible => "Stays at {usual_time}, whatever it costs."
    :already_cheapest => "Stays at {usual_time}, since no time that suits is cheaper."
    :over_limit => "Stays at {usual_time}, since a cheaper time would have tripped the meter."
    :capped => "Stays at {usual_time}, since this move alone wouldn't get the bill below the cap."
    :not_worth_it(saving) =>
      "Stays at {usual_time}, since {words.cents(saving)} isn't worth the bother."
  }
}

view Bills(bill: Bill, if_unmoved: Bill) {
  <dl>
    <div><dt>"A year today"</dt><dd>{words.euros(bill.today)}</dd></div>
    <div><dt>"If nothing moved"</dt><dd>{words.euros(if_unmoved.capped())}</dd></div>
    <div>
      <dt>"New bill"</dt>
      <dd class="trend-{trend_of(bill.change).name}">{words.euros(bill.capped())}</dd>
      if bill.taken_off > 0 {
        <dd class="uncapped">"capped, from {words.euros(bill.uncapped())}"</dd>
      }
    </div>
  </dl>
}

view Span(class: HtmlName, start: Int, length: Int) {
  for index, piece in cut_at_midnight(start, length) key index {
    <span class={class} style.left="{across(piece.0)}%" style.width="{across(piece.1)}%"></span>
  }
}
