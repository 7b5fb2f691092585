// Peak and Night Prices: design a time-of-use tariff, and watch a town respond to it.
import widgets/toasts
import ./rules/tariff { flat }
import ./views/clock { BandClock }
import ./views/demand_chart { DemandChart }
import ./views/findings { Findings }
import ./views/prices { Prices }
import ./workbench

view Page() {
  <div class="page" on.keydown.escape={workbench.cancel_drag()}>
    <header class="masthead">
      <h1>"Peak and Night Prices"</h1>
      <p>
        "{workbench.today.homes.size} made-up Italian households pay a flat {flat.prices.day.to_int(:down)}c a kWh and €{flat.fee.to_int(:down)} a month. "
        <strong>"Can you flatten their evening peak without making a new one?"</strong>
      </p>
    </header>
    <main>
      <section class="panel editor" aria-label="Your tariff">
        <BandClock/>
        <Prices/>
      </section>
      <div class="results">
        <section class="panel" aria-labelledby="verdict">
          <Findings outcome={workbench.outcome}/>
          <DemandChart outcome={workbench.outcome} tariff={workbench.tariff}/>
        </section>
      </div>
    </main>
    <toasts.ToastList/>
  </div>
}
