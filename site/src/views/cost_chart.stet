// The day's costs against the tariff's prices, and the hours where the cost is the higher.
import ../rules/costs { Costs }
import ../rules/tariff { Cents, Tariff }
import ../words
import ./plot
import ../rules/day

pub view CostChart(costs: Costs, tariff: Tariff) {
  // Both are in tenths of a cent, for each quarter of an hour.
  live prices = tariff.rates().map(rate => Int(rate))
  live power = List.filled_by(day.quarters, at => costs.power[at / 4].units)
  live covered = List.filled_by(day.quarters, at => min(@power[at], @prices[at]))

  live highest = (@prices + @power).max() else 0
  live grid_step = if @highest < 500 { 100 } else { 200 }
  live top = @highest.ceil_div(@grid_step) * @grid_step + @grid_step / 2
  live losses = costs.periods_below_cost(tariff)

  <div id="cost-chart" class="chart">
    <plot.Bands tariff={tariff}/>
    for line in 1..=@top / @grid_step {
      level = line * @grid_step
      <plot.Gridline
        height={(F64(level) * 100.0 / F64(@top)).round_to(2)}
        label={words.price(Cents.units(level))}
      />
    }
    <svg
      viewBox="0 {-@top} {day.quarters} {@top}"
      preserveAspectRatio="none"
      role="img"
      aria-label="The cost of power through the day, against this tariff's prices"
    >
      // What's left in sight of the first shape is the part of the cost that the price falls short
      // of.
      <path class="uncovered" d="{plot.steps(@power)}V0H0Z"/>
      <path class="covered" d="{plot.steps(@covered)}V0H0Z"/>
      <path class="price" d={plot.steps(@prices)}/>
    </svg>
    <plot.TimeAxis/>
  </div>
  <ul class="legend">
    <li class="covered">"Cost of power"</li>
    <li class="uncovered">"Cost above the price"</li>
    <li class="line">"This tariff's price"</li>
  </ul>
  <p id="below-cost" class="warning" role="status">
    if not @losses.is_empty() { "Sold below cost: {@losses.map(words.hours).join(", ")}." }
  </p>
}
