// The comparison as a spreadsheet, with each tariff's price and power's cost for every hour.
import csv
import ./rules/costs { Costs }
import ./rules/rounding { rounded, whole_kilowatts }
import ./rules/scorecard { Scorecard }
import ./rules/shelf { unsaved_label }
import ./rules/tariff { Tariff, micros_per_euro }
import ./rules/town { Assumptions }
import ./words

pub fn to_csv(
  cards: [Scorecard],
  assumptions: Assumptions,
  costs: Costs,
  tariff_for: fn(Scorecard) -> Tariff,
) -> Text {
  var sheet = csv.Writer.for_people(',', [:words])
  for index, card in cards {
    tariff = tariff_for(card)
    cells = results(card) + setting(assumptions) + terms(tariff) + supply(card, costs) + cap(tariff)
    if index == 0 { sheet.write_row(cells.map(cell => cell.0)) }
    sheet.write_row(cells.map(cell => cell.1))
  }

  // Without this mark, Excel garbles accents.
  "\u{feff}{sheet.take_text()}"
}

// Each cell comes with its column's heading.
type Cells = List<(Text, Text)>

fn results(card: Scorecard) -> Cells {
  [
    ("Tariff", card.name else unsaved_label),
    ("Peak (kW)", "{whole_kilowatts(card.peak)}"),
    ("Peak at", words.time(card.peak_at)),
    ("Revenue change (€/year)", euros(card.revenue)),
    ("Retirees' average change (€/year)", euros(card.retirees.average)),
    ("Families' average change (€/year)", euros(card.families.average)),
    ("Night workers' average change (€/year)", euros(card.night_workers.average)),
  ]
}

fn setting(assumptions: Assumptions) -> Cells {
  [
    ("Flexible (%)", "{assumptions.flexible}"),
    ("With cars (%)", "{assumptions.with_cars}"),
    ("Staggered timers", if assumptions.is_staggered { "yes" } else { "no" }),
  ]
}

fn terms(tariff: Tariff) -> Cells {
  var cells: Cells = [("Fixed fee (€/month)", "{tariff.fee}")]
  for hour, band in tariff.dial.bands {
    cells.push(("{words.time(hour * 4)} (c/kWh)", "{tariff.price(band)}"))
  }

  cells
}

fn supply(card: Scorecard, costs: Costs) -> Cells {
  var cells: Cells = [
    ("Margin change (€/year)", euros(card.margin)),
    ("Power cost change (€/year)", euros(card.power_cost)),
    ("Peak cost change (€/year)", euros(card.peak_cost)),
    ("Peak cost (€/kW/year)", "{costs.peak}"),
  ]
  for hour, cost in costs.power {
    cells.push(("Cost {words.time(hour * 4)} (c/kWh)", "{cost}"))
  }

  cells
}

fn cap(tariff: Tariff) -> Cells {
  [("Cap (%)", if tariff.cap is some(percent) { "{percent}" } else { "" })]
}

fn euros(micros: Int) -> Text { "{rounded(micros, micros_per_euro)}" }
