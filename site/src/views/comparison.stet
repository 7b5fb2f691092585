// All the tariffs side by side, each tried on the town as it's now set.
import browser
import icons { Icon }
import extra/data_table
import widgets/dialog
import ../library
import ../report
import ../rules/scorecard { GroupScore, Scorecard }
import ../rules/shelf { unsaved_label }
import ../rules/trend { trend_of }
import ../shelf_store
import ../words
import ../workbench
import ./polar

// The saved tariffs are tried by themselves, so that neither a drag nor a new cost runs them all
// again.
live saved_outcomes =
  library.all.map(named => (named.name, workbench.today.try_tariff(named.tariff)))

live saved_scorecards =
  @saved_outcomes.map(((name, outcome)) => Scorecard.of(name, outcome, workbench.costs))

live scorecards: List<Scorecard> = if library.open_name is none {
  [Scorecard.of(none, workbench.outcome, workbench.costs)] + @saved_scorecards
} else {
  @saved_scorecards
}

pub view Comparison() {
  live columns = [
    data_table.column("name", "Tariff", cell_class: "wrap"),
    data_table.column("peak", "Day's peak"),
    data_table.column("revenue", "Revenue"),
    data_table.column("margin", "Margin"),
    data_table.column("retirees.average", "Retirees"),
    data_table.column("families.average", "Families"),
    data_table.column("night_workers.average", "Night workers"),
    data_table.actions_column("Actions"),
  ]

  // The table needs text to tell its rows apart, and nothing can be saved under a blank name.
  live table = data_table.table(@scorecards, card => card.name else "", @columns)

  <section id="comparison" class="panel">
    <header>
      <hgroup>
        <h2>"Compare tariffs"</h2>
        <p>
          "Each is tried on the town and costs above. A group's figure is its average change in a year's bill."
        </p>
      </hgroup>
      <button on.click={download()}><Icon name={icons.download}/>"Download CSV"</button>
    </header>
    <data_table.Table table={@table} label="Tariffs" class="in-pane">
      view cell(card, field) { <Cell card={card} field={field}/> }
    </data_table.Table>
    if @table.page_count > 1 { <data_table.Footer table={@table}/> }
    if shelf_store.is_unreadable {
      <p class="hint">"Your saved tariffs couldn't be read."</p>
    } else if shelf_store.shelf.saved.is_empty() {
      <p class="hint">"You haven't saved a tariff yet. When you do, it joins these examples."</p>
    }
  </section>
}

fn download() {
  sheet = report.to_csv(
    @scorecards,
    workbench.assumptions,
    workbench.costs,
    card => library.find(card.name) else panic("each scorecard has a tariff"),
  )
  Files.download(File([sheet], "tariffs.csv"))
}

view Cell(card: Scorecard, field: Str) {
  match field {
    "name" => <Title name={card.name}/>
    "peak" => <div class="pair">
      <b>{words.kilowatts(card.peak)}</b>
      time = words.time(card.verdict_at)
      match card.verdict {
        :no_better => <small>"same, {time}"</small>
        :flatter => <small class="success">"lower, {time}"</small>
        :second_peak => <small class="warning">"second at {time}"</small>
        :new_lower_peak | :new_equal_peak => <small class="warning">"new, {time}"</small>
        :higher_evening | :new_higher_peak => <small class="danger">"higher, {time}"</small>
      }
    </div>
    "revenue" => <div class="pair">
      <b>{words.signed_euros(card.revenue)}</b>
      <small>{words.signed_percent(card.revenue, workbench.today.bills.sum())}</small>
    </div>
    "margin" => <div class="pair"><b>{words.signed_euros(card.margin)}</b></div>
    "retirees.average" => <GroupCell score={card.retirees}/>
    "families.average" => <GroupCell score={card.families}/>
    "night_workers.average" => <GroupCell score={card.night_workers}/>
    else => if card.name is some(name)
        and shelf_store.shelf.saved.any(named => named.name == name) {
      <DeleteButton name={name}/>
    }
  }
}

view Title(name: Str?) {
  tariff = library.find(name) else return

  <div class="title" class.is-open={library.open_name == name}>
    <svg viewBox="-20 -20 40 40" aria-hidden="true">
      for hour, band in tariff.dial.bands key hour {
        <path class="band-{band.name}" d={polar.wedge(hour, 10.0, 19.0)}/>
      }
    </svg>
    <div class="pair">
      if name is some(saved) {
        <button class="link" aria-label="Open {saved}" on.click={library.open(saved)}>
          {saved}
        </button>
      } else {
        <em>{unsaved_label}</em>
      }
      <small>{words.terms(tariff)}</small>
    </div>
  </div>
}

view GroupCell(score: GroupScore) {
  <div class="pair">
    <b class="trend-{trend_of(score.average).name}">{words.signed_euros(score.average)}</b>
    <small>"{words.percent(score.saving, score.households)} save"</small>
  </div>
}

view DeleteButton(name: Str) {
  <button class="ghost icon" aria-label="Delete {name}" on.click={ask_to_delete(name)}>
    <Icon name={icons.trash_2}/>
  </button>
}

action ask_to_delete(name: Text) {
  skip if running

  if await dialog.confirm("Delete “{name}”?", accept: "Delete", is_destructive: true) {
    shelf_store.delete(name)
  }
}
