// Peak and Night Prices: design a time-of-use tariff, and watch a town respond to it.
import browser
import icons { Icon }
import widgets/dialog
import widgets/shortcuts { Command }
import widgets/toasts
import widgets/tooltips
import ./rules/shelf { Shelf }
import ./rules/tariff { flat }
import ./shelf_store
import ./typing
import ./views/assumptions { TownControls }
import ./views/clock { BandClock }
import ./views/comparison { Comparison }
import ./views/demand_chart { DemandChart }
import ./views/findings { Findings, Glance }
import ./views/one_home { OneHome }
import ./views/prices { Prices }
import ./views/saving { SaveButton, TariffPicker }
import ./views/supply { Supply }
import ./views/who_saves { WhoSaves }
import ./workbench

// A saved tariff can't be brought back, so no handler deletes one without asking about it by name.
claim before shelf_store.delete(name) { dialog.confirm(title: "Delete “{name}”?") returned true }
claim never uses Shelf.remove except [shelf_store.delete]

// Nor can the team's own costs, so none replaces them all without a yes.
claim before workbench.restore_first_costs() {
  dialog.confirm(title: "Restore the first costs?") returned true
}

type Shortcut = undo | redo

const commands: List<Command<Shortcut>> = [
  Command { id: :undo, label: "Undo", keys: "mod+z" },
  Command { id: :redo, label: "Redo", keys: "mod+shift+z" },
]

view Page() {
  var listener = shortcuts.Listener()

  // The first household to be shown is one with plenty to move.
  var chosen: u16 = workbench.today.homes.first_where(
    home => home.group is :families and home.is_flexible and home.runs.size == 3
  )?.id else 0

  fn press(event: KeyEvent) {
    match @listener.press(event, commands) {
      some(:undo) => workbench.go_back()
      some(:redo) => workbench.go_forward()
      none => if event.key == "Escape" { workbench.cancel_drag() }
    }
  }

  <div class="page" on.mount={typing.keep_in_order(element)} on.keydown={press(event)}>
    <Masthead/>
    <main>
      <div class="editor-column"><Editor/></div>
      <div class="results">
        <section class="panel" aria-labelledby="verdict">
          <Findings
            outcome={workbench.outcome}
            margin={workbench.margin}
            cap={workbench.cap_effect}
          />
          <DemandChart outcome={workbench.outcome} tariff={workbench.tariff}/>
        </section>
        <TownControls/>
        <Supply/>
        <WhoSaves chosen={edit @chosen}/>
        <OneHome id={@chosen}/>
      </div>
      <div class="results lower">
        <Comparison/>
        <SmallPrint/>
      </div>
    </main>
    <dialog.ConfirmDialog/>
    <toasts.ToastList/>
    <tooltips.Tooltips/>
  </div>
}

view Masthead() {
  <header class="masthead">
    <h1>"Peak and Night Prices"</h1>
    <p>
      "{workbench.today.homes.size} made-up Italian households pay a flat {flat.prices.day.to_int(:down)}c a kWh and €{flat.fee.to_int(:down)} a month. "
      <strong>"Can you flatten their evening peak without making a new one?"</strong>
    </p>
    <div class="row">
      <button
        class="ghost icon"
        aria-label="Undo"
        data-tip="Undo"
        disabled={not workbench.can_undo}
        on.click={workbench.go_back()}
      >
        <Icon name={icons.undo_2}/>
      </button>
      <button
        class="ghost icon"
        aria-label="Redo"
        data-tip="Redo"
        disabled={not workbench.can_redo}
        on.click={workbench.go_forward()}
      >
        <Icon name={icons.redo_2}/>
      </button>
      <TariffPicker/>
      <SaveButton/>
    </div>
  </header>
}

view Editor() {
  <section class="panel editor" aria-label="Your tariff">
    <BandClock/>
    <Glance outcome={workbench.outcome} margin={workbench.margin}/>
    <Prices/>
  </section>
}

view SmallPrint() {
  <footer class="small-print hint">
    <p>
      <strong>"A run is one wash or one charge. "</strong>
      "It moves whole, uses the same energy wherever it goes, and only moves to lower its household's bill."
    </p>
    <p>
      <strong>"Households have limits. "</strong>
      "Each has hours that suit it, a saving that's worth its while, and a meter that cuts out above 3 kW, or 6 kW with a car."
    </p>
    <p>
      <strong>"This isn't a forecast. "</strong>
      "The readings are invented, a year is one weekday 365 times, and nobody uses less when prices rise."
    </p>
  </footer>
}
