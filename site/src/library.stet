// The tariffs that can be opened: those that are saved in this browser, and the examples.
import storage
import ./rules/examples { Named }
import ./rules/scorecard { Scorecard }
import ./rules/shelf { Shelf, tidy }
import ./rules/tariff { Tariff }
import ./workbench

// This stands for an unsaved tariff, since nothing can be saved under it.
pub const no_name = ""

// Unlike :local, the :unsent area outlasts a browser that's killed. Earlier versions of the page
// saved in :local, so the shelf starts with what they left there.
live stored_earlier = storage.slot("tariffs", Shelf())
live stored = storage.slot("tariffs", @stored_earlier.value, area: :unsent)

// Two names may have the same tariff, and then this says which of them is meant.
var last_opened = ""

pub live shelf = @stored.value
pub live all: List<Named> = @shelf.saved.reversed() + examples.all

live matching = @all.filter(named => named.tariff == workbench.tariff).map(named => named.name)

// The name of the tariff that's on the clock, or none if it isn't saved.
pub live open_name: Text? = if @matching.has(@last_opened) {
  @last_opened
} else {
  @matching.first()
}

// The saved tariffs are scored by themselves, so that a drag doesn't run them all again.
live saved_scorecards =
  @all.map(named => Scorecard.of(named.name, workbench.today.try_tariff(named.tariff)))

pub live scorecards: List<Scorecard> = if @open_name is none {
  [Scorecard.of(no_name, workbench.outcome)] + @saved_scorecards
} else {
  @saved_scorecards
}

pub fn find(name: Str) -> Tariff? {
  if name == no_name {
    workbench.tariff
  } else {
    @all.first_where(named => named.name == name)?.tariff
  }
}

pub fn open(name: Str) {
  workbench.open(find(name) else return)
  @last_opened = name
}

// Returns false if the browser wouldn't keep it, which the slot's own notice explains.
pub fn save_as(name: Str) -> Bool {
  named = Named { name: tidy(name), tariff: workbench.tariff }
  @last_opened = named.name
  @stored.change(it => it.put(named))
  not @stored.has_failed
}

pub fn delete(name: Str) { @stored.change(it => it.remove(name)) }
