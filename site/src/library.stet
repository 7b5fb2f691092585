// The tariffs that can be opened: those that are saved in this browser, and the examples.
import notices
import storage
import widgets/toasts
import ./rules/examples { Named }
import ./rules/scorecard { Scorecard }
import ./rules/shelf { Shelf, tidy }
import ./rules/tariff { Tariff }
import ./workbench

// This stands for an unsaved tariff, since nothing can be saved under it.
pub const no_name = ""

// Unlike :local, the :unsent area outlasts a browser that's killed. Earlier versions of the page
// saved in :local, so the shelf starts with what they left there.
live stored_earlier = storage.slot("tariffs", Shelf())
live stored = storage.slot("tariffs", Shelf(), area: :unsent)

// A slot holds on to a change that the browser refused, and makes it part of its next one. So
// `stored` only reads, and this one only writes.
live writer = storage.slot("tariffs", Shelf(), area: :unsent)

// Two names may have the same tariff, and then this says which of them is meant.
var last_opened = ""

// Once this version has stored a list, even one that can't be read, the earlier one is out of date.
live is_current = @stored.found is not none or @stored.is_unreadable

pub live shelf = if @is_current { @stored.value } else { @stored_earlier.value }

pub live is_unreadable = if @is_current {
  @stored.is_unreadable
} else {
  @stored_earlier.is_unreadable
}

pub live all: List<Named> = @shelf.saved.reversed() + examples.all

live matching = @all.filter(named => named.tariff == workbench.tariff).map(named => named.name)

// The name of the tariff that's on the clock, or none if it isn't saved.
pub live open_name: Text? = if @matching.has(@last_opened) {
  @last_opened
} else {
  @matching.first()
}

// The saved tariffs are tried by themselves, so that neither a drag nor a new cost runs them all
// again.
live saved_outcomes = @all.map(named => (named.name, workbench.today.try_tariff(named.tariff)))

live saved_scorecards =
  @saved_outcomes.map(((name, outcome)) => Scorecard.of(name, outcome, workbench.costs))

pub live scorecards: List<Scorecard> = if @open_name is none {
  [Scorecard.of(no_name, workbench.outcome, workbench.costs)] + @saved_scorecards
} else {
  @saved_scorecards
}

pub fn find(name: Str) -> Tariff? {
  if name == no_name {
    workbench.tariff
  } else {
    @all.first_where(named => named.name == name)?.tariff
  }
}

pub fn open(name: Str) {
  workbench.open(find(name) else return)
  @last_opened = name
}

// Returns false if the browser wouldn't keep it, which a notice explains.
pub fn save_as(name: Str) -> Bool {
  named = Named { name: tidy(name), tariff: workbench.tariff }
  is_saved = change_shelf(it => it.put(named))
  if is_saved { @last_opened = named.name }
  is_saved
}

pub fn delete(name: Str) { _ = change_shelf(it => it.remove(name)) }

fn change_shelf(make_change: fn(edit Shelf)) -> Bool {
  @stored.read_again()
  var changed = copy @shelf
  make_change(edit changed)

  // The slot gives one notice for a run of failures, and doesn't bring it back once it's dismissed.
  is_silent = @writer.has_failed and not notices.all.any(notice => notice.kind is :unsaved_work)
  @writer.set(changed)
  if @writer.has_failed and is_silent {
    toasts.show("Your changes couldn't be saved on this device.", kind: :error)
  }

  not @writer.has_failed
}
