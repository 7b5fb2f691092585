// The tariffs that can be opened, saved ones and then examples, and which of them is on the clock.
import ./rules/examples { Named }
import ./rules/shelf { tidy }
import ./rules/tariff { Tariff }
import ./shelf_store
import ./workbench

// Two names may have the same tariff, and then this says which of them is meant.
var last_opened: Text? = none

pub live all: List<Named> = shelf_store.shelf.saved.reversed() + examples.all

live matching = @all.filter(named => named.tariff == workbench.tariff).map(named => named.name)

// The name of the tariff that's on the clock, or none if it isn't saved.
pub live open_name: Text? =
  @matching.first_where(name => name == @last_opened) else @matching.first()

// Here and in the comparison, a name that's none stands for the unsaved tariff on the clock.
pub fn find(name: Str?) -> Tariff? {
  if name is none {
    workbench.tariff
  } else {
    @all.first_where(named => named.name == name)?.tariff
  }
}

pub fn open(name: Str) {
  workbench.open(find(name) else return)
  @last_opened = name
}

// Returns false if the browser wouldn't keep it, which a notice explains.
pub fn save_as(name: Str) -> Bool {
  named = Named { name: tidy(name), tariff: workbench.tariff }
  is_saved = shelf_store.save(named)
  if is_saved { @last_opened = named.name }
  is_saved
}
