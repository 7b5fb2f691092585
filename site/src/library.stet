// The tariffs that can be opened: those that are saved in this browser, and the examples.
import storage
import ./rules/examples { Named }
import ./rules/shelf { Shelf, tidy }
import ./workbench

live stored = storage.slot("tariffs", Shelf())

// Two names may have the same tariff, and then this says which of them is meant.
var last_opened = ""

pub live shelf = @stored.value
pub live all: List<Named> = @shelf.saved.reversed() + examples.all

live matching = @all.filter(named => named.tariff == workbench.tariff).map(named => named.name)

// The name of the tariff that's on the clock, or none if it isn't saved.
pub live open_name: Text? = if @matching.has(@last_opened) {
  @last_opened
} else {
  @matching.first()
}

pub fn open(name: Str) {
  found = @all.first_where(named => named.name == name) else return
  @last_opened = name
  workbench.open(found.tariff)
}

pub fn save_as(name: Str) {
  named = Named { name: tidy(name), tariff: workbench.tariff }
  @last_opened = named.name
  @stored.change(it => it.put(named))
}

pub fn delete(name: Str) { @stored.change(it => it.remove(name)) }
