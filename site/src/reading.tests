// Ways for page tests to read back what's drawn, and to find their way round the clock.
import json
import test_tabs { BrowserTab, css, open_blank_tab }
import ./rules/costs { Costs }
import ./rules/tariff { Tariff }
import ./rules/town { Assumptions }

// Opens the page as if it had been left with this tariff and town, and any costs.
pub fn open_with(
  tariff: Tariff,
  assumptions: Assumptions = Assumptions {},
  costs: Costs? = none,
) -> BrowserTab {
  tab = open_blank_tab()
  tab.store(:local, "draft", `{"tariff":` + json.encode(tariff) + "}")
  tab.store(:local, "assumptions", json.encode(assumptions))
  if costs is some(chosen) { tab.store(:local, "costs", json.encode(chosen)) }
  tab.visit("/")
  tab
}

// The readings that one of a chart's stepped outlines shows.
pub fn plotted(tab: BrowserTab, selector: Str) -> List<Int> {
  path = tab.attribute(css(selector), "d") else panic("it isn't a path")
  steps = path.split('V').list()[1..=96]
  for quarter, step in steps { expect step.cut('H').1 == "{quarter + 1}" }
  steps.map(step => -(step.cut('H').0.to_int() else panic("a step has no height")))
}

pub fn figure(tab: BrowserTab, id: Str) -> List<Text> { tab.texts(css("#{id} > *")) }

// The changes in revenue, in the cost of power, in the cost of the peak and in the margin.
pub fn margin_parts(tab: BrowserTab) -> List<Text> { tab.texts(css("#margin-parts dd")) }

// The initial of each hour's band, as the clock colors it.
pub fn bands(tab: BrowserTab) -> Text {
  classes = List.filled_by(
    24,
    hour => tab.attribute(css("#clock > .hour:nth-of-type({hour + 1})"), "class") else "",
  )
  classes.map(names => (names.cut_text("band-").1 else "?").first_bytes(1)).join("")
}

// Where a time is on the clock's ring, in the drawing's own units.
pub fn on_ring(time: F64) -> (F64, F64) {
  angle = (time * 15.0).to_radians()
  (152.0 * angle.sin(), -152.0 * angle.cos())
}

pub fn point_at_time(tab: BrowserTab, time: F64) {
  (x, y) = on_ring(time)
  tab.point_at(css("#clock"), x, y)
}

// Presses at the first time and passes through the others, without letting go.
pub fn sweep(tab: BrowserTab, times: [F64]) {
  point_at_time(tab, times[0])
  tab.pointer_down()
  for time in times[1..] { point_at_time(tab, time) }
}

pub fn enter(tab: BrowserTab, field: Str, text: Str) {
  tab.type(field, text)
  tab.press("enter")
}

pub fn save_as(tab: BrowserTab, name: Str) {
  tab.click("Save tariff")
  enter(tab, "Name", name)
}

pub fn headline(tab: BrowserTab) -> Text { tab.texts(css("#verdict"))[0] }

// What the comparison says of the peak, for the tariff that's on the clock.
pub fn peak_cell(tab: BrowserTab) -> List<Text> {
  cells = tab.texts(css("#comparison .pair > *"))
  name = tab.texts(css("#comparison .is-open .pair > :first-child"))[0]
  cells[(cells.find(name) else panic("it has no row")) + 2..][..2]
}
