// Ways for page tests to read back what's drawn.
import test_tabs { BrowserTab, css }

// The readings that one of a chart's stepped outlines shows.
pub fn plotted(tab: BrowserTab, selector: Str) -> List<Int> {
  path = tab.attribute(css(selector), "d") else panic("it isn't a path")
  steps = path.split('V').list()[1..=96]
  for quarter, step in steps { expect step.cut('H').1 == "{quarter + 1}" }
  steps.map(step => -(step.cut('H').0.to_int() else panic("a step has no height")))
}

pub fn figure(tab: BrowserTab, id: Str) -> List<Text> { tab.texts(css("#{id} > *")) }

// The changes in revenue, in the cost of power, in the cost of the peak and in the margin.
pub fn margin_parts(tab: BrowserTab) -> List<Text> { tab.texts(css("#margin-parts dd")) }

// The initial of each hour's band, as the clock colors it.
pub fn bands(tab: BrowserTab) -> Text {
  classes = List.filled_by(
    24,
    hour => tab.attribute(css("#clock > .hour:nth-of-type({hour + 1})"), "class") else "",
  )
  classes.map(names => (names.cut_text("band-").1 else "?").first_bytes(1)).join("")
}

pub fn headline(tab: BrowserTab) -> Text { tab.texts(css("#verdict"))[0] }

// What the comparison says of the peak, for the tariff that's on the clock.
pub fn peak_cell(tab: BrowserTab) -> List<Text> {
  cells = tab.texts(css("#comparison .pair > *"))
  name = tab.texts(css("#comparison .is-open .pair > :first-child"))[0]
  cells[(cells.find(name) else panic("it has no row")) + 2..][..2]
}
