// Ways for page tests to read back what's drawn.
import test_tabs { BrowserTab, css }

// The readings that one of a chart's stepped outlines shows.
pub fn plotted(tab: BrowserTab, selector: Str) -> List<Int> {
  path = tab.attribute(css(selector), "d") else panic("it isn't a path")
  steps = path.split('V').list()[1..=96]
  for quarter, step in steps { expect step.cut('H').1 == "{quarter + 1}" }
  steps.map(step => -(step.cut('H').0.to_int() else panic("a step has no height")))
}

pub fn figure(tab: BrowserTab, id: Str) -> List<Text> { tab.texts(css("#{id} > *")) }
