import csv
import test_tabs { BrowserTab, css }
import ../reading { open_with }
import ../rules/examples
import ../rules/town { Assumptions }

with test_tabs

fn open_example(name: Str, assumptions: Assumptions) -> BrowserTab {
  example = examples.all.first_where(named => named.name == name) else panic("it's no example")
  open_with(example.tariff, assumptions: assumptions)
}

fn staggered(flexible: Int) -> Assumptions { Assumptions { flexible, is_staggered: true } }

fn headline(tab: BrowserTab) -> Text { tab.texts(css("#verdict"))[0] }

// What the comparison says of the peak, for the tariff that's on the clock.
fn peak_cell(tab: BrowserTab) -> List<Text> {
  cells = tab.texts(css("#comparison .pair > *"))
  name = tab.texts(css("#comparison .is-open .pair > :first-child"))[0]
  cells[(cells.find(name) else panic("it has no row")) + 2..][..2]
}

test "a noon that rises almost to the evening is a second peak" {
  tab = open_example("Gentle nudge", staggered(100))
  expect headline(tab) == "The evening peak falls, but a second peak appears at 13:00."
  expect peak_cell(tab) == ["421 kW", "second at 13:00"]
  expect tab.texts(css("#comparison small.warning")).has("second at 13:00")

  // The download still gives the time of the day's peak.
  tab.click("Download CSV")
  expect csv.rows(tab.downloads()[0].text(), ',')[4][..3] == ["Gentle nudge", "421", "20:30"]
}

test "a second peak may begin just as the evening ends" {
  tab = open_example("Cheap nights", Assumptions { flexible: 20 })
  expect headline(tab) == "The evening peak falls, but a second peak appears at 22:00."
  expect peak_cell(tab) == ["611 kW", "second at 22:00"]
}

test "a second peak has to reach four fifths of the evening's" {
  // 13:45 has 360 kW against 478 kW, and then 372 kW against 464 kW.
  tab = open_example("Solar noon", staggered(60))
  expect headline(tab) == "The evening peak falls, and nothing overtakes it."
  tab.type("Flexible households", "65")
  expect headline(tab) == "The evening peak falls, but a second peak appears at 13:45."
}

test "a higher time that the tariff hardly raised isn't the second peak" {
  // 22:15 has 360 kW, but only rose by 54 kW. 23:00 went from 179 to 333 kW.
  tab = open_example("Cheap nights", staggered(80))
  expect headline(tab) == "The evening peak falls, but a second peak appears at 23:00."
  expect peak_cell(tab) == ["391 kW", "second at 23:00"]
}
