// Ways for page tests to open the page, and to use it as a person would.
import json
import test_tabs { BrowserTab, css, open_blank_tab }
import ./rules/costs { Costs }
import ./rules/tariff { Tariff }
import ./rules/town { Assumptions }

pub type Device = mouse | finger

// Opens the page as if it had been left with this tariff, town and costs. Whatever isn't given
// isn't stored. Two tabs share their storage if they name the same browser.
pub fn open_with(
  tariff: Tariff? = none,
  assumptions: Assumptions? = none,
  costs: Costs? = none,
  device: Device = :mouse,
  language: Str? = none,
  browser: Str = "tab",
) -> BrowserTab {
  tab = open_blank_tab(browser: browser)
  if tariff is some(draft) {
    tab.store(:local, "draft", `{"tariff":` + json.encode(draft) + "}")
  }

  if assumptions is some(chosen) { tab.store(:local, "assumptions", json.encode(chosen)) }
  if costs is some(chosen) { tab.store(:local, "costs", json.encode(chosen)) }
  if device is :finger { tab.add_touch_screen() }
  if language is some(tag) { tab.set_language(tag) }
  tab.visit("/")
  tab
}

pub fn enter(tab: BrowserTab, field: Str, text: Str) {
  tab.type(field, text)
  tab.press("enter")
}

pub fn save_as(tab: BrowserTab, name: Str) {
  tab.click("Save tariff")
  enter(tab, "Name", name)
}

pub fn downloaded(tab: BrowserTab) -> Text {
  tab.click("Download CSV")
  (tab.downloads().last() else panic("nothing was downloaded")).text()
}

// Presses at the first point and passes through any others, without letting go.
pub fn press_through(tab: BrowserTab, device: Device, target: Str, points: [(F64, F64)]) {
  (start_x, start_y) = points[0]
  if device is :mouse {
    tab.point_at(target, start_x, start_y)
    tab.pointer_down()
    for (x, y) in points[1..] { tab.point_at(target, x, y) }
  } else {
    tab.finger_down(target, start_x, start_y)
    for (x, y) in points[1..] { tab.finger_move(target, x, y) }
  }
}

pub fn let_go(tab: BrowserTab, device: Device) {
  if device is :mouse { tab.pointer_up() } else { tab.finger_up() }
}

pub fn stroke(tab: BrowserTab, device: Device, target: Str, points: [(F64, F64)]) {
  press_through(tab, device, target, points)
  let_go(tab, device)
}

// Where a time is on the clock's ring, in the drawing's own units.
pub fn on_ring(time: F64) -> (F64, F64) {
  angle = (time * 15.0).to_radians()
  (152.0 * angle.sin(), -152.0 * angle.cos())
}

pub fn point_at_time(tab: BrowserTab, time: F64) {
  (x, y) = on_ring(time)
  tab.point_at(css("#clock"), x, y)
}

// Holds the mouse down on the clock, through each of these times.
pub fn sweep(tab: BrowserTab, times: [F64]) {
  press_through(tab, :mouse, css("#clock"), times.map(on_ring))
}
