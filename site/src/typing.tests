// What happens to a number that's been typed, with no Enter, when something else is pressed.
import random
import test_tabs { BrowserTab, css, role }
import ./driving { Device, enter, on_ring, open_with, stroke }
import ./reading { bands, figure, rows }

with test_tabs

// The point where a slider's thumb is when it's this far along, from 0 to 1.
fn along(tab: BrowserTab, slider: Str, share: F64) -> (F64, F64) {
  (box, thumb) = (tab.bounding_box(slider), 16.0)
  (thumb / 2.0 + (box.width - thumb) * share, box.height / 2.0)
}

fn slide(tab: BrowserTab, device: Device, slider: Str, shares: [F64]) {
  stroke(tab, device, slider, shares.map(share => along(tab, slider, share)))
}

fn with_revenue(tab: BrowserTab, field: Str) -> (Text, Text) {
  (tab.value(field), figure(tab, "revenue")[1])
}

test "a price that's slid by touch after it was typed is saved as it was slid" {
  tab = open_with(device: :finger)
  tab.type("Peak price", "30")
  slide(tab, :finger, "Peak price slider", [36.0 / 80.0, 60.0 / 80.0])
  expect with_revenue(tab, "Peak price") == ("60.0", "+€122,849")
  tab.tap("Save tariff")
  enter(tab, "Name", "Mine")
  for _ in 0..2 {
    top = rows(tab)[0]
    expect (top.name, top.terms, top.revenue) == ("Mine", "14c–60c, €10.00 fee", "+€122,849")
    tab.reload()
  }
}

test "a click on a slider's track comes after a typed price, and is undone first" {
  tab = open_with(device: :mouse)
  tab.type("Peak price", "30")
  slide(tab, :mouse, "Peak price slider", [40.0 / 80.0])
  expect with_revenue(tab, "Peak price") == ("40.0", "+€5,357")
  tab.click("Undo")
  expect with_revenue(tab, "Peak price") == ("30.0", "−€52,179")
  tab.click("Undo")
  expect tab.value("Peak price") == "36.0"
}

test "a typed fee doesn't come back after its slider has been dragged" {
  tab = open_with(device: :finger)
  tab.type("Fixed fee", "12")
  slide(tab, :finger, "Fixed fee slider", [10.0 / 50.0, 30.0 / 50.0])
  tab.tap(css("h1"))
  expect with_revenue(tab, "Fixed fee") == ("30.00", "+€126,307")
}

fn cap_typed_while_fee_follows(device: Device) -> BrowserTab {
  tab = open_with(device: device)
  tab.type("Open a tariff", "Gentle nudge")
  tab.type("Break even by adjusting", "Fixed fee")
  tab.type("Cap on rises", "20")
  tab
}

test "a typed cap stops the following before a click on a price's track" {
  tab = cap_typed_while_fee_follows(:mouse)
  slide(tab, :mouse, "Peak price slider", [40.0 / 80.0])
  expect with_revenue(tab, "Fixed fee") == ("10.45", "+€42,653")
  tab.click("Undo")
  expect (tab.value("Peak price"), tab.value("Cap on rises")) == ("29.0", "20")
}

test "a typed cap stops the following before a click on one of the town's sliders" {
  tab = cap_typed_while_fee_follows(:mouse)
  slide(tab, :mouse, "Flexible households", [1.0])
  expect with_revenue(tab, "Fixed fee") == ("10.45", "−€8,239")
}

test "a typed cap is in the figures as soon as a finger has dragged a slider" {
  tab = cap_typed_while_fee_follows(:finger)
  slide(tab, :finger, "Peak price slider", [29.0 / 80.0, 46.5 / 80.0])
  expect with_revenue(tab, "Fixed fee") == ("10.45", "+€63,712")
  expect tab.has_text(css("#capped"), "Capped at +20%: 148 households")
}

test "a typed cap stops the following before a finger drags a handle on the clock" {
  tab = cap_typed_while_fee_follows(:finger)
  stroke(tab, :finger, "Price bands", [on_ring(19.0), on_ring(17.5), on_ring(16.0)])
  expect bands(tab) == "dnnnnnnddddssssdppppppdd" and tab.value("Fixed fee") == "10.45"
}

test "Undo takes back a typed price, even if there was nothing to undo before it" {
  device = each(Device.mouse, :finger)
  tab = open_with(device: device)
  tab.type("Peak price", "30")
  stroke(tab, device, css(".masthead .row"), [(18.0, 18.0)])
  expect tab.value("Peak price") == "36.0" and tab.is_enabled("Redo")
}

// Two people do the same things in their own browsers, but only one of them presses Enter.
type Pair { device: Device, careful: BrowserTab, hasty: BrowserTab }

fn Pair.new(device: Device) -> Pair {
  [careful, hasty] = ["careful", "hasty"].map(
    browser => open_with(device: device, browser: browser)
  )[..] else panic("there are two")
  for tab in [careful, hasty] {
    tab.resize(1440, 3600)
    tab.type("Hold at today's", "Margin")
  }

  Pair { device, careful, hasty }
}

fn numbers(tab: BrowserTab) -> List<Text> {
  ["Peak price", "Fixed fee", "Cap on rises", "Peak cost"].map(field => tab.value(field))
}

// Each types a number, and presses the control that has this index, at these shares of its width.
// They have to see the same page, and Undo has to take back the same change.
fn Pair.expect_alike(self, field: Str, text: Str, controls: Str, index: Int, shares: [F64]) {
  seen = [@careful, @hasty].map(tab => {
    tab.type("Open a tariff", "Gentle nudge")
    if field != "Peak price" { tab.type("Break even by adjusting", "Fixed fee") }
    tab.type(field, text)
    if tab == @careful { tab.press("enter") }

    (box, page) = (tab.bounding_boxes(css(controls))[index], tab.bounding_box(css(".page")))
    y = box.y + box.height / 2.0 - page.y
    stroke(tab, @device, css(".page"), shares.map(at => (box.x + box.width * at - page.x, y)))
    shown = numbers(tab) + tab.texts(css("main, dialog"))
    tab.press("escape")
    tab.press_in(role(:button, "Undo"), "enter")
    shown + numbers(tab)
  })

  expect seen[1] == seen[0]
}

test "any slider, the clock and the switch come after a typed number, with or without Enter" {
  set_time_limit(4m)
  var rng = random.new(1)
  pair = Pair(each(Device.mouse, :finger))
  (field, decimals) = each(("Peak price", ".5"), ("Cap on rises", ""), ("Peak cost", ""))
  controls = `input[type="range"], #edge-19, .switch input`
  for index in 0..pair.hasty.count(css(controls)) {
    shares: List<F64> = if rng.chance(0.5) { [0.5] } else { [0.4, 0.6, 0.9] }
    pair.expect_alike(field, "{rng.between(5, 25)}{decimals}", controls, index, shares)
  }
}

test "any button is clicked after a typed number, even one that rearranges the page" {
  set_time_limit(4m)
  pair = Pair(each(Device.mouse, :finger))
  for index in 0..pair.hasty.count(css("button")) {
    pair.expect_alike("Peak price", "30.5", "button", index, [0.5])
  }
}
