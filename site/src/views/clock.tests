import test_tabs { BrowserTab, css, open_tab }
import ../driving { on_ring, open_with, point_at_time, sweep }
import ../model
import ../reading { bands, figure, plotted }
import ../rules/examples
import ../rules/sketches { dial_of }
import ../rules/tariff { Tariff }

with test_tabs

const at_first = "nnnnnnndddddddddddppppnn"

test "dragging a handle resizes its band, and the demand follows before it's let go" {
  tab = open_tab("/")
  expect bands(tab) == at_first
  sweep(tab, [22.0, 23.0, 1.0])
  later = Tariff { ..examples.cheap_nights, dial: dial_of("pnnnnnndddddddddddpppppp") }
  expect plotted(tab, "#demand .load-car")
    == model.demand(model.usual_homes().map(home => model.shifted(home, later)))
  tab.pointer_up()
  point_at_time(tab, 4.0)
  expect bands(tab) == "pnnnnnndddddddddddpppppp"
}

test "dragging a band moves all of it" {
  tab = open_tab("/")
  sweep(tab, [20.0, 19.0, 18.0])
  tab.pointer_up()
  expect bands(tab) == "nnnnnnndddddddddppppnnnn"
}

test "a band that isn't on the clock can be painted on" {
  tab = open_tab("/")
  tab.click("Paint Sun")
  sweep(tab, [11.5, 14.5])
  tab.pointer_up()
  expect bands(tab) == "nnnnnnnddddssssdddppppnn"
  expect tab.texts(css(".caption .price")) == ["24c", "16c", "24c", "36c", "14c"]
}

test "Escape abandons a drag" {
  tab = open_tab("/")
  sweep(tab, [18.0, 15.0])
  expect bands(tab) != at_first
  tab.press("escape")
  point_at_time(tab, 13.0)
  tab.pointer_up()
  expect bands(tab) == at_first
}

test "a second finger can't take over a drag, and an interrupted touch changes nothing" {
  tab = open_with(device: :finger)
  (first, second, target) = (on_ring(18.0), on_ring(7.0), on_ring(16.0))
  tab.finger_down(css("#clock"), first.0, first.1)
  tab.finger_down(css("#clock"), second.0, second.1, finger: 2)
  tab.finger_up(finger: 2)
  tab.finger_move(css("#clock"), on_ring(17.0).0, on_ring(17.0).1)
  tab.finger_move(css("#clock"), target.0, target.1)
  expect bands(tab) == "nnnnnnndddddddddppppppnn"
  tab.cancel_touch()
  expect bands(tab) == at_first
}

test "the keyboard can resize, move and paint" {
  tab = open_tab("/")
  tab.press_in("Start of Peak", "left")
  tab.press("left")
  expect bands(tab) == "nnnnnnndddddddddppppppnn"
  tab.press("shift+right")
  expect bands(tab) == "nnnnnnnddddddddddppppppn"
  expect tab.is_focused("Start of Peak")
  tab.click("Paint Sun")
  tab.press_in("Make 12–13 Sun", "enter")
  expect bands(tab) == "nnnnnnndddddsddddppppppn"
}

// The hours of Peak, Day, Sun and Night, as they're listed beside the prices.
fn hours_listed(tab: BrowserTab) -> List<Text> { tab.texts(css(".lever .name small")) }

test "Up moves a handle later, and Down moves it back" {
  tab = open_tab("/")
  tab.press_in("Start of Peak", "up")
  expect hours_listed(tab) == ["19–22", "07–19", "no hours", "22–07"]
  expect figure(tab, "revenue")[1] == "−€33,151"
  tab.press("down")
  expect hours_listed(tab) == ["18–22", "07–18", "no hours", "22–07"]
  expect figure(tab, "revenue")[1] == "−€17,693"
}

test "a day of one band has no handles, and says to paint another on" {
  tab = open_tab("/")
  tab.type("Open a tariff", "Today's flat price")
  expect tab.count(css("#clock .handle")) == 0
  expect tab.is_visible("One band fills the day. Pick another, and paint it on.")
  tab.click("Paint Sun")
  expect tab.is_visible("Click or sweep over hours to make them Sun.")
  tab.press_in("Make 12–13 Sun", "space")
  expect hours_listed(tab) == ["no hours", "13–12", "12–13", "no hours"]
  expect figure(tab, "revenue")[1] == "€0"
}

test "the face counts the runs that moved" {
  usual = model.usual_homes()
  moved = usual.sum(
    home => model.shifted(home, examples.cheap_nights).runs.count(run => not home.runs.has(run))
  )
  runs = usual.sum(home => home.runs.size)
  expect open_tab("/").texts(css("#runs-moved text")) == ["{moved}", "of {runs} runs", "moved"]
}

test "the face's counts have commas" {
  tab = open_tab("/")
  for share in ["Flexible households", "Homes with an electric car"] { tab.type(share, "100") }
  expect tab.texts(css("#runs-moved text")) == ["1,042", "of 1,322 runs", "moved"]
}

// The time of day at which one of the face's loops reaches farthest out.
fn farthest_time(tab: BrowserTab, selector: Str) -> F64? {
  path = try tab.attribute(css(selector), "d")
  points = path.replace("M", "").replace("Z", "").split('L').list().filter_map(pair => {
    (x, y) = pair.cut(' ')
    some((try x.to_float(), try (try y).to_float()))
  })

  (x, y) = try points.max_by(point => point.0.hypot(point.1))
  polar.time_at(x, y).round_to(1)
}

test "the face's loops point to the middle of each peak's quarter of an hour" {
  tab = open_tab("/")
  expect farthest_time(tab, ".face .before") == 20.6 and farthest_time(tab, ".face .after") == 22.4
}

test "an hour and its handle are drawn where the clock's numeral is" {
  tab = open_tab("/")

  // 18:00 is due left, and 19:00 is 15° farther round. The ring runs from 130 out to 176.
  numeral = css("#clock .numeral", text: "18")
  expect tab.attribute(numeral, "x")?.to_float() == -191.0
  expect tab.attribute(css("#clock > .hour:nth-of-type(19)"), "d")
    == "M-176 0A176 176 0 0 1 -170 -45.55L-125.57 -33.65A130 130 0 0 0 -130 0Z"
  expect tab.attribute("Start of Peak", "transform") == "rotate(270)"
  expect tab.attribute("Start of Peak", "aria-valuetext") == "18:00"
}
