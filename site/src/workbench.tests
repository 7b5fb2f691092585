import random
import test_tabs { BrowserTab, css, open_blank_tab, open_tab }
import ./driving {
  Device, enter, let_go, on_ring, open_with, point_at_time, press_through, stroke, sweep,
}
import ./reading { bands, figure, row, row_names }

with test_tabs

const at_first = "nnnnnnndddddddddddppppnn"

test "a whole drag is one step to undo and redo" {
  tab = open_tab("/")
  sweep(tab, [18.0, 17.0, 16.0, 15.0])
  tab.pointer_up()
  tab.click("Undo")
  expect bands(tab) == at_first and tab.is_disabled("Undo")
  tab.click("Redo")
  expect bands(tab) == "nnnnnnnddddddddpppppppnn" and tab.is_disabled("Redo")
}

test "a whole slide is one step too" {
  tab = open_tab("/")
  stroke(tab, :mouse, "Peak price slider", [20.0, 40.0, 80.0, 100.0].map(x => (x, 14.0)))
  expect tab.value("Peak price") != "36.0"
  tab.press("ctrl+z")
  expect tab.value("Peak price") == "36.0" and tab.is_disabled("Undo")
  tab.press("ctrl+shift+z")
  expect tab.value("Peak price") != "36.0"
}

test "a drag that ends where it began leaves nothing to undo" {
  tab = open_tab("/")
  sweep(tab, [18.0, 15.0, 18.0])
  tab.pointer_up()
  expect tab.is_disabled("Undo")
}

test "undoing in the middle of a drag ends it" {
  tab = open_tab("/")
  enter(tab, "Peak price", "50.5")
  sweep(tab, [18.0, 15.0])
  tab.press("ctrl+z")
  point_at_time(tab, 12.0)
  tab.pointer_up()
  expect bands(tab) == at_first and tab.value("Peak price") == "50.5"
}

test "the draft comes back after a reload, without what was undone" {
  tab = open_tab("/")
  enter(tab, "Peak price", "50.5")
  tab.type("Break even by adjusting", "Fixed fee")
  enter(tab, "Day price", "5")
  tab.click("Undo")
  tab.reload()
  expect (tab.value("Peak price"), tab.value("Day price")) == ("50.5", "24.0")
  expect tab.is_disabled("Fixed fee")
}

test "opening a tariff, or choosing another lever, leaves what's held" {
  tab = open_tab("/")
  tab.type("Hold at today's", "Margin")
  tab.type("Break even by adjusting", "Fixed fee")
  expect tab.value("Hold at today's") == "margin"
  tab.type("Open a tariff", "Gentle nudge")
  expect (tab.value("Hold at today's"), tab.value("Break even by adjusting")) == ("margin", "")
  expect tab.value("Fixed fee") == "10.00"
}

// These are the texts that the page stored before it had costs.
const earlier_town = `{"flexible":100,"with_cars":100,"is_staggered":false}`

const earlier_draft = `{"tariff":{"dial":{"bands":["day","night","night","night","night","night",`
  + `"night","day","day","day","day","sun","sun","sun","sun","day","day","day","day","peak","peak",`
  + `"peak","day","day"]},"prices":{"peak":29.0,"day":24.5,"sun":21.5,"night":23.0},"fee":10.00},`
  + `"balancer":"fee"}`

const earlier_shelf = `{"saved":[{"name":"Mine","tariff":{"dial":{"bands":["night","night","night",`
  + `"night","night","night","night","day","day","day","day","day","day","day","day","day","day",`
  + `"day","peak","peak","peak","peak","night","night"]},`
  + `"prices":{"peak":36.0,"day":24.0,"sun":16.0,"night":14.0},"fee":10.00}}]}`

test "what was stored before opens with the first costs, and revenue held" {
  tab = open_blank_tab()
  tab.store(:local, "assumptions", earlier_town)
  tab.store(:local, "draft", earlier_draft)
  tab.visit("/")
  tab.store(:unsent, "tariffs", earlier_shelf)
  tab.store(:session, "draft", earlier_draft)
  tab.reload()
  expect [tab.value("Flexible households"), tab.value("Homes with an electric car")]
    == ["100", "100"]
  expect bands(tab) == "dnnnnnnddddssssddddpppdd" and tab.value("Peak price") == "29.0"
  expect (tab.value("Hold at today's"), tab.value("Break even by adjusting")) == ("revenue", "fee")
  expect tab.value("Fixed fee") == "16.13" and figure(tab, "revenue")[1] == "−€21"
  expect (tab.value("Cost at 20:00"), tab.value("Peak cost")) == ("17.0", "80")
  expect row_names(tab)[..2] == ["Unsaved tariff", "Mine"]
  expect row(tab, "Mine").margin == "−€194,023"
}

// The page stored this draft before it had caps. Its shelf was still just as above.
const draft_before_caps = earlier_draft.replace(`"fee"}`, `"fee","held":"margin"}`)

test "what was stored before opens with no cap" {
  tab = open_tab("/")
  tab.store(:unsent, "tariffs", earlier_shelf)
  tab.store(:local, "draft", draft_before_caps)
  tab.store(:session, "draft", draft_before_caps)
  tab.reload()
  expect (tab.value("Hold at today's"), tab.value("Break even by adjusting")) == ("margin", "fee")
  expect (tab.value("Fixed fee"), tab.value("Cap on rises")) == ("6.15", "")
  expect row_names(tab)[..2] == ["Unsaved tariff", "Mine"]
  mine = row(tab, "Mine")
  expect (mine.terms, mine.revenue) == ("14c–36c, €10.00 fee", "−€17,693")
  tab.type("Open a tariff", "Mine")
  expect tab.value("Cap on rises") == "" and figure(tab, "revenue")[1] == "−€17,693"
}

test "a stored draft that has a lever following under a cap is set aside" {
  tab = open_blank_tab()
  tab.store(:local, "draft", earlier_draft.replace("10.00", `10.00,"cap":20`))
  tab.visit("/")
  expect bands(tab) == at_first and tab.value("Cap on rises") == ""
}

test "a stored draft that's missing an hour is set aside" {
  tab = open_blank_tab()
  whole = json.encode(Draft { tariff: examples.office_hours })
  tab.store(:local, "draft", whole)
  tab.visit("/")
  expect bands(tab) == "nnnnnnnndddddddddddnnnnn"
  damaged = whole.replace(`["night",`, "[")
  tab.store(:local, "draft", damaged)
  tab.store(:session, "draft", damaged)
  tab.reload()
  expect bands(tab) == at_first
}

test "a tab's draft outlasts a reload, though another tab has changed its own" {
  (first, second) = (open_tab("/"), open_tab("/"))
  enter(first, "Peak price", "50.5")
  second.type("Open a tariff", "Solar noon")
  first.reload()
  expect first.value("Peak price") == "50.5"
}

// Each number in a tab's draft, each band's hours, the lever that follows and what it holds.
fn draft_shown(tab: BrowserTab) -> List<Text> {
  Lever.all.map(lever => tab.value(lever.label)) + tab.texts(css(".lever .name")) + [
    tab.value("Break even by adjusting"),
    tab.value("Hold at today's"),
    tab.value("Cap on rises"),
  ]
}

fn edit_at_random(edit rng: random.Rng, tab: BrowserTab) {
  match rng.below(6) {
    0 => tab.type("Peak price slider", "{5 * rng.below(160)}")
    1 if tab.is_enabled("Break even by adjusting") =>
      tab.type("Break even by adjusting", "Fixed fee")
    2 if tab.is_enabled("Undo") => tab.click("Undo")
    3 => tab.type("Hold at today's", Held.all[rng.below(2)].label)
    4 => enter(tab, "Cap on rises", ["", "0", "35"][rng.below(3)])
    else => tab.type("Open a tariff", examples.all[rng.below(examples.all.size)].name)
  }
}

test "only its own edits change a tab's draft, and a new tab begins with the latest edit" {
  set_time_limit(8m)
  var rng = random.new(u64(each(0..4)))
  var tabs: List<BrowserTab> = [open_tab("/"), open_tab("/"), open_tab("/")]
  var drafts = tabs.map(tab => draft_shown(tab))
  var latest = drafts[0]
  for _ in 0..16 {
    chosen = rng.below(tabs.size)
    match rng.below(4) {
      0 => tabs[chosen].reload()
      1 => {
        tabs[chosen].close()
        tabs[chosen] = open_tab("/")
        drafts[chosen] = latest
      }
      else => {
        edit_at_random(edit rng, tabs[chosen])
        edited = draft_shown(tabs[chosen])
        if edited != drafts[chosen] { latest = edited }
        drafts[chosen] = edited
      }
    }

    expect tabs.map(tab => draft_shown(tab)) == drafts
  }
}

test "a slide that comes back to where it began keeps the price that it shows" {
  tab = open_tab("/")
  enter(tab, "Peak price", "40.2")

  // The slider goes by half cents, so its thumb is at 40, in the middle.
  middle = tab.bounding_box("Peak price slider").width / 2.0
  stroke(tab, :mouse, "Peak price slider", [middle, middle + 20.0, middle].map(x => (x, 14.0)))
  expect tab.value("Peak price") == "40.0"
  tab.reload()
  expect tab.value("Peak price") == "40.0"
}

test "however a drag ends, what it leaves on the screen is kept, and can be undone" {
  set_time_limit(120s)

  // Both of these are between their sliders' steps, with the thumb in the middle.
  tab = open_with(Lever.fee.set_in(Lever.peak.set_in(examples.cheap_nights, 402), 2510))
  middle = tab.bounding_box("Peak price slider").width / 2.0
  (target, start, away) = each(
    ("Peak price slider", (middle, 14.0), (middle + 30.0, 14.0)),
    ("Fixed fee slider", (middle, 14.0), (middle + 300.0, 14.0)),
    ("Price bands", on_ring(18.0), on_ring(16.0)),
  )

  before = draft_shown(tab)
  (device, is_interrupted) =
    each<(Device, Bool)>((:mouse, false), (:finger, false), (:finger, true))
  press_through(tab, device, target, [start, away, each(away, start)])
  if is_interrupted { tab.cancel_touch() } else { let_go(tab, device) }
  after = draft_shown(tab)
  expect tab.is_enabled("Undo") == (after != before)
  tab.reload()
  expect draft_shown(tab) == after
}
