import test_tabs { css, open_tab }
import ../driving { enter }
import ../model
import ../reading { figure, plotted }
import ../rules/examples

with test_tabs

test "if nobody is flexible, nothing moves" {
  tab = open_tab("/")
  tab.type("Flexible households", "0")
  expect tab.texts(css("#verdict")) == ["Nobody moves, so the evening peak stays."]
}

test "more cars change today's demand as well as the new one, even after a reload" {
  tab = open_tab("/")
  tab.type("Homes with an electric car", "80")
  tab.type("Flexible households", "30")
  tab.reload()
  usual = model.usual_homes(Assumptions { flexible: 30, with_cars: 80 })
  homes = usual.map(home => model.shifted(home, examples.cheap_nights))
  expect plotted(tab, "#demand .today") == model.demand(usual)
  expect plotted(tab, "#demand .load-car") == model.demand(homes)
}

test "staggered timers remove the new peak" {
  tab = open_tab("/")
  tab.click("Staggered timers")
  expect tab.texts(css("#verdict")) == ["The evening peak falls, and nothing overtakes it."]
  expect figure(tab, "day-peak")[1] == figure(tab, "evening-peak")[1]
  usual = model.usual_homes(Assumptions { is_staggered: true })
  expect plotted(tab, "#demand .load-car")
    == model.demand(usual.map(home => model.shifted(home, examples.cheap_nights)))
}

test "a stored town that's damaged gives way to the first one, and leaves the tariff and the costs" {
  tab = open_tab("/")
  enter(tab, "Peak price", "50")
  enter(tab, "Peak cost", "200")
  tab.store(:local, "assumptions", `{"flexible":101,"with_cars":80,"is_staggered":true}`)
  tab.reload()
  expect (tab.value("Flexible households"), tab.value("Homes with an electric car")) == ("60", "25")
  expect not tab.is_checked("Staggered timers")
  expect (tab.value("Peak price"), tab.value("Peak cost")) == ("50.0", "200")
}
