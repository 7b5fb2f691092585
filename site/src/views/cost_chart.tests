import test_tabs { BrowserTab, css }
import ../driving { enter, open_with }
import ../reading { plotted }
import ../rules/examples

with test_tabs

fn below_cost(tab: BrowserTab) -> List<Text> { tab.texts(css("#below-cost")) }

fn hourly(tab: BrowserTab, shape: Str) -> List<Int> {
  plotted(tab, "#cost-chart .{shape}").chunks(4).map(quarters => {
    expect quarters.all(height => height == quarters[0])
    quarters[0]
  })
}

test "the hours that are sold below cost are named" {
  tab = open_with(examples.gentle_nudge)
  expect below_cost(tab) == [""]
  enter(tab, "Cost at 20:00", "40")
  expect below_cost(tab) == ["Sold below cost: 20–21."]
  tab.click("Restore the first costs")
  tab.click("Restore")
  tab.type("Open a tariff", "High fee")
  expect below_cost(tab) == ["Sold below cost: 18–19."]
}

test "they may be several stretches, pass midnight or be the whole day" {
  tab = open_with(examples.gentle_nudge)
  tab.paste("Paste all 24 costs", "30 ".repeat(24))
  expect below_cost(tab) == ["Sold below cost: all day."]
  tab.paste("Paste all 24 costs", "24 ".repeat(24))
  expect below_cost(tab) == ["Sold below cost: 01–07, 11–15."]
  tab.type("Open a tariff", "Cheap nights")
  expect below_cost(tab) == ["Sold below cost: 22–07."]
}

test "the chart has each hour's cost and price, on a scale with room for both" {
  tab = open_with(examples.high_fee)
  expect hourly(tab, "uncovered")[15..] == [80, 120, 120, 170, 170, 170, 170, 130, 130]
  expect hourly(tab, "price")[15..] == [155, 155, 155, 155, 200, 200, 200, 155, 155]
  expect hourly(tab, "covered")[15..] == [80, 120, 120, 155, 170, 170, 170, 130, 130]
  expect tab.texts(css("#cost-chart .gridline")) == ["10c", "20c"]
  enter(tab, "Cost at 03:00", "80")
  expect hourly(tab, "uncovered")[2..5] == [100, 800, 100]
  expect tab.attribute(css("#cost-chart svg"), "viewBox") == "0 -900 96 900"
  expect tab.attribute(css("#cost-chart .gridline", text: "80c"), "style") == "bottom: 88.89%;"
}
