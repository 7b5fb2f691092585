import csv
import json
import test_tabs { BrowserTab, css, open_tab, wait }
import ../driving { enter, save_as }
import ../model
import ../reading { bands }
import ../rules/costs { Costs, first_costs }
import ../rules/examples { Named }
import ../rules/household { Group, Household }
import ../rules/shelf { Shelf }
import ../rules/tariff { Tariff, flat }
import ../rules/town { Assumptions }

with test_tabs

fn names(tab: BrowserTab) -> List<Text> {
  tab.texts(css("#comparison .title .pair > :first-child"))
}

fn row(tab: BrowserTab, index: Int) -> List<Text> {
  tab.texts(css("#comparison .pair > *"))[index * 13..(index + 1) * 13]
}

fn changes(usual: [Household], shifted: [Household], tariff: Tariff) -> List<Int> {
  shifted.map(home => model.bill(home, tariff) - model.bill(usual[home.id], flat))
}

test "each example's figures match the model, on the town and the costs as they're set" {
  set_time_limit(120s)
  tab = open_tab("/")
  tab.type("Homes with an electric car", "40")
  enter(tab, "Peak cost", "150")
  costs = Costs { ..first_costs, peak: 150 }
  usual = model.usual_homes(Assumptions { with_cars: 40 })
  for index, example in examples.all {
    homes = usual.map(home => model.shifted(home, example.tariff))
    shown = row(tab, index)
    expect shown[2] == words.kilowatts(model.demand(homes).max() else 0)
    revenue = changes(usual, homes, example.tariff).sum()
    expect shown[4] == words.signed_euros(revenue)
    expect shown[5] == words.signed_percent(revenue, usual.sum(home => model.bill(home, flat)))
    expect shown[6] == words.signed_euros(
      model.margin(homes, example.tariff, costs) - model.margin(usual, flat, costs)
    )
    for group in Group.all {
      amounts = changes(usual, homes.filter(home => home.group == group), example.tariff)
      savers = words.percent(amounts.count(amount => amount <= -500_000), amounts.size)
      expect shown[7 + Int(group) * 2] == words.signed_euros(amounts.sum() / amounts.size)
      expect shown[8 + Int(group) * 2] == "{savers} save"
    }
  }
}

test "a row gives its tariff's terms, and says what became of the peak" {
  tab = open_tab("/")
  expect row(tab, 0)[..6]
    == ["Cheap nights", "14c–36c, €10.00 fee", "830 kW", "higher, 22:15", "−€17,693", "−3.1%"]
  expect row(tab, 5)[..4] == ["Today's flat price", "25c, €10.00 fee", "687 kW", "same, 20:30"]
  expect row(tab, 2)[3].starts_with("new, 22:") and row(tab, 3)[3].starts_with("lower, 20:")
}

test "revenue is a percentage of what the town pays as it's now set" {
  tab = open_tab("/")
  tab.type("Homes with an electric car", "100")
  expect row(tab, 0)[0] == "Cheap nights" and row(tab, 0)[4..6] == ["−€56,565", "−6.4%"]
}

test "the tariff on the clock is compared before it's saved, and only once afterward" {
  tab = open_tab("/")
  enter(tab, "Fixed fee", "15")
  unsaved = row(tab, 0)
  expect (unsaved[0], unsaved[4], unsaved[7]) == ("Unsaved tariff", "+€18,307", "+€18")
  save_as(tab, "Mine")
  expect names(tab).size == 7 and names(tab)[0] == "Mine" and row(tab, 0)[1..] == unsaved[1..]
}

test "a group's figure is colored by whether it saves" {
  tab = open_tab("/")
  (savings, rises) =
    (tab.texts(css("#comparison .trend-down")), tab.texts(css("#comparison .trend-up")))
  expect savings[..3] == ["−€42", "−€12", "−€59"] and savings.all(text => text.starts_with("−"))
  expect not rises.is_empty() and rises.all(text => text.starts_with("+"))
}

test "one retiree who doesn't save, or one family that does, isn't rounded away" {
  tab = open_tab("/")
  tab.type("Open a tariff", "Gentle nudge")
  enter(tab, "Fixed fee", "1")
  expect tab.is_visible("199 save, 1 pays more") and row(tab, 0)[8] == "99% save"
  tab.type("Open a tariff", "Office hours")
  enter(tab, "Fixed fee", "21")
  expect tab.count(css("#group-families .dot.trend-down")) == 1 and row(tab, 0)[10] == "1% save"
}

test "tariffs that don't fit on one page are on the next, and all are downloaded" {
  tab = open_tab("/")
  var saved = Shelf()
  for number in 0..50 { saved.put(Named { name: "Plan {number}", tariff: flat }) }
  tab.store(:local, "tariffs", json.encode(saved))
  tab.reload()
  var seen = names(tab)
  while tab.is_enabled("Next page") {
    tab.click("Next page")
    seen += names(tab)
  }

  expect seen == (saved.saved.reversed() + examples.all).map(named => named.name)
  tab.click("Download CSV")
  expect csv.rows(tab.downloads()[0].text(), ',')[1..].map(cells => cells[0]) == seen
}

test "the table sorts by a group, and a name opens its tariff" {
  tab = open_tab("/")
  tab.click(css("#comparison th button", text: "Retirees"))
  expect names(tab)[..2] == ["Solar noon", "Cheap nights"] and names(tab)[5] == "High fee"
  tab.click("Open Solar noon")
  expect bands(tab) == "dddddddddddsssssddppppdd"
  expect tab.texts(css(".is-open button")) == ["Solar noon"]
}

test "the Margin column comes after Revenue, and sorts" {
  tab = open_tab("/")
  expect tab.texts(css("#comparison th button"))[2..4] == ["Revenue", "Margin"]
  expect List.filled_by(6, index => row(tab, index)[6])
    == ["−€17,572", "−€17,445", "+€22,884", "+€27,750", "+€26,818", "€0"]
  tab.click(css("#comparison th button", text: "Margin"))
  expect names(tab) == [
    "Cheap nights", "Office hours", "Today's flat price", "Solar noon", "High fee", "Gentle nudge",
  ]
}

test "deleting asks first, and leaves the tariff on the clock" {
  tab = open_tab("/")
  enter(tab, "Peak price", "50.5")
  save_as(tab, "Mine")
  tab.click("Delete Mine")
  tab.click("Cancel")
  expect names(tab)[0] == "Mine"
  tab.click("Delete Mine")
  tab.click("Delete")
  tab.reload()
  expect names(tab)[..2] == ["Unsaved tariff", "Cheap nights"] and tab.value("Peak price") == "50.5"
}

test "the dialog names the tariff that will go, and not the one that's open" {
  tab = open_tab("/")
  save_as(tab, "One")
  enter(tab, "Peak price", "50.5")
  save_as(tab, "Two")
  wait(10s)  // The toasts may cover the button.
  tab.click("Delete One")
  expect tab.is_visible("Delete “One”?")
  tab.click("Delete")
  expect names(tab)[..2] == ["Two", "Cheap nights"] and tab.value("Open a tariff") == "Two"
}

test "deleting one tariff leaves the others" {
  tab = open_tab("/")
  for name in ["One", "Two", "Three"] { save_as(tab, name) }
  wait(10s)  // The toasts may cover the button.
  tab.click("Delete Two")
  tab.click("Delete")
  expect names(tab)[..3] == ["Three", "One", "Cheap nights"]
}

test "the download has each tariff's figures, its town and its price for every hour" {
  tab = open_tab("/")
  save_as(tab, `Notte, "bis"`)
  tab.click("Download CSV")
  rows = csv.rows(tab.downloads()[0].text(), ',')
  expect rows.size == 8 and rows[1][0] == `Notte, "bis"`
  expect rows[2][..12].join(" ") == "Cheap nights 830 22:15 -17693 -42 -12 -59 60 25 no 10.00 14.0"
  expect rows[0][28..30] == ["17:00 (c/kWh)", "18:00 (c/kWh)"]
  expect rows[2][28..35] == ["24.0", "36.0", "36.0", "36.0", "36.0", "14.0", "14.0"]
}

test "the download follows the town, and has the tariff that isn't saved yet" {
  tab = open_tab("/")
  tab.click("Staggered timers")
  tab.type("Flexible households", "85")
  enter(tab, "Peak price", "50.5")
  tab.click("Download CSV")
  unsaved = csv.rows(tab.downloads()[0].text(), ',')[1]
  expect unsaved[0] == "Unsaved tariff" and "{unsaved[1]} kW" == row(tab, 0)[2]
  expect unsaved[7..10] == ["85", "25", "yes"] and unsaved[29] == "50.5"
}

test "the download goes on to the margin, the changes in both costs, and the costs themselves" {
  tab = open_tab("/")
  tab.click("Download CSV")
  rows = csv.rows(tab.downloads()[0].text(), ',')
  expect rows[0][34..39] == [
    "23:00 (c/kWh)",
    "Margin change (€/year)",
    "Power cost change (€/year)",
    "Peak cost change (€/year)",
    "Peak cost (€/kW/year)",
  ]
  expect rows[0][39..63] == List.filled_by(24, hour => "Cost {hour.zero_pad(2)}:00 (c/kWh)")
  expect rows[1][35..40] == ["-17572", "-11539", "11418", "80", "10.0"]
  expect rows[1][56..63] == ["12.0", "17.0", "17.0", "17.0", "17.0", "13.0", "13.0"]

  // It follows the costs, for the tariff that isn't saved yet as well. A euro of fee is €7,200.
  tab.type("Open a tariff", "Gentle nudge")
  enter(tab, "Fixed fee", "11")
  enter(tab, "Cost at 20:00", "40")
  tab.click("Download CSV")
  later = csv.rows(tab.downloads()[1].text(), ',')
  expect (later[1][35], later[5][35], later[5][59]) == ("47024", "39824", "40.0")
  expect (row(tab, 0)[6], row(tab, 4)[6]) == ("+€47,024", "+€39,824")
}

test "a cap is saved, listed, downloaded and opened with its tariff" {
  tab = open_tab("/")
  tab.type("Open a tariff", "High fee")
  enter(tab, "Cap on rises", "35")
  expect names(tab)[0] == "Unsaved tariff" and tab.value("Open a tariff") == ""
  tab.click("Save tariff")
  expect tab.is_visible("Its bands, prices, fee and cap are kept in this browser.")
  enter(tab, "Name", "Promise")
  tab.type("Open a tariff", "Solar noon")
  tab.reload()
  expect tab.value("Cap on rises") == ""
  (promise, high_fee) = (row(tab, 0), row(tab, 5))
  expect promise[..2] == ["Promise", "12.5c–20c, €35.00 fee, 35% cap"]
  expect (promise[4], promise[6], promise[7]) == ("−€4,607", "+€26,382", "+€17")
  expect high_fee[..2] == ["High fee", "12.5c–20c, €35.00 fee"] and high_fee[4] == "−€4,171"

  tab.click("Download CSV")
  rows = csv.rows(tab.downloads()[0].text(), ',')
  expect rows.map(cells => cells[63..].join("|")) == ["Cap (%)", "35", "", "", "", "", "", ""]
  expect rows.all(cells => cells.size == 64) and (rows[1][3], rows[6][3]) == ("-4607", "-4171")

  // Opening it also stops whatever was following.
  tab.type("Break even by adjusting", "Fixed fee")
  tab.click("Open Promise")
  expect (tab.value("Cap on rises"), tab.value("Break even by adjusting")) == ("35", "")
}

test "a cap of 0 isn't taken for none" {
  tab = open_tab("/")
  enter(tab, "Cap on rises", "0")
  tab.reload()
  expect tab.value("Cap on rises") == "0" and row(tab, 0)[1] == "14c–36c, €10.00 fee, 0% cap"
  tab.click("Download CSV")
  expect csv.rows(tab.downloads()[0].text(), ',')[1][63] == "0"
}
