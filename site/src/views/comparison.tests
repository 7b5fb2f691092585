import json
import test_tabs { css, open_tab, wait }
import ../driving { downloaded, enter, save_as }
import ../model
import ../reading { Row, Sheet, bands, open_row, row, row_names, rows }
import ../rules/costs { Costs, first_costs }
import ../rules/examples { Named }
import ../rules/household { Group, Household }
import ../rules/shelf { Shelf }
import ../rules/tariff { Tariff, flat }
import ../rules/town { Assumptions }

with test_tabs

fn changes(usual: [Household], shifted: [Household], tariff: Tariff) -> List<Int> {
  shifted.map(home => model.bill(home, tariff) - model.bill(usual[home.id], flat))
}

test "each example's figures match the model, on the town and the costs as they're set" {
  set_time_limit(120s)
  tab = open_tab("/")
  tab.type("Homes with an electric car", "40")
  enter(tab, "Peak cost", "150")
  costs = Costs { ..first_costs, peak: 150 }
  usual = model.usual_homes(Assumptions { with_cars: 40 })
  expect row_names(tab) == examples.all.map(example => example.name)
  for example in examples.all {
    homes = usual.map(home => model.shifted(home, example.tariff))
    shown = row(tab, example.name)
    expect shown.peak == words.kilowatts(model.demand(homes).max() else 0)
    revenue = changes(usual, homes, example.tariff).sum()
    expect shown.revenue == words.signed_euros(revenue)
    expect shown.revenue_percent
      == words.signed_percent(revenue, usual.sum(home => model.bill(home, flat)))
    expect shown.margin == words.signed_euros(
      model.margin(homes, example.tariff, costs) - model.margin(usual, flat, costs)
    )
    for group in Group.all {
      amounts = changes(usual, homes.filter(home => home.group == group), example.tariff)
      savers = words.percent(amounts.count(amount => amount <= -500_000), amounts.size)
      cell = match group {
        :retirees => shown.retirees
        :families => shown.families
        :night_workers => shown.night_workers
      }

      expect cell.average == words.signed_euros(amounts.sum() / amounts.size)
      expect cell.savers == "{savers} save"
    }
  }
}

test "a row gives its tariff's terms, and says what became of the peak" {
  tab = open_tab("/")
  (cheap, today) = (row(tab, "Cheap nights"), row(tab, "Today's flat price"))
  expect cheap.terms == "14c–36c, €10.00 fee"
  expect (cheap.peak, cheap.peak_note) == ("830 kW", "higher, 22:15")
  expect (cheap.revenue, cheap.revenue_percent) == ("−€17,693", "−3.1%")
  expect today.terms == "25c, €10.00 fee"
  expect (today.peak, today.peak_note) == ("687 kW", "same, 20:30")
  expect row(tab, "Solar noon").peak_note.starts_with("new, 22:")
  expect row(tab, "Gentle nudge").peak_note.starts_with("lower, 20:")
}

test "revenue is a percentage of what the town pays as it's now set" {
  tab = open_tab("/")
  tab.type("Homes with an electric car", "100")
  top = rows(tab)[0]
  expect (top.name, top.revenue, top.revenue_percent) == ("Cheap nights", "−€56,565", "−6.4%")
}

test "the tariff on the clock is compared before it's saved, and only once afterward" {
  tab = open_tab("/")
  enter(tab, "Fixed fee", "15")
  unsaved = rows(tab)[0]
  expect (unsaved.name, unsaved.revenue, unsaved.retirees.average)
    == ("Unsaved tariff", "+€18,307", "+€18")
  save_as(tab, "Mine")
  expect rows(tab).size == 7 and rows(tab)[0] == Row { ..unsaved, name: "Mine" }
}

test "a group's figure is colored by whether it saves" {
  tab = open_tab("/")
  (savings, rises) =
    (tab.texts(css("#comparison .trend-down")), tab.texts(css("#comparison .trend-up")))
  expect savings[..3] == ["−€42", "−€12", "−€59"] and savings.all(text => text.starts_with("−"))
  expect not rises.is_empty() and rises.all(text => text.starts_with("+"))
}

test "one retiree who doesn't save, or one family that does, isn't rounded away" {
  tab = open_tab("/")
  tab.type("Open a tariff", "Gentle nudge")
  enter(tab, "Fixed fee", "1")
  expect tab.is_visible("199 save, 1 pays more") and open_row(tab).retirees.savers == "99% save"
  tab.type("Open a tariff", "Office hours")
  enter(tab, "Fixed fee", "21")
  expect tab.count(css("#group-families .dot.trend-down")) == 1
  expect open_row(tab).families.savers == "1% save"
}

test "tariffs that don't fit on one page are on the next, and all are downloaded" {
  tab = open_tab("/")
  var saved = Shelf()
  for number in 0..50 { saved.put(Named { name: "Plan {number}", tariff: flat }) }
  tab.store(:local, "tariffs", json.encode(saved))
  tab.reload()
  var seen = row_names(tab)
  while tab.is_enabled("Next page") {
    tab.click("Next page")
    seen += row_names(tab)
  }

  expect seen == (saved.saved.reversed() + examples.all).map(named => named.name)
  expect Sheet(downloaded(tab)).column("Tariff") == seen
}

test "the table sorts by a group, and a name opens its tariff" {
  tab = open_tab("/")
  tab.click(css("#comparison th button", text: "Retirees"))
  expect row_names(tab)[..2] == ["Solar noon", "Cheap nights"] and row_names(tab)[5] == "High fee"
  tab.click("Open Solar noon")
  expect bands(tab) == "dddddddddddsssssddppppdd"
  expect tab.texts(css(".is-open button")) == ["Solar noon"]
}

test "the tariff that isn't saved comes last when the names are sorted, either way" {
  tab = open_tab("/")
  enter(tab, "Fixed fee", "15")
  by_name = examples.all.map(example => example.name).sorted()
  tab.click(css("#comparison th button", text: "Tariff"))
  expect row_names(tab) == by_name + ["Unsaved tariff"]
  tab.click(css("#comparison th button", text: "Tariff"))
  expect row_names(tab) == by_name.reversed() + ["Unsaved tariff"]
}

test "the Margin column comes after Revenue, and sorts" {
  tab = open_tab("/")
  expect tab.texts(css("#comparison th button"))[2..4] == ["Revenue", "Margin"]
  expect rows(tab).map(shown => shown.margin)
    == ["−€17,572", "−€17,445", "+€22,884", "+€27,750", "+€26,818", "€0"]
  tab.click(css("#comparison th button", text: "Margin"))
  expect row_names(tab) == [
    "Cheap nights", "Office hours", "Today's flat price", "Solar noon", "High fee", "Gentle nudge",
  ]
}

test "deleting asks first, and leaves the tariff on the clock" {
  tab = open_tab("/")
  enter(tab, "Peak price", "50.5")
  save_as(tab, "Mine")
  tab.click("Delete Mine")
  tab.click("Cancel")
  expect row_names(tab)[0] == "Mine"
  tab.click("Delete Mine")
  tab.click("Delete")
  tab.reload()
  expect row_names(tab)[..2] == ["Unsaved tariff", "Cheap nights"]
    and tab.value("Peak price") == "50.5"
}

test "the dialog names the tariff that will go, and not the one that's open" {
  tab = open_tab("/")
  save_as(tab, "One")
  enter(tab, "Peak price", "50.5")
  save_as(tab, "Two")
  wait(10s)  // The toasts may cover the button.
  tab.click("Delete One")
  expect tab.is_visible("Delete “One”?")
  tab.click("Delete")
  expect row_names(tab)[..2] == ["Two", "Cheap nights"] and tab.value("Open a tariff") == "Two"
}

test "deleting one tariff leaves the others" {
  tab = open_tab("/")
  for name in ["One", "Two", "Three"] { save_as(tab, name) }
  wait(10s)  // The toasts may cover the button.
  tab.click("Delete Two")
  tab.click("Delete")
  expect row_names(tab)[..3] == ["Three", "One", "Cheap nights"]
}

test "the download's columns keep their order, for spreadsheets that rely on it" {
  hours = List.filled_by(24, hour => "{hour.zero_pad(2)}:00 (c/kWh)")
  first: List<Text> = [
    "Tariff",
    "Peak (kW)",
    "Peak at",
    "Revenue change (€/year)",
    "Retirees' average change (€/year)",
    "Families' average change (€/year)",
    "Night workers' average change (€/year)",
    "Flexible (%)",
    "With cars (%)",
    "Staggered timers",
    "Fixed fee (€/month)",
  ]
  supply: List<Text> = [
    "Margin change (€/year)",
    "Power cost change (€/year)",
    "Peak cost change (€/year)",
    "Peak cost (€/kW/year)",
  ]
  expect Sheet(downloaded(open_tab("/"))).headings
    == first + hours + supply + hours.map(hour => "Cost {hour}") + ["Cap (%)"]
}

fn expect_cells(sheet: Sheet, name: Str, cells: [(Str, Str)]) {
  for (heading, text) in cells { expect sheet.cell(name, heading) == text }
}

// One of a line's two runs of 24 columns, with a space between each hour and the next.
fn hourly(sheet: Sheet, name: Str, prefix: Str = "") -> Text {
  List.filled_by(24, hour => sheet.cell(name, "{prefix}{hour.zero_pad(2)}:00 (c/kWh)")).join(" ")
}

test "the download has each tariff's figures, its town and its price for every hour" {
  tab = open_tab("/")
  save_as(tab, `Notte, "bis"`)
  sheet = Sheet(downloaded(tab))
  expect sheet.column("Tariff") == [`Notte, "bis"`] + examples.all.map(example => example.name)
  expect_cells(sheet, "Cheap nights", [
    ("Peak (kW)", "830"),
    ("Peak at", "22:15"),
    ("Revenue change (€/year)", "-17693"),
    ("Retirees' average change (€/year)", "-42"),
    ("Families' average change (€/year)", "-12"),
    ("Night workers' average change (€/year)", "-59"),
    ("Flexible (%)", "60"),
    ("With cars (%)", "25"),
    ("Staggered timers", "no"),
    ("Fixed fee (€/month)", "10.00"),
  ])
  expect hourly(sheet, "Cheap nights")
    == "14.0 ".repeat(7) + "24.0 ".repeat(11) + "36.0 ".repeat(4) + "14.0 14.0"
}

test "the download follows the town, and has the tariff that isn't saved yet" {
  tab = open_tab("/")
  tab.click("Staggered timers")
  tab.type("Flexible households", "85")
  enter(tab, "Peak price", "50.5")
  sheet = Sheet(downloaded(tab))
  expect sheet.column("Tariff")[0] == "Unsaved tariff"
  expect "{sheet.cell("Unsaved tariff", "Peak (kW)")} kW" == open_row(tab).peak
  expect_cells(sheet, "Unsaved tariff", [
    ("Flexible (%)", "85"),
    ("With cars (%)", "25"),
    ("Staggered timers", "yes"),
    ("18:00 (c/kWh)", "50.5"),
  ])
}

test "the download goes on to the margin, the changes in both costs, and the costs themselves" {
  tab = open_tab("/")
  sheet = Sheet(downloaded(tab))
  expect_cells(sheet, "Cheap nights", [
    ("Margin change (€/year)", "-17572"),
    ("Power cost change (€/year)", "-11539"),
    ("Peak cost change (€/year)", "11418"),
    ("Peak cost (€/kW/year)", "80"),
  ])
  costs = hourly(sheet, "Cheap nights", prefix: "Cost ")
  expect costs.starts_with("10.0 ") and costs.ends_with(" 12.0 17.0 17.0 17.0 17.0 13.0 13.0")

  // It follows the costs, for the tariff that isn't saved yet as well. A euro of fee is €7,200.
  tab.type("Open a tariff", "Gentle nudge")
  enter(tab, "Fixed fee", "11")
  enter(tab, "Cost at 20:00", "40")
  later = Sheet(downloaded(tab))
  expect later.cell("Unsaved tariff", "Margin change (€/year)") == "47024"
  expect later.cell("Gentle nudge", "Margin change (€/year)") == "39824"
  expect later.cell("Gentle nudge", "Cost 20:00 (c/kWh)") == "40.0"
  expect (open_row(tab).margin, row(tab, "Gentle nudge").margin) == ("+€47,024", "+€39,824")
}

test "a cap is saved, listed, downloaded and opened with its tariff" {
  tab = open_tab("/")
  tab.type("Open a tariff", "High fee")
  enter(tab, "Cap on rises", "35")
  expect row_names(tab)[0] == "Unsaved tariff" and tab.value("Open a tariff") == ""
  tab.click("Save tariff")
  expect tab.is_visible("Its bands, prices, fee and cap are kept in this browser.")
  enter(tab, "Name", "Promise")
  tab.type("Open a tariff", "Solar noon")
  tab.reload()
  expect tab.value("Cap on rises") == ""
  (promise, high_fee) = (rows(tab)[0], row(tab, "High fee"))
  expect (promise.name, promise.terms) == ("Promise", "12.5c–20c, €35.00 fee, 35% cap")
  expect (promise.revenue, promise.margin, promise.retirees.average)
    == ("−€4,607", "+€26,382", "+€17")
  expect (high_fee.terms, high_fee.revenue) == ("12.5c–20c, €35.00 fee", "−€4,171")

  sheet = Sheet(downloaded(tab))
  expect sheet.column("Cap (%)") == ["35", "", "", "", "", "", ""]
  expect sheet.cell("Promise", "Revenue change (€/year)") == "-4607"
  expect sheet.cell("High fee", "Revenue change (€/year)") == "-4171"

  // Opening it also stops whatever was following.
  tab.type("Break even by adjusting", "Fixed fee")
  tab.click("Open Promise")
  expect (tab.value("Cap on rises"), tab.value("Break even by adjusting")) == ("35", "")
}

test "a cap of 0 isn't taken for none" {
  tab = open_tab("/")
  enter(tab, "Cap on rises", "0")
  tab.reload()
  expect tab.value("Cap on rises") == "0" and open_row(tab).terms == "14c–36c, €10.00 fee, 0% cap"
  expect Sheet(downloaded(tab)).cell("Unsaved tariff", "Cap (%)") == "0"
}
