import test_tabs { css, open_tab }
import ../model
import ../rules/examples { cheap_nights }
import ../rules/tariff { flat }

with test_tabs

test "each group's figures and dots match the model's" {
  tab = open_tab("/")
  expect tab.texts(css(".summary > *")) == [
    "Retirees", "−€42 on average", "78 save, 106 pay more",
    "Families", "−€12 on average", "171 save, 129 pay more",
    "Night workers", "−€59 on average", "86 save, 14 pay more",
  ]

  expect ["down", "level", "up"].map(trend => tab.count(css("#group-retirees .dot.trend-{trend}")))
    == [78, 16, 106]
  expect tab.count(css(".dot.rigid")) == 240 and tab.count(css(".dot[r='4.2']")) == 150
}

test "a dot's size and fill belong to the household whose bill it shows" {
  tab = open_tab("/")
  savers = model.usual_homes().filter(
    home => model.bill(model.shifted(home, cheap_nights), cheap_nights) - model.bill(home, flat)
      <= -500_000
  )
  for group in Group.all {
    members = savers.filter(home => home.group == group)
    dots = "#group-{group.name} .dot.trend-down"
    expect tab.count(css("{dots}.rigid")) == members.count(home => not home.is_flexible)
    expect tab.count(css("{dots}[r='4.2']")) == members.count(home => home.has_car())
  }
}

test "a dot is where the axis says that its change is" {
  tab = open_tab("/")
  expect tab.texts(css(".group ~ .axis span"))
    == ["−€500", "−€100", "−€25", "€0", "+€25", "+€100", "+€500"]
  expect tab.attribute(css(".group ~ .axis span:first-child"), "style") == "left: 3%;"

  // The best off family saves €486.50, and 50 − 47 × asinh(486.5 / 30) / asinh(500 / 30) is 3.37.
  tab.press_in("Families, from best off to worst", "home")
  expect tab.attribute(css(".chosen"), "cx") == "3.37%"
}
