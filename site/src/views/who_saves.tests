import test_tabs { css, open_tab }

with test_tabs

test "each group's figures and dots match the model's" {
  tab = open_tab("/")
  expect tab.texts(css(".summary > *")) == [
    "Retirees", "−€42 on average", "78 save, 106 pay more",
    "Families", "−€12 on average", "171 save, 129 pay more",
    "Night workers", "−€59 on average", "86 save, 14 pay more",
  ]

  expect ["down", "level", "up"].map(trend => tab.count(css("#group-retirees .dot.trend-{trend}")))
    == [78, 16, 106]
  expect tab.count(css(".dot.rigid")) == 240 and tab.count(css(".dot[r='4.2']")) == 150
}
