import random
import ./costs { first_costs }
import ./margin { Margin }
import ./sketches { draw_assumptions, draw_costs, draw_tariff }
import ./town

test "each setting has the revenue and the margin that running the town gives, on random tariffs" {
  var rng = random.new(u64(each(0..8)))
  lever = Lever.all[each(0..5)]
  tariff = draw_tariff(edit rng)
  homes = town.households(town.residents(), draw_assumptions(edit rng))
  today = Today(homes.filter(_ => rng.chance(0.02)))
  costs = draw_costs(edit rng)
  changes = changes_along(today, :revenue, tariff, lever)
  margins = changes_along(today, :margin(costs), tariff, lever)
  expect changes.size == lever.highest() + 1 and margins.size == changes.size
  for setting, change in changes {
    tried = lever.set_in(copy tariff, setting)
    expect change == today.revenue_change(tried)
    expect margins[setting] == Margin.of(today.try_tariff(tried), costs).change
  }
}

expect changes_along(
  Today([]),
  each(Goal.revenue, :margin(first_costs)),
  tariff.flat,
  each(Lever.day, :fee),
).all(change => change == 0)
