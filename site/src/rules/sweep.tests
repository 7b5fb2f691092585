import random
import ./sketches { draw_assumptions, draw_tariff }
import ./town

test "each setting has the revenue that running the town gives, on random tariffs" {
  var rng = random.new(u64(each(0..8)))
  lever = Lever.all[each(0..5)]
  tariff = draw_tariff(edit rng)
  homes = town.households(town.residents(), draw_assumptions(edit rng))
  today = Today(homes.filter(_ => rng.chance(0.02)))
  changes = revenue_changes(today, tariff, lever)
  expect changes.size == lever.highest() + 1
  for setting, change in changes {
    expect change == today.revenue_change(lever.set_in(copy tariff, setting))
  }
}

expect revenue_changes(Today([]), tariff.flat, each(Lever.day, :fee)).all(change => change == 0)
