import random
import ./sketches { draw_costs, draw_tariff }

fn named(costs: Costs, tariff: Tariff) -> List<(Int, Int)> {
  costs.periods_below_cost(tariff).map(period => (Int(period.start), Int(period.length)))
}

test "a price that equals its cost isn't below it, and a period past midnight comes last" {
  var costs = Costs { power: List.filled(24, 25), peak: 500 }
  expect named(costs, tariff.flat).is_empty()
  for hour in [0, 1, 5, 23] { costs.power[hour] = 25.1 }
  expect named(costs, tariff.flat) == [(5, 1), (23, 3)]
  costs.power[23] = 25
  expect named(costs, tariff.flat) == [(0, 2), (5, 1)]
}

test "each period is as long as it can be, whatever its bands, and they go by starting hour" {
  var rng = random.new(u64(each(0..200)))
  (costs, tariff) = (draw_costs(edit rng), draw_tariff(edit rng))
  two_days =
    List.filled_by(48, hour => tariff.price(tariff.dial.band_at(hour)) < costs.power[hour % 24])
  expected: List<(Int, Int)> = if two_days.has(false) {
    List
      .filled_by(24, hour => hour)
      .filter(hour => two_days[hour] and not two_days[hour + 23])
      .map(hour => (Int(hour), Int(two_days[hour..].find(false) else 0)))
  } else {
    [(0, 24)]
  }

  expect named(costs, tariff) == expected
}
