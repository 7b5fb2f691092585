import ./sketches { dial_of }
import ./tariff { Prices, Tariff }

fn late_wash() -> Run {
  Run { appliance: :washer, program: [500, 100, 200], earliest: 90, delay: 5, longest_delay: 20 }
}

test "a run carries on past midnight" {
  var readings: Readings = day.no_readings()
  late_wash().add_to(edit readings)
  expect (readings[95], readings[0], readings[1]) == (500, 100, 200)
  expect readings.sum() == 800
  claim late_wash().energy() == 800
}

test "a run that crosses an edge pays each band for its own part" {
  prices = Prices { peak: 40, day: 25, sun: 25, night: 10 }
  rates = Tariff { dial: dial_of("nnnnnnndddddddddddpppppp"), prices, fee: 0 }.rates()
  expect late_wash().cost(rates) == 230_000
  expect late_wash().cost_after(0, rates) == 320_000
  expect late_wash().cost_after(6, rates) == 80_000
}
