import ./sketches { dial_of }

test "each reading is charged at the price of its own hour" {
  tariff = Tariff {
    dial: dial_of("nnnnnnnddddssssdddppppdn"),
    prices: Prices { peak: 40, day: 25, sun: 12.5, night: 10 },
    fee: 7.50,
  }

  // A kWh is used at each of 06:45, 07:00 and 12:00, and two are used at 21:45.
  var readings = day.no_readings()
  for quarter in [27, 28, 48, 87, 87] { readings[quarter] += 1000 }
  cost = daily_cost(readings, tariff.rates())
  expect cost == 1_275_000
  expect tariff.uncapped_bill(cost) == 555_375_000
}

expect json.try_decode<Tariff>(json.encode(flat)) == flat
expect json.try_decode<Prices>(`{"peak":80.1,"day":1,"sun":1,"night":1}`) is none
expect json.try_decode<Prices>(`{"peak":80,"day":0,"sun":1,"night":1}`) is not none

test "a stored cap has to be a whole number from 0 to 100" {
  stored = json.encode(Tariff { ..flat, cap: 35 })
  expect json.try_decode<Tariff>(stored) == Tariff { ..flat, cap: 35 }
  expect json.try_decode<Tariff>(stored.replace("35", each("101", "-1", "12.5"))) is none
}
