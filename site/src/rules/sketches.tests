// Short ways for tests to write their data.
import ./day { Hour }
import ./dial { Band, Dial }
import ./household { Household }
import ./run { Appliance, Run }
import ./tariff { Prices, Tariff }

// Reads a dial from the initial of each hour's band.
pub fn dial_of(initials: Str) -> Dial {
  bands =
    initials.bytes.filter_map(initial => Band.all.first_where(band => band.name[0] == initial))
  Dial { bands }
}

// Peak is 40 cents, day 25, sun 15 and night 10, and the fee is today's.
pub fn tariff_of(initials: Str) -> Tariff {
  Tariff {
    dial: dial_of(initials),
    prices: Prices { peak: 40, day: 25, sun: 15, night: 10 },
    fee: 10,
  }
}

// An hour at 2 kW that usually starts `at` an hour, and may start at any time `from` one `to`
// another.
pub fn run_of(appliance: Appliance, from: Hour, at: Hour, to: Hour) -> Run {
  Run {
    appliance,
    program: [500, 500, 500, 500],
    earliest: from * 4,
    delay: day.hour(at - from) * 4,
    longest_delay: day.hour(to - from) * 4,
  }
}

// A flexible family that draws 400 W all day, besides these runs, and may draw 3 kW.
pub fn home_with(runs: List<Run>) -> Household {
  Household {
    id: 0,
    name: "Rossi",
    group: :families,
    base: List.filled(day.quarters, 100),
    runs,
    contract_watts: 3000,
    is_flexible: true,
    least_saving: 0,
    timing: :nearest,
  }
}
