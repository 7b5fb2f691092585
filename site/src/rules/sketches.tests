// Short ways for tests to write their data.
import random { Rng }
import ./costs { Costs }
import ./day { Hour }
import ./dial { Band, Dial, Stretch }
import ./household { Household }
import ./run { Appliance, Run }
import ./tariff { Cents, Euros, Prices, Tariff }
import ./town { Assumptions }

// Reads a dial from the initial of each hour's band.
pub fn dial_of(initials: Str) -> Dial {
  bands =
    initials.bytes.filter_map(initial => Band.all.first_where(band => band.name[0] == initial))
  Dial { bands }
}

// Peak is 40 cents, day 25, sun 15 and night 10, and the fee is today's.
pub fn tariff_of(initials: Str) -> Tariff {
  Tariff {
    dial: dial_of(initials),
    prices: Prices { peak: 40, day: 25, sun: 15, night: 10 },
    fee: 10,
  }
}

// Peak is 18–22, and one hour of Day comes between that and Night.
pub const night_from_23 = tariff_of("nnnnnnndddddddddddppppdn")

// An hour at 2 kW that usually starts `at` an hour, and may start at any time `from` one `to`
// another.
pub fn run_of(appliance: Appliance, from: Hour, at: Hour, to: Hour) -> Run {
  Run {
    appliance,
    program: [500, 500, 500, 500],
    earliest: from * 4,
    delay: day.hour(at - from) * 4,
    longest_delay: day.hour(to - from) * 4,
  }
}

// A flexible family that draws 400 W all day, besides these runs, and may draw 3 kW.
pub fn home_with(runs: List<Run>) -> Household {
  Household {
    id: 0,
    name: "Rossi",
    group: :families,
    base: List.filled(day.quarters, 100),
    runs,
    contract_watts: 3000,
    is_flexible: true,
    least_saving: 0,
    timing: :nearest,
  }
}

// Stet's own generated values lean toward the ends of their ranges, where few households hesitate.
// So these two draw evenly, and half of the tariffs have prices within 6 cents of each other.
pub fn draw_tariff(edit rng: Rng) -> Tariff {
  var tariff = tariff_of("nnnnnnnddddssssdddppppnn")
  (low, high) = if rng.chance(0.5) { (200, 260) } else { (0, 800) }
  for band in Band.all {
    tariff.dial = tariff.dial.painted(Stretch { band, start: rng.below(24), length: rng.below(7) })
    tariff.set_price(band, Cents.units(rng.between(low, high)))
  }

  tariff.fee = Euros.units(rng.between(0, 2500))
  tariff
}

pub fn draw_assumptions(edit rng: Rng) -> Assumptions {
  Assumptions {
    flexible: 5 * rng.between(0, 20),
    with_cars: 5 * rng.between(0, 20),
    is_staggered: rng.chance(0.5),
  }
}

pub fn draw_costs(edit rng: Rng) -> Costs {
  highest = if rng.chance(0.5) { 300 } else { 800 }
  Costs {
    power: List.filled_by(day.hours, _ => Cents.units(rng.between(0, highest))),
    peak: rng.between(0, 500),
  }
}
