// The tariffs that come with the page. Each shows a different way to succeed or to go wrong.
import json { Json }
import ./day { Hour }
import ./dial { Band, Dial, Stretch }
import ./tariff { Prices, Tariff }

pub data Named { key name: Text, tariff: Tariff }
pub Named is Json

const gentle_dial = day_except([(:night, 1, 7), (:sun, 11, 15), (:peak, 19, 22)])

pub const all: List<Named> = [
  Named {
    name: "Cheap nights",
    tariff: Tariff {
      dial: day_except([(:peak, 18, 22), (:night, 22, 7)]),
      prices: Prices { peak: 36, day: 24, sun: 16, night: 14 },
      fee: 10,
    },
  },
  Named {
    name: "Office hours",
    tariff: Tariff {
      dial: day_except([(:night, 19, 8)]),
      prices: Prices { peak: 36, day: 29, sun: 16, night: 22 },
      fee: 10,
    },
  },
  Named {
    name: "Solar noon",
    tariff: Tariff {
      dial: day_except([(:sun, 11, 16), (:peak, 18, 22)]),
      prices: Prices { peak: 35, day: 23, sun: 12, night: 18 },
      fee: 12,
    },
  },
  Named {
    name: "Gentle nudge",
    tariff: Tariff {
      dial: gentle_dial,
      prices: Prices { peak: 29, day: 24.5, sun: 21.5, night: 23 },
      fee: 10,
    },
  },
  Named {
    name: "High fee",
    tariff: Tariff {
      dial: gentle_dial,
      prices: Prices { peak: 20, day: 15.5, sun: 12.5, night: 14 },
      fee: 35,
    },
  },
  Named { name: "Today's flat price", tariff: tariff.flat },
]

// Each exception is a band, the hour when it starts and the hour when it ends.
fn day_except(exceptions: [(Band, Hour, Hour)]) -> Dial {
  var dial = Dial.all_day(:day)
  for (band, start, end) in exceptions {
    dial = dial.painted(Stretch { band, start, length: day.hour(end - start) })
  }

  dial
}
