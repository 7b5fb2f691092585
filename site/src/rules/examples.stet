// The tariffs that come with the page. Each shows a different way to succeed or to go wrong.
import json { Json }
import ./day { Hour }
import ./dial { Band, Dial, Stretch }
import ./tariff { Prices, Tariff }

pub data Named { key name: Text, tariff: Tariff }
pub Named is Json

pub const all: List<Named> = [
  Named { name: "Cheap nights", tariff: cheap_nights },
  Named { name: "Office hours", tariff: office_hours },
  Named { name: "Solar noon", tariff: solar_noon },
  Named { name: "Gentle nudge", tariff: gentle_nudge },
  Named { name: "High fee", tariff: high_fee },
  Named { name: "Today's flat price", tariff: tariff.flat },
]

pub const cheap_nights = Tariff {
  dial: day_except([(:peak, 18, 22), (:night, 22, 7)]),
  prices: Prices { peak: 36, day: 24, sun: 16, night: 14 },
  fee: 10,
}

pub const office_hours = Tariff {
  dial: day_except([(:night, 19, 8)]),
  prices: Prices { peak: 36, day: 29, sun: 16, night: 22 },
  fee: 10,
}

pub const solar_noon = Tariff {
  dial: day_except([(:sun, 11, 16), (:peak, 18, 22)]),
  prices: Prices { peak: 35, day: 23, sun: 12, night: 18 },
  fee: 12,
}

pub const gentle_nudge = Tariff {
  dial: day_except([(:night, 1, 7), (:sun, 11, 15), (:peak, 19, 22)]),
  prices: Prices { peak: 29, day: 24.5, sun: 21.5, night: 23 },
  fee: 10,
}

pub const high_fee = Tariff {
  dial: gentle_nudge.dial,
  prices: Prices { peak: 20, day: 15.5, sun: 12.5, night: 14 },
  fee: 35,
}

// Each exception is a band, the hour when it starts and the hour when it ends.
fn day_except(exceptions: [(Band, Hour, Hour)]) -> Dial {
  var dial = Dial.all_day(:day)
  for (band, start, end) in exceptions {
    dial = dial.painted(Stretch { band, start, length: day.hour(end - start) })
  }

  dial
}
