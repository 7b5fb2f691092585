// Sets one lever so that a tariff brings in what today's does, once the households have responded.
import ./lever { Lever }
import ./outcome { Today }
import ./sweep
import ./tariff { Tariff }

// Why a lever can't do that.
pub type Obstacle = has_no_hours | short_at_highest | over_at_zero

// If there's an obstacle, `tariff` has the lever where that says, or as it was if it has no hours.
pub data Balanced { tariff: Tariff, obstacle: Obstacle? = none }

pub fn break_even(today: Today, tariff: Tariff, lever: Lever) -> Balanced {
  // Nothing but that lever is touched.
  claim result.tariff.dial == tariff.dial
  claim every other: Lever {
    other == lever or other.setting(result.tariff) == other.setting(tariff)
  }

  if lever.band is some(band) and not tariff.dial.bands.has(band) {
    return Balanced { tariff, obstacle: :has_no_hours }
  }

  // Revenue can fall as a price rises and drives runs away, so it may pass today's several times.
  // That's why every setting is compared.
  changes = sweep.revenue_changes(today, tariff, lever)
  if changes.all(change => change > 0) {
    return Balanced { tariff: lever.set_in(tariff, 0), obstacle: :over_at_zero }
  }

  if changes.all(change => change < 0) {
    return Balanced { tariff: lever.set_in(tariff, lever.highest()), obstacle: :short_at_highest }
  }

  Balanced { tariff: lever.set_in(tariff, nearest_to_zero(changes)) }
}

// A tie goes to the lower setting.
fn nearest_to_zero(changes: [Int]) -> Int {
  var nearest = 0
  for setting, change in changes {
    if change.abs() < changes[nearest].abs() { nearest = setting }
  }

  nearest
}
