// Sets one lever so that revenue or the margin is today's, once the households have responded.
import ./goal { Goal }
import ./lever { Lever }
import ./outcome { Today }
import ./sweep { change_at }
import ./tariff { Tariff }

// Why a lever can't do that.
pub type Obstacle = has_no_hours | short_at_highest | over_at_zero

// If there's an obstacle, `tariff` has the lever where that says, or as it was if it has no hours.
pub data Balanced { tariff: Tariff, obstacle: Obstacle? = none }

pub fn break_even(today: Today, goal: Goal, tariff: Tariff, lever: Lever) -> Balanced {
  require tariff.cap is none

  // Nothing but that lever is touched.
  claim result.tariff.dial == tariff.dial and result.tariff.cap is none
  claim every other: Lever {
    other == lever or other.setting(result.tariff) == other.setting(tariff)
  }

  // No setting comes nearer to today's, and a tie goes to the lower one.
  claim if result.obstacle is none {
    miss = goal.exact_change(today, result.tariff).abs()
    every setting in 0..=lever.highest() {
      other_miss = change_at(today, goal, tariff, lever, setting).abs()
      miss < other_miss or (miss == other_miss and lever.setting(result.tariff) <= setting)
    }
  }

  // An obstacle is reported just when it's real, and the lever is left where that says.
  claim result.obstacle == obstacle_for(today, goal, tariff, lever)
  claim match result.obstacle {
    some(:has_no_hours) => result.tariff == tariff
    some(:over_at_zero) => lever.setting(result.tariff) == 0
    some(:short_at_highest) => lever.setting(result.tariff) == lever.highest()
    none => true
  }

  if lever.band is some(band) and not tariff.dial.bands.has(band) {
    return Balanced { tariff, obstacle: :has_no_hours }
  }

  // Either can fall as a price rises and drives runs away, so it may pass today's several times.
  // That's why every setting is compared.
  changes = sweep.changes_along(today, goal, tariff, lever)
  if changes.all(change => change > 0) {
    return Balanced { tariff: lever.set_in(tariff, 0), obstacle: :over_at_zero }
  }

  if changes.all(change => change < 0) {
    return Balanced { tariff: lever.set_in(tariff, lever.highest()), obstacle: :short_at_highest }
  }

  Balanced { tariff: lever.set_in(tariff, nearest_to_zero(changes)) }
}

spec fn obstacle_for(today: Today, goal: Goal, tariff: Tariff, lever: Lever) -> Obstacle? {
  if lever is not :fee and (every band in tariff.dial.bands { lever.band != band }) {
    return :has_no_hours
  }

  if (every setting in 0..=lever.highest() { change_at(today, goal, tariff, lever, setting) > 0 }) {
    return :over_at_zero
  }

  if (every setting in 0..=lever.highest() { change_at(today, goal, tariff, lever, setting) < 0 }) {
    return :short_at_highest
  }

  none
}

fn nearest_to_zero(changes: [Int]) -> Int {
  require not changes.is_empty()
  claim 0 <= result < changes.size
  claim every change in changes { changes[result].abs() <= change.abs() }
  claim every earlier in 0..result { changes[result].abs() < changes[earlier].abs() }

  var nearest = 0
  for setting, change in changes {
    if change.abs() < changes[nearest].abs() { nearest = setting }
  }

  nearest
}
