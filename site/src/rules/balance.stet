// Sets one lever so that a tariff brings in what today's does, once the households have responded.
import ./lever { Lever }
import ./outcome { Today }
import ./tariff { Tariff }

// Why a lever can't do that.
pub type Obstacle = has_no_hours | short_at_highest | over_at_zero

// If there's an obstacle, `tariff` is as near as the lever can get.
pub data Balanced { tariff: Tariff, obstacle: Obstacle? = none }

pub fn break_even(today: Today, tariff: Tariff, lever: Lever) -> Balanced {
  // Nothing but that lever is touched.
  claim result.tariff.dial == tariff.dial
  claim every other: Lever {
    other == lever or other.setting(result.tariff) == other.setting(tariff)
  }

  if lever.band is some(band) and not tariff.dial.bands.has(band) {
    return Balanced { tariff, obstacle: :has_no_hours }
  }

  var losing = trial(today, tariff, lever, 0)
  var gaining = trial(today, tariff, lever, lever.highest())
  if losing.change > 0 {
    return Balanced { tariff: lever.set_in(tariff, 0), obstacle: :over_at_zero }
  }

  if gaining.change < 0 {
    return Balanced { tariff: lever.set_in(tariff, gaining.setting), obstacle: :short_at_highest }
  }

  while losing.change < 0 and gaining.setting - losing.setting > 1 {
    next = trial(today, tariff, lever, guess_between(losing, gaining))
    if next.change > 0 { gaining = next } else { losing = next }
  }

  nearest = if gaining.change < -losing.change { gaining } else { losing }
  Balanced { tariff: lever.set_in(tariff, nearest.setting) }
}

// The change in revenue at one setting.
data Trial { setting: Int, change: Int }

fn trial(today: Today, tariff: Tariff, lever: Lever, setting: Int) -> Trial {
  Trial { setting, change: today.revenue_change(lever.set_in(tariff, setting)) }
}

// Each trial runs the whole town, in the middle of a drag. Revenue is nearly a straight line, so
// following that line takes far fewer trials than halving the range would.
fn guess_between(losing: Trial, gaining: Trial) -> Int {
  width = gaining.setting - losing.setting
  step = width * -losing.change / (gaining.change - losing.change)
  losing.setting + step.clamp(1, width - 1)
}
