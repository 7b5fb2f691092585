// What a tariff's cap does to the town, against the same tariff with no cap.
import ./outcome { Outcome, Today }
import ./tally { Tally }
import ./tariff { Cap, Tariff }

// `households` are those that are capped. `on_revenue` is negative if the cap lowers revenue. It
// isn't just what's `taken_off` their bills, since without the cap other runs would move.
pub data CapEffect { percent: Cap, households: Int, taken_off: Int, on_revenue: Int }

// `outcome` is this tariff's own, which the page has already worked out.
pub fn CapEffect.of(today: Today, tariff: Tariff, outcome: Outcome) -> CapEffect? {
  claim (result is none) == (tariff.cap is none)
  claim if result is some(effect) {
    effect.percent == tariff.cap
      and effect.households == outcome.bills.count(bill => bill.taken_off > 0)
      and effect.taken_off == outcome.bills.sum(bill => bill.taken_off)
      and effect.on_revenue
        == outcome.bills.sum(bill => bill.change)
          - today.exact_revenue_change(Tariff { ..tariff, cap: none })
  }

  percent = try tariff.cap
  town = Tally.of(outcome.bills)
  CapEffect {
    percent,
    households: town.capped,
    taken_off: town.taken_off,
    on_revenue: town.change - today.revenue_change(Tariff { ..tariff, cap: none }),
  }
}

// What a cap is said to do to revenue is just what removing it would undo.
pub proof fn removing_a_cap_undoes_its_effect(today: Today, tariff: Tariff) {
  claim if CapEffect.of(today, tariff, today.try_tariff(tariff)) returns some(effect) {
    if Tally.of(today.try_tariff(tariff).bills) returns capped {
      if Tally.of(today.try_tariff(Tariff { ..tariff, cap: none }).bills) returns uncapped {
        uncapped.change == capped.change - effect.on_revenue
      }
    }
  }
}
