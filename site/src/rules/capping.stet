// How a tariff's cap holds down a household's bill. Amounts are for a year, in millionths of a
// euro.
import ./household { Household }
import ./tariff { Cap, Tariff, days_per_year }

// `uncapped` is what the prices and fee come to, and `today` is the household's own bill today.
pub spec fn exact_capped_bill(uncapped: Int, today: Int, cap: Cap?) -> Int {
  percent = cap else return uncapped
  min(uncapped, (today * (100 + percent)).floor_div(100))
}

pub fn capped_bill(uncapped: Int, today: Int, cap: Cap?) -> Int {
  claim result == exact_capped_bill(uncapped, today, cap)

  // The bill never rises by more than the cap, which takes off no more than it has to.
  claim is_within(result - today, today, cap) and result <= uncapped
  claim result == uncapped or not is_within(result + 1 - today, today, cap)

  percent = cap else return uncapped
  min(uncapped, today + (today * percent).floor_div(100))
}

// Whether a change in a bill keeps the promise.
pub spec fn is_within(change: Int, today: Int, cap: Cap?) -> Bool {
  percent = cap else return true
  change * 100 <= today * percent
}

// A household's *excess* is what the cap takes off each of its usual days, rounded up. It has to
// save more than that before its bill falls.
pub spec fn exact_excess(usual: Household, today: Int, tariff: Tariff) -> Int {
  claim result >= 0

  unmoved = usual.exact_uncapped_bill(tariff)
  (unmoved - exact_capped_bill(unmoved, today, tariff.cap) + 364) / 365
}

pub fn excess(usual: Household, today: Int, tariff: Tariff) -> Size {
  claim result == exact_excess(usual, today, tariff)

  if tariff.cap is none { return 0 }
  unmoved = usual.uncapped_bill(tariff)
  (unmoved - capped_bill(unmoved, today, tariff.cap)).ceil_div(days_per_year)
}

expect capped_bill(1500, 1000, none) == 1500 and capped_bill(1500, 1000, 35) == 1350
expect capped_bill(1500, 1000, each(50, 100)) == 1500
expect capped_bill(1001, 1000, 0) == 1000 and capped_bill(900, 1000, 0) == 900
expect capped_bill(2000, 999, 10) == 1098
