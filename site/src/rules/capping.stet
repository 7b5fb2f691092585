// How a tariff's cap holds down a household's bill. Amounts are for a year, in millionths of a
// euro.
import ./tariff { Cap }

// `uncapped` is what the prices and fee come to, and `today` is the household's own bill today.
pub spec fn exact_bill(uncapped: Int, today: Int, cap: Cap?) -> Int {
  percent = cap else return uncapped
  min(uncapped, (today * (100 + percent)).floor_div(100))
}

pub fn bill(uncapped: Int, today: Int, cap: Cap?) -> Int {
  claim result == exact_bill(uncapped, today, cap)

  // The bill never rises by more than the cap, which takes off no more than it has to.
  claim is_within(result - today, today, cap) and result <= uncapped
  claim result == uncapped or not is_within(result + 1 - today, today, cap)

  percent = cap else return uncapped
  min(uncapped, today + (today * percent).floor_div(100))
}

// Whether a change in a bill keeps the promise.
pub spec fn is_within(change: Int, today: Int, cap: Cap?) -> Bool {
  percent = cap else return true
  change * 100 <= today * percent
}

expect bill(1500, 1000, none) == 1500 and bill(1500, 1000, 35) == 1350
expect bill(1500, 1000, each(50, 100)) == 1500
expect bill(1001, 1000, 0) == 1000 and bill(900, 1000, 0) == 900
expect bill(2000, 999, 10) == 1098
