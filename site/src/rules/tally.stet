// Adds up and ranks the bills of a group, or of the whole town.
import ./outcome { Bill }
import ./trend { trend_of }

// For the whole town, `today` and `change` are the utility's revenue.
pub data Tally {
  households: Int,
  saving: Int,
  paying_more: Int,
  capped: Int,
  today: Int,
  change: Int,
  taken_off: Int,
}

pub fn Tally.of(bills: [Bill]) -> Tally {
  claim result.today == bills.sum(bill => bill.today)
    and result.change == bills.sum(bill => bill.change)
  claim result.saving == bills.count(bill => bill.change <= -500_000)
  claim result.paying_more == bills.count(bill => bill.change >= 500_000)
  claim result.capped == bills.count(bill => bill.taken_off > 0)
    and result.taken_off == bills.sum(bill => bill.taken_off)
  claim result.households == bills.size

  Tally {
    households: bills.size,
    saving: bills.count(bill => trend_of(bill.change) is :down),
    paying_more: bills.count(bill => trend_of(bill.change) is :up),
    capped: bills.count(bill => bill.taken_off > 0),
    today: bills.sum(bill => bill.today),
    change: bills.sum(bill => bill.change),
    taken_off: bills.sum(bill => bill.taken_off),
  }
}

pub fn Tally.average_change(self) -> Int {
  claim if @households > 0 { (@change - result * @households).abs() < @households }

  if @households == 0 { 0 } else { @change / @households }
}

// Puts the best off first.
pub fn ranked(bills: [Bill]) -> List<Bill> { bills.sorted_by(bill => bill.change) }
