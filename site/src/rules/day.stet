// The times of a day that repeats, so that 23:00 is followed by 00:00. Prices go by the hour, and
// meters are read every quarter of an hour, as Italy's smart meters are.

pub const hours = 24
pub const quarters = 96

pub type Hour = Int where 0 <= it < hours
pub type Quarter = Int where 0 <= it < quarters

// The watt-hours that a meter counts in each quarter of an hour.
pub type Readings = List<Int> where it.size == quarters

pub spec fn all_quarters() -> List<Int> { range_list(0, quarters) }

pub fn no_readings() -> Readings { List.filled(quarters, 0) }

// The hour that the clock shows this many hours after midnight, or before it.
pub fn hour(count: Int) -> Hour { count.floor_mod(hours) }

// The same for quarters of an hour.
pub fn quarter(count: Int) -> Quarter { count.floor_mod(quarters) }

expect hour(24) == 0 and hour(-1) == 23
expect quarter(97) == 1 and quarter(-4) == 92
