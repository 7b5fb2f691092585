// Reads a day's power costs from text, such as a row or a column of a spreadsheet.
import ./costs { PowerCost, max_power_cost }
import ./tariff { Cents }
import ./day
import ./rounding

pub type Refusal = not_a_number(Text) | out_of_range(Text) | wrong_count(Int)

// Spreadsheets and web pages often have no-break spaces where they seem to have plain ones.
pub fn entries(text: Str) -> List<Text> {
  text.replace(";", " ").replace("\u{a0}", " ").words().list().map(word => "{word}")
}

// Gives a cost for each hour from 00:00 on, or else fails.
pub fn power_costs(text: Str) -> List<PowerCost> {
  claim if succeeds { result.size == 24 }

  power = entries(text).map(entry => power_cost(entry))
  if power.size != day.hours { fail Refusal.wrong_count(power.size) }
  power
}

// This goes by the digits, since a float can't tell a half, or 80, from what's just beside it.
fn power_cost(entry: Str) -> PowerCost {
  number = (entry.strip_prefix("-") else entry.trim_prefix("+")).replace(",", ".")
  (whole, fraction) = number.cut('.')
  digits = "{whole}{fraction else ""}"
  if digits.is_empty() or not digits.bytes.all(byte => byte.is_digit()) {
    fail Refusal.not_a_number(entry)
  }

  padded = digits + "00"
  hundredths = padded[..whole.size + 2].to_int() else fail Refusal.out_of_range(entry)
  has_more = padded[whole.size + 2..].bytes.any(digit => digit != '0')
  limit = if entry.starts_with("-") { 0 } else { max_power_cost.units * 10 }
  if hundredths > limit or (hundredths == limit and has_more) { fail Refusal.out_of_range(entry) }
  Cents.units(rounding.rounded(hundredths, 10))
}
