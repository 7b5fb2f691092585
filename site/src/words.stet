// How the page writes its numbers and its findings.
import ./rules/day
import ./rules/lever { Lever }
import ./rules/outcome { Outcome }
import ./rules/period { Period }
import ./rules/rounding { rounded, whole_kilowatts }
import ./rules/tariff { Cents, Euros, Tariff, micros_per_euro }
import ./rules/verdict { Verdict }

pub fn time(quarters: Int) -> Text {
  quarter = day.quarter(quarters)
  "{(quarter / 4).zero_pad(2)}:{(quarter % 4 * 15).zero_pad(2)}"
}

pub fn hours(period: Period) -> Text {
  if period.length == day.hours { return "all day" }
  "{period.start.zero_pad(2)}–{period.end().zero_pad(2)}"
}

pub fn kilowatts(watt_hours: Int) -> Text { "{whole_kilowatts(watt_hours).with_commas()} kW" }

pub fn kilowatt_hours(watt_hours: Int) -> Text { "{(F64(watt_hours) / 1000.0).to_fixed(1)} kWh" }

// This rounds down, so a saving that's too small to bother with never reads as if it were enough.
pub fn cents(micros: Int) -> Text {
  if micros < 1000 { "under 0.1c" } else { price(Cents.units(micros / 1000)) }
}

pub fn price(amount: Cents) -> Text { "{amount.text().without_trailing_zeros()}c" }

// The range of prices leaves out any band that has no hours.
pub fn terms(tariff: Tariff) -> Text {
  prices = tariff.dial.bands.map(band => tariff.price(band)).sorted()
  (low, high) = (prices[0], prices[prices.size - 1])
  range = if low == high { price(low) } else { "{price(low)}–{price(high)}" }
  cap = if tariff.cap is some(most) { ", {most}% cap" } else { "" }
  "{range}, €{tariff.fee} fee{cap}"
}

pub fn setting(lever: Lever, units: Int) -> Text {
  if lever is :fee { "€{Euros.units(units)}" } else { price(Cents.units(units)) }
}

pub fn euros(micros: Int) -> Text {
  whole = rounded(micros, micros_per_euro)
  "{sign(min(whole, 0))}€{whole.abs().with_commas()}"
}

pub fn signed_euros(micros: Int) -> Text {
  sign(rounded(micros, micros_per_euro)) + euros(micros.abs())
}

pub fn percent(part: Int, whole: Int) -> Text { "{share(part, whole)}%" }

fn share(part: Int, whole: Int) -> Int {
  require 0 <= part <= whole and whole > 0

  // People read 0% as nobody, and 100% as everybody.
  claim (result == 0) == (part == 0) and (result == 100) == (part == whole)

  // Any other share gets the nearest percentage that's left.
  claim 0 <= result <= 100 and every other in 1..=99 {
    (result * whole - part * 100).abs() <= (other * whole - part * 100).abs()
  }

  nearest = rounded(part * 100, whole)
  if 0 < part < whole { nearest.clamp(1, 99) } else { nearest }
}

pub fn signed_percent(change: Int, whole: Int) -> Text {
  tenths = rounded(change * 1000, whole)
  "{sign(tenths)}{tenths.abs() / 10}.{tenths.abs() % 10}%"
}

fn sign(number: Int) -> Text {
  if number > 0 { "+" } else if number < 0 { "−" } else { "" }
}

pub fn headline(outcome: Outcome) -> Text {
  peak_time = time(verdict.time_of(outcome))
  match Verdict.of(outcome) {
    :no_better if outcome.runs_moved == 0 => "Nobody moves, so the evening peak stays."
    :no_better => "Some runs move, but the peak is as high as ever."
    :flatter => "The evening peak falls, and nothing overtakes it."
    :second_peak => "The evening peak falls, but a second peak appears at {peak_time}."
    :higher_evening => "The evening peak grows."
    :new_lower_peak => "A new peak appears at {peak_time}, lower than today's."
    :new_equal_peak => "A new peak appears at {peak_time}, as high as today's."
    :new_higher_peak => "A new peak appears at {peak_time}, higher than today's."
  }
}

expect time(0) == "00:00" and time(83) == "20:45" and time(97) == "00:15"
expect kilowatts(312_625) == "1,251 kW"
expect signed_euros(-1_234_500_000) == "−€1,235" and signed_euros(500_000) == "+€1"
expect signed_euros(-499_999) == "€0"
expect euros(-1_234_500_000) == "−€1,235" and euros(-499_999) == "€0" and euros(500_000) == "€1"
expect price(20) == "20c" and price(0) == "0c" and price(12.5) == "12.5c"
expect cents(49_999) == "4.9c" and cents(999) == "under 0.1c"
expect percent(2, 3) == "67%"
expect signed_percent(-1, 200) == "−0.5%" and signed_percent(5, 4) == "+125.0%"
expect signed_percent(-1, 9000) == "0.0%"
