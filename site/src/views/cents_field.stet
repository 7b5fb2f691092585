// Price lists write cents with two decimals, but a field that holds Cents only reads one.
import browser

// This drops a spare zero just before the field is read. The reading is left to the field, which
// knows the person's digits and decimal mark.
pub fn allow_spare_zero(field: HTMLInputElement) {
  field.on_change(
    _ => if without_spare_zero(field.value) is some(shorter) { field.value = shorter },
    capture: true,
  )
}

fn without_spare_zero(text: Str) -> Text? {
  typed = text.trim()
  if typed.bytes is not [.., '.' | ',', '0'..='9', '0'] { return none }
  typed[..typed.size - 1]
}

expect without_spare_zero(" 12.50 ") == "12.5" and without_spare_zero("8,00") == "8,0"
expect without_spare_zero(each("", "50", "100", "12.0", "12.05", "12.55", "1.000")) is none
