// The field for each of the page's numbers. It passes on an entry that's in range, and answers any
// other with a notice. Text that isn't a number never gets this far, since Stet turns it down.
import browser
import widgets/toasts
import ../rules/tariff { Cents, Euros }
import ../words

// Only a percentage may be left blank.
pub type Amount = cents(Cents) | euros(Euros) | whole_euros(Int) | percent(Int?)

// `highest` and an entry count the amount's last digit, so 12.5 cents is 125.
pub view NumberField(
  label: Str,
  amount: Amount,
  highest: Int,
  id: HtmlName? = none,
  is_disabled: Bool = false,
  on.enter: Int,
  on.clear,
) {
  fn enter(units: Int) {
    if 0 <= units <= highest {
      on.enter(units)
    } else {
      toasts.show("{label} can be from 0 to {amount.in_words(highest)}.", kind: :warning)
    }
  }

  field = Field { label, id, is_disabled, is_whole: amount is :whole_euros(_) | :percent(_) }

  // An input reads its text as the type of its value, so each kind of amount has to name its own.
  match amount {
    :cents(number) => <Input
      field={field}
      value={number}
      on.mount={allow_spare_zero(element)}
      on.change={enter(value.units)}
    />
    :euros(number) => <Input field={field} value={number} on.change={enter(value.units)}/>
    :whole_euros(number) => <Input field={field} value={number} on.change={enter(value)}/>
    :percent(number) => <Input
      field={field}
      placeholder="none"
      value={number}
      on.change={if value is some(percent) { enter(percent) } else { on.clear() }}
    />
  }
}

data Field { label: Text, id: HtmlName?, is_disabled: Bool, is_whole: Bool }

view Input(field: Field, ...input) {
  <input
    id={field.id}
    class="amount"
    disabled={field.is_disabled}
    inputmode={if field.is_whole { "numeric" } else { "decimal" }}
    aria-label={field.label}
    ...
  />
}

// Writes another amount of the same kind as this one.
fn Amount.in_words(self, units: Int) -> Text {
  match self {
    :cents(_) => words.price(Cents.units(units))
    :euros(_) => "€{Euros.units(units)}"
    :whole_euros(_) => "€{units}"
    :percent(_) => "{units}%"
  }
}

// Price lists write cents with two decimals, but a field that holds Cents only reads one. So this
// drops a spare zero just before the field is read. The reading is left to the field, which knows
// the person's digits and decimal mark.
fn allow_spare_zero(field: HTMLInputElement) {
  field.on_change(
    _ => if without_spare_zero(field.value) is some(shorter) { field.value = shorter },
    capture: true,
  )
}

fn without_spare_zero(text: Str) -> Text? {
  typed = text.trim()
  if typed.bytes is not [.., '.' | ',', '0'..='9', '0'] { return none }
  typed[..typed.size - 1]
}

expect without_spare_zero(" 12.50 ") == "12.5" and without_spare_zero("8,00") == "8,0"
expect without_spare_zero(each("", "50", "100", "12.0", "12.05", "12.55", "1.000")) is none
