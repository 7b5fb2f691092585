// Lays out a dot for each bill, so that savings are on the left and like bills stack up.
import ../rules/outcome { Bill }
import ../rules/tariff { micros_per_euro }

// A few bills change by ten times as much as the rest, so the scale is squeezed toward its ends.
// `reach` is the most euros that it has room for, either way.
pub data Scale { reach: Int }

const marks = [25, 100, 250, 500, 1000, 2500, 5000]
const columns = 120.0
const dot_spacing = 7.0
const tallest_stack = 88.0

pub fn Scale.for_bills(bills: [Bill]) -> Scale {
  largest = (bills.map(bill => bill.change.abs()).max() else 0).ceil_div(micros_per_euro)
  Scale { reach: marks.first_where(mark => mark >= max(largest, 500)) else largest }
}

// How far across a change is, in percent.
pub fn Scale.across(self, change: Int) -> F64 {
  (50.0 + 47.0 * squeezed(change) / squeezed(@reach * micros_per_euro)).round_to(2)
}

fn squeezed(change: Int) -> F64 { (F64(change) / F64(30 * micros_per_euro)).asinh() }

// The changes to label.
pub fn Scale.ticks(self) -> List<Int> {
  sizes = [@reach / 20, @reach / 5, @reach].map(euros => euros * micros_per_euro)
  sizes.reversed().map(size => -size) + [0] + sizes
}

// `x` and `y` are in percent.
pub data Dot { key id: u16, change: Int, x: F64, y: F64 }

pub fn dots(bills: [Bill], scale: Scale) -> List<Dot> {
  var placed = bills.map(bill => Dot {
    id: bill.id,
    change: bill.change,
    x: scale.across(bill.change),
    y: 50.0,
  })

  var stacks = Map<Int, List<Int>>()
  for index, dot in placed {
    stacks.get_or_insert((dot.x * columns / 100.0).to_int_clamped(), []).push(index)
  }

  for _, stack in stacks {
    spacing = min(dot_spacing, tallest_stack / F64(stack.size))
    for level, index in stack {
      placed[index].y = (50.0 + (F64(level) - F64(stack.size - 1) / 2.0) * spacing).round_to(2)
    }
  }

  placed
}

test "every dot is inside the chart, on the side that its bill moved to" (euros: List<i16>) {
  bills = euros.map(change => Bill {
    id: 0,
    group: :families,
    today: 0,
    change: Int(change) * micros_per_euro,
    taken_off: 0,
  })

  for dot in dots(bills, Scale.for_bills(bills)) {
    expect 3.0 <= dot.x <= 97.0 and 5.0 <= dot.y <= 95.0
    expect (dot.x < 50.0) == (dot.change < 0)
  }
}
