import random

test "a cost is rounded to a tenth, halves up" {
  for (entry, tenths) in [
    ("12,45", 125), ("12.45", 125), ("12.44999999999999999999", 124), ("1.15", 12), ("0.05", 1),
    ("79.95", 800), ("80", 800), ("80,000", 800), ("0", 0), ("-0.00", 0), ("+7", 70), (".5", 5),
    ("5.", 50), ("00000000000000000000007", 70),
  ] {
    expect power_cost(entry).units == tenths
  }
}

test "a cost has to be in range before it's rounded" {
  entry = each("80,01", "80.00000000000000000001", "81", "-1", "-0.001", "99999999999999999999")
  expect power_cost(entry) fails :out_of_range(_)
}

test "anything else isn't a number" {
  entry = each("n/a", "-", ".", "1.2.3", "1,2,3", "1e1", "NaN", "12c", "-+0", "1.-5", "½", "٣")
  expect power_cost(entry) fails :not_a_number(_)
}

test "there have to be just 24" {
  count = each(0, 1, 23, 25, 96)
  expect power_costs("12\n".repeat(count)) fails :wrong_count(_)
}

test "the costs come back in order, however they're separated" {
  var rng = random.new(u64(each(0..50)))
  gaps = ["\t", " ", ";", "\n", "\r\n", "; ", "\u{a0}", "\n\n"]
  thousandths = List.filled_by(24, _ => rng.between(0, 80_000))
  var text = if rng.chance(0.5) { "\n" } else { "" }
  for amount in thousandths {
    mark = if rng.chance(0.5) { "," } else { "." }
    text.add("{amount / 1000}{mark}{(amount % 1000).zero_pad(3)}{gaps[rng.below(gaps.size)]}")
  }

  expect power_costs(text).map(cost => cost.units) == thousandths.map(amount => (amount + 50) / 100)
}

test "any text is read or refused, without a panic" (text: Text) {
  _ = power_costs(text) catch _ { return }
}
