// A ramp has a tariff's rates at each setting of one price. These lemmas show why a sweep along one
// can skip most of them. They're for a tariff with no cap.
import ./choices { Turn, response_to, saving, turn_of }
import ./day { Quarter }
import ./household { Household }
import ./run { Run }
import ./tariff { Rates }

spec fn on_line(at_zero: Int, at_one: Int, price: Int) -> Int {
  at_zero + price * (at_one - at_zero)
}

pub spec fn is_ramp(ramp: [Rates]) -> Bool {
  ramp.size >= 2 and every price, rates in ramp {
    every at in 0..day.quarters { rates[at] == on_line(ramp[0][at], ramp[1][at], price) }
  }
}

// A household that does the same at two prices does so at any price between them.
pub proof fn response_holds_between(
  usual: Household,
  after: Household,
  ramp: [Rates],
  low: Size,
  price: Size,
  high: Size,
) {
  require is_ramp(ramp) and low <= price <= high < ramp.size
  require choices.is_response(usual, after, ramp[low], 0)
    and choices.is_response(usual, after, ramp[high], 0)
  claim response_to(usual, ramp[price], 0) == after

  prove every index in 0..usual.runs.size {
    turn_of(usual, after, index, 0).chooses(after.runs[index].delay, ramp[price])
  } by {
    choice_holds_between(
      turn_of(usual, after, index, 0),
      after.runs[index].delay,
      ramp,
      low,
      price,
      high,
    )
  }

  choices.response_is_unique(usual, after, ramp[price], 0)
}

proof fn choice_holds_between(
  turn: Turn,
  chosen: Quarter,
  ramp: [Rates],
  low: Size,
  price: Size,
  high: Size,
) {
  require is_ramp(ramp) and low <= price <= high < ramp.size
  require turn.chooses(chosen, ramp[low]) and turn.chooses(chosen, ramp[high])
  claim turn.chooses(chosen, ramp[price])

  prove every delay in 0..=turn.run.longest_delay {
    is_between(
      lead(turn.run, chosen, delay, ramp[low]),
      lead(turn.run, chosen, delay, ramp[price]),
      lead(turn.run, chosen, delay, ramp[high]),
    )
  } by {
    lead_is_between(turn.run, chosen, delay, ramp, low, price, high)
  }
}

// How much cheaper one time is than another.
spec fn lead(run: Run, one: Int, other: Int, rates: Rates) -> Int {
  run.exact_cost(other, rates) - run.exact_cost(one, rates)
}

spec fn is_between(first: Int, middle: Int, last: Int) -> Bool {
  first <= middle <= last or last <= middle <= first
}

// Both costs are straight lines, so the gap between them never turns back.
proof fn lead_is_between(
  run: Run,
  one: Quarter,
  other: Quarter,
  ramp: [Rates],
  low: Size,
  price: Size,
  high: Size,
) {
  require is_ramp(ramp) and low <= price <= high < ramp.size
  claim is_between(
    lead(run, one, other, ramp[low]),
    lead(run, one, other, ramp[price]),
    lead(run, one, other, ramp[high]),
  )

  spec at_zero = lead(run, one, other, ramp[0])
  spec at_one = lead(run, one, other, ramp[1])
  prove every at in 0..ramp.size {
    lead(run, one, other, ramp[at]) == on_line(at_zero, at_one, at)
  } by {
    run_is_on_line(run, one, ramp, at)
    run_is_on_line(run, other, ramp, at)
  }
}

// One reading's cost is a straight line. The rest of these lemmas add such lines up.
proof fn reading_is_on_line(reading: Int, at: Quarter, ramp: [Rates], price: Size) {
  require is_ramp(ramp) and price < ramp.size
  claim reading * ramp[price][at] == on_line(reading * ramp[0][at], reading * ramp[1][at], price)
}

spec fn cost_of_steps(run: Run, delay: Size, steps: Size, rates: Rates) -> Int {
  range_list(0, min(steps, run.program.size))
    .sum(step => Int(run.program[step]) * rates[(run.earliest + delay + step) % day.quarters])
}

proof fn steps_are_on_line(run: Run, delay: Size, steps: Size, ramp: [Rates], price: Size) {
  require is_ramp(ramp) and price < ramp.size and steps <= run.program.size

  spec at_zero = cost_of_steps(run, delay, steps, ramp[0])
  spec at_one = cost_of_steps(run, delay, steps, ramp[1])
  claim cost_of_steps(run, delay, steps, ramp[price]) == on_line(at_zero, at_one, price)

  if steps > 0 {
    steps_are_on_line(run, delay, steps - 1, ramp, price)
    reading_is_on_line(
      Int(run.program[steps - 1]),
      (run.earliest + delay + steps - 1) % day.quarters,
      ramp,
      price,
    )
  }
}

proof fn run_is_on_line(run: Run, delay: Size, ramp: [Rates], price: Size) {
  require is_ramp(ramp) and price < ramp.size
  claim run.exact_cost(delay, ramp[price])
    == on_line(run.exact_cost(delay, ramp[0]), run.exact_cost(delay, ramp[1]), price)

  steps_are_on_line(run, delay, run.program.size, ramp, price)
}
