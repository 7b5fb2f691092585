import ./sketches { home_with, night_from_23, run_of, tariff_of }
import ./tariff

const usual_rates = night_from_23.rates()

fn evening_washer() -> Household { home_with([run_of(:washer, 17, 20, 5)]) }

fn starts(response: Response) -> List<Int> { response.home.runs.map(run => Int(run.start())) }

test "a run moves to the nearest of the cheapest times" {
  response = respond(evening_washer(), usual_rates)
  expect starts(response) == [23 * 4] and response.decisions == [:moved(600_000)]
  expect evening_washer().daily_cost(usual_rates) - response.home.daily_cost(usual_rates) == 600_000
}

test "a run goes no later than its household allows, even if only part of it gets the low price" {
  run = Run { ..run_of(:washer, 20, 20, 23), longest_delay: 10 }
  expect starts(respond(home_with([run]), usual_rates)) == [22 * 4 + 2]
}

test "a run can move earlier" {
  expect starts(respond(home_with([run_of(:washer, 9, 19, 20)]), usual_rates)) == [17 * 4]
}

test "nothing moves for an equal price, even with staggered timers" {
  home = Household { ..evening_washer(), timing: each(household.Timing.nearest, :staggered) }
  expect respond(home, tariff.flat.rates()) == Response { home, decisions: [:already_cheapest] }
}

test "a household that isn't flexible keeps its habits" {
  home = Household { ..evening_washer(), is_flexible: false }
  expect respond(home, usual_rates) == Response { home, decisions: [:not_flexible] }
}

test "a saving has to be worth the bother" {
  content = Household { ..evening_washer(), least_saving: 600_000 }
  fussy = Household { ..evening_washer(), least_saving: 600_001 }
  expect respond(content, usual_rates).decisions == [:moved(600_000)]
  expect respond(fussy, usual_rates)
    == Response { home: fussy, decisions: [:not_worth_it(600_000)] }
}

test "under a cap, only what takes the bill below it counts as a saving" {
  home = Household { ..evening_washer(), least_saving: 100_000 }
  (excess, decision) = each(
    (500_000, Decision.moved(100_000)),
    (500_001, :not_worth_it(99_999)),
    (599_999, :not_worth_it(1)),
    (600_000, :capped),
    (900_000, :capped),
  )
  response = respond(home, usual_rates, excess: excess)
  expect response.decisions == [decision] and (response.home == home) == (excess > 500_000)
}

test "once a move has got the bill below the cap, the next saves in full" {
  // The runs would save 30c and 60c, so even together they're judged one at a time.
  (small, large) = (run_of(:washer, 17, 17, 5), run_of(:dishwasher, 21, 21, 5))
  expect respond(home_with([large, small]), usual_rates, excess: 400_000).decisions
    == [:moved(200_000), :moved(300_000)]
  expect respond(home_with([small, large]), usual_rates, excess: 400_000).decisions
    == [:capped, :moved(200_000)]
  expect respond(home_with([small, large]), usual_rates, excess: 700_000).decisions
    == [:capped, :capped]
}

test "two runs take turns if together they would trip the meter" {
  home = home_with([run_of(:washer, 17, 19, 5), run_of(:dishwasher, 21, 21, 5)])
  expect starts(respond(home, usual_rates)) == [23 * 4, 0]
  expect starts(respond(Household { ..home, contract_watts: 4400 }, usual_rates))
    == [23 * 4, 23 * 4]
  expect starts(respond(Household { ..home, contract_watts: 4399 }, usual_rates)) == [23 * 4, 0]
}

test "a run stays if every cheaper time would trip the meter" {
  home = home_with([run_of(:washer, 20, 20, 22), run_of(:dishwasher, 22, 22, 22)])
  expect respond(home, usual_rates)
    == Response { home, decisions: [:over_limit, :already_cheapest] }
}

test "a run isn't looked at again when the one that was in its way moves" {
  home = home_with([run_of(:washer, 20, 20, 22), run_of(:dishwasher, 22, 22, 23)])
  response = respond(home, usual_rates)
  expect starts(response) == [20 * 4, 23 * 4]
    and response.decisions == [:over_limit, :moved(300_000)]
}

test "of two times that are as cheap and as near, a run takes the earlier" {
  rates = tariff_of("ddddddddddddddddddpppddd").rates()
  expect starts(respond(home_with([run_of(:washer, 12, 19, 23)]), rates)) == [17 * 4]
}

test "staggered timers use every one of the cheapest times, and no other" {
  chosen = Set.of(List.filled_by(500, id => {
    starts(
      respond(Household { ..evening_washer(), id: u16(id), timing: :staggered }, usual_rates)
    )[0]
  }))

  expect chosen == Set.of(List.filled_by(25, step => (23 * 4 + step) % 96))
}
