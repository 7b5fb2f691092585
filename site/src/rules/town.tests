test "the town has 600 households, each with its own name and id" {
  homes = households(residents(), Assumptions {})
  expect Group.all.map(group => homes.count(home => home.group == group)) == [200, 300, 100]
  expect Set.of(homes.map(home => home.name)).size == 600
  for index, home in homes { expect home.id == index }
}

test "the percentages are exact in each group" {
  (flexible, with_cars) = each((0, 100), (35, 5), (100, 0))
  homes = households(residents(), Assumptions { flexible, with_cars })
  for group in Group.all {
    members = homes.filter(home => home.group == group)
    expect members.count(home => home.is_flexible) * 100 == members.size * flexible
    expect members.count(home => home.runs.any(run => run.appliance is :car)) * 100
      == members.size * with_cars
  }
}

test "nobody's usual day trips their meter, which allows 3 kW, or 6 kW with a car" {
  for home in households(residents(), Assumptions { with_cars: each(0, 100) }) {
    expect home.contract_watts == if home.has_car() { 6000 } else { 3000 }
    expect home.readings().all(reading => 0 < reading * 4 <= home.contract_watts)
  }
}

test "a home without a car uses about the 2,700 kWh a year that's typical in Italy" {
  homes = households(residents(), Assumptions { with_cars: 0 })
  expect 2400 <= homes.sum(home => home.readings().sum()) * 365 / 1000 / homes.size <= 3000
}

test "a night worker's car can't be charged while they're at work" {
  for resident in residents() {
    if resident.home.group is :night_workers {
      car = resident.car
      expect car.earliest >= 5 * 4 and car.earliest + car.longest_delay + car.program.size <= 21 * 4
    }
  }
}
