// The made-up town. It's drawn from a fixed seed, so everyone sees the same households.
import json { Json }
import random { Rng }
import ./day { Readings }
import ./household { Group, Household }
import ./lifestyles { Habit, Lifestyle }
import ./run { Appliance, Run }
import ./tariff

pub type Percent = Int where 0 <= it <= 100

// What the pricing team takes to be true of the town.
pub data Assumptions { flexible: Percent = 60, with_cars: Percent = 25, is_staggered: Bool = false }
pub Assumptions is Json

// A household becomes flexible, or buys its car, once that percentage is above its rank. So raising
// a percentage only adds households, and it's exact in each group.
pub type Resident { home: Household, car: Run, flexible_rank: Int, car_rank: Int }

const seed = 2027
const usual_contract_watts = 3000
const charger_watts = 3000

const surnames: List<Text> = [
  "Rossi", "Russo", "Ferrari", "Esposito", "Bianchi", "Romano", "Colombo", "Ricci", "Marino",
  "Greco", "Bruno", "Gallo", "Conti", "De Luca", "Mancini", "Costa", "Giordano", "Rizzo",
  "Lombardi", "Moretti", "Barbieri", "Fontana", "Santoro", "Mariani", "Rinaldi", "Caruso",
  "Ferrara", "Galli", "Martini", "Leone", "Longo",
]

const first_names: List<Text> = [
  "Giulia", "Marco", "Anna", "Luca", "Elena", "Paolo", "Chiara", "Davide", "Rosa", "Franco", "Sara",
  "Matteo", "Lucia", "Enzo", "Marta", "Pietro", "Silvia", "Carlo", "Teresa", "Nicola",
]

pub fn residents() -> List<Resident> {
  var rng = random.new(seed), residents = List<Resident>()
  for group in Group.all {
    lifestyle = lifestyles.of(group)
    flexible_ranks = shuffled_ranks(edit rng, lifestyle.households)
    car_ranks = shuffled_ranks(edit rng, lifestyle.households)
    for index, flexible_rank in flexible_ranks {
      home = draw_home(edit rng, u16(residents.size), group)
      car = draw_run(edit rng, lifestyle.car, true)
      residents.push(Resident { home, car, flexible_rank, car_rank: car_ranks[index] })
    }
  }

  residents
}

// Each household's id is its place in this list.
pub fn households(residents: [Resident], assumptions: Assumptions) -> List<Household> {
  residents.map(resident => resident.household(assumptions))
}

fn Resident.household(self, assumptions: Assumptions) -> Household {
  var home = @home
  home.is_flexible = @flexible_rank < assumptions.flexible
  home.timing = if assumptions.is_staggered { :staggered } else { :nearest }
  if @car_rank < assumptions.with_cars {
    // The car has the most to save, so it gets the first choice of times.
    home.runs.insert(0, @car)
    home.contract_watts += charger_watts
  }

  home
}

fn shuffled_ranks(edit rng: Rng, count: Size) -> List<Int> {
  var ranks = List.filled_by(count, place => place * 100 / count)
  rng.shuffle(edit ranks)
  ranks
}

fn draw_home(edit rng: Rng, id: u16, group: Group) -> Household {
  lifestyle = lifestyles.of(group)
  var home = Household {
    id,
    // The two lists' sizes share no factor, so no name comes up twice.
    name: "{first_names[id % first_names.size]} {surnames[id % surnames.size]}",
    group,
    base: draw_base(edit rng, lifestyle),
    runs: [],
    contract_watts: usual_contract_watts,
    is_flexible: false,
    least_saving: rng.between(1, 15) * tariff.micros_per_cent,
    timing: :nearest,
  }

  has_timers = rng.chance(0.6)
  for habit in lifestyle.chores {
    if rng.chance(habit.share) { add_chore(edit rng, edit home, habit, has_timers) }
  }

  home
}

// Nobody's habit is to trip the meter. A home that finds no time for a chore does it by hand.
fn add_chore(edit rng: Rng, edit home: Household, habit: Habit, has_timer: Bool) {
  for _ in 0..20 {
    run = draw_run(edit rng, habit, has_timer)
    if run.fits_after(run.delay, home.readings(), home.limit()) {
      home.runs.push(run)
      return
    }
  }
}

fn draw_base(edit rng: Rng, lifestyle: Lifestyle) -> Readings {
  size = uniform(edit rng, 0.55, 1.4)
  drift = uniform(edit rng, -lifestyle.drift, lifestyle.drift)
  List.filled_by(day.quarters, quarter => {
    watts =
      typical_watts(lifestyle, F64(quarter) / 4.0 + drift) * size * uniform(edit rng, 0.85, 1.15)
    (watts / 4.0).round().to_int_clamped()
  })
}

fn typical_watts(lifestyle: Lifestyle, time: F64) -> F64 {
  hour = time.floor().to_int_clamped()
  from = F64(lifestyle.hourly_watts[day.hour(hour)])
  to = F64(lifestyle.hourly_watts[day.hour(hour + 1)])
  from + (to - from) * (time - time.floor())
}

fn draw_run(edit rng: Rng, habit: Habit, has_timer: Bool) -> Run {
  program = draw_program(edit rng, habit.appliance)
  start = in_quarters(uniform(edit rng, habit.usual_start.0, habit.usual_start.1))
  earliest = habit.not_before.map(in_quarters) else start
  done_by = if has_timer { habit.done_by_with_timer } else { habit.done_by }
  latest = in_quarters(done_by + uniform(edit rng, 0.0, 1.0)) - program.size
  Run {
    appliance: habit.appliance,
    program,
    earliest,
    delay: start - earliest,
    longest_delay: latest - earliest,
  }
}

// A washing machine heats its water first, and a dishwasher heats it again to rinse.
fn draw_program(edit rng: Rng, appliance: Appliance) -> List<u16> {
  match appliance {
    :washer => [450, 300, 60, 50, 50, 90]
    :dishwasher => [40, 420, 150, 30, 30, 400, 30]
    :car => List.filled(rng.between(6, 14), u16(charger_watts / 4))
  }
}

fn in_quarters(hours: F64) -> Int { (hours * 4.0).round().to_int_clamped() }

fn uniform(edit rng: Rng, low: F64, high: F64) -> F64 { low + (high - low) * rng.float() }
