// How each group lives. These numbers are made up, to resemble an Italian weekday.
import ./household { Group }
import ./run { Appliance }

// When a group tends to use an appliance. Times are hours after midnight, so 31.0 is 07:00 on the
// next morning.
pub data Habit {
  appliance: Appliance,
  // The share of the group's households that have this run.
  share: F64 = 1.0,
  usual_start: (F64, F64),
  // This is none if it can't start earlier than usual, as a car can't charge before it's home.
  not_before: F64? = none,
  done_by: F64,
  done_by_with_timer: F64,
}

pub data Lifestyle {
  households: Size,
  // The watts that a typical home draws at each hour, apart from its runs.
  hourly_watts: List<Int>,
  // How many hours a home's routine may be ahead of that, or behind it.
  drift: F64,
  chores: List<Habit>,
  car: Habit,
}

pub fn of(group: Group) -> Lifestyle {
  match group {
    :retirees => retirees
    :families => families
    :night_workers => night_workers
  }
}

// They're home all day, and go to bed early.
const retirees = Lifestyle {
  households: 200,
  hourly_watts: [
    100, 90, 85, 85, 85, 90, 130, 210, 230, 220, 240, 300,
    380, 320, 220, 200, 220, 250, 310, 410, 400, 320, 210, 130,
  ],
  drift: 0.75,
  chores: [
    Habit {
      appliance: :washer,
      share: 0.5,
      usual_start: (8.0, 11.0),
      not_before: 7.0,
      done_by: 19.0,
      done_by_with_timer: 22.0,
    },
    Habit {
      appliance: :dishwasher,
      share: 0.35,
      usual_start: (19.5, 21.0),
      done_by: 23.5,
      done_by_with_timer: 36.0,
    },
  ],
  car: Habit {
    appliance: :car,
    usual_start: (16.0, 19.0),
    not_before: 12.0,
    done_by: 32.0,
    done_by_with_timer: 32.0,
  },
}

// They're out by day, and do everything at once when they get home.
const families = Lifestyle {
  households: 300,
  hourly_watts: [
    170, 130, 115, 110, 110, 120, 200, 380, 280, 170, 160, 170,
    220, 290, 260, 240, 280, 360, 500, 690, 750, 620, 430, 270,
  ],
  drift: 0.75,
  chores: [
    Habit {
      appliance: :washer,
      share: 0.8,
      usual_start: (17.5, 21.0),
      not_before: 17.0,
      done_by: 24.0,
      done_by_with_timer: 39.0,
    },
    Habit {
      appliance: :dishwasher,
      share: 0.7,
      usual_start: (20.0, 22.0),
      done_by: 25.0,
      done_by_with_timer: 30.5,
    },
  ],
  car: Habit {
    appliance: :car,
    usual_start: (17.0, 20.5),
    done_by: 30.5,
    done_by_with_timer: 30.5,
  },
}

// They sleep through the morning, and their cars are at work all night.
const night_workers = Lifestyle {
  households: 100,
  hourly_watts: [
    100, 90, 90, 100, 150, 280, 380, 260, 140, 120, 120, 130,
    160, 290, 380, 340, 310, 350, 400, 380, 260, 150, 110, 100,
  ],
  drift: 1.5,
  chores: [
    Habit {
      appliance: :washer,
      share: 0.6,
      usual_start: (14.5, 19.0),
      not_before: 13.0,
      done_by: 21.0,
      done_by_with_timer: 30.0,
    },
    Habit {
      appliance: :dishwasher,
      share: 0.45,
      usual_start: (19.0, 20.5),
      done_by: 23.0,
      done_by_with_timer: 30.0,
    },
  ],
  car: Habit { appliance: :car, usual_start: (5.5, 7.5), done_by: 20.0, done_by_with_timer: 20.0 },
}
