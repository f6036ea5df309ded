// A small level whose numbers are easy to work out by hand, and ways to check any level.
import ../clock { at }
import ../level { Appointment, Cat, Level }
import ../planner { Planner }

// The slow cat turns 60° an hour and the quick one 180°. Both nap from 12:00 to 13:00, and have
// lunch from 13:00 to 14:00.
pub fn two_cats(allowance: Size) -> Level {
  schedule: List<Appointment> = [
    Appointment { activity: :nap, from: at(12), to: at(13) },
    Appointment { activity: :lunch, from: at(13), to: at(14) },
  ]

  Level {
    title: "Two cats",
    tip: "",
    opens: at(12),
    closes: at(14),
    allowance,
    cats: [
      Cat { name: "Slow", coat: :ginger, rate: 2, schedule },
      Cat { name: "Quick", coat: :smoke, rate: 6, schedule },
    ],
  }
}

pub fn expect_an_orderly_schedule(level: Level) {
  for cat in level.cats {
    var free_from = level.opens
    for appointment in cat.schedule {
      expect free_from <= appointment.from and appointment.to <= level.closes
      free_from = appointment.to
    }
  }
}

// How many more points Erwin can expect than someone who never peeks.
pub fn worth_of_peeking(level: Level) -> F64 {
  planner = Planner(level)
  planner.opening(level.allowance).worth - planner.opening(0).worth
}
