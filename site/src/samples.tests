// Small levels for tests, whose numbers are easy to work out by hand.
import ./clock { at }
import ./level { Appointment, Cat, Level }

// The slow cat turns 60° an hour and the quick one 180°. Both nap from 12:00 to 13:00, and have
// lunch from 13:00 to 14:00.
pub fn two_cats(allowance: Size) -> Level {
  schedule: List<Appointment> = [
    Appointment { activity: :nap, from: at(12), to: at(13) },
    Appointment { activity: :lunch, from: at(13), to: at(14) },
  ]

  Level {
    title: "Two cats",
    tip: "",
    opens: at(12),
    closes: at(14),
    allowance,
    cats: [
      Cat { name: "Slow", coat: :ginger, rate: 2, schedule },
      Cat { name: "Quick", coat: :smoke, rate: 6, schedule },
    ],
  }
}
