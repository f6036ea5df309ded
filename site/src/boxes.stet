// The boxes that the player can choose from, easiest first.
import ./clock { at }
import ./level { Activity, Appointment, Cat, Level }
import ./strays

// The times are hours, so 17.5 is 17:30.
fn during(activity: Activity, from: F64, to: F64) -> Appointment {
  minutes_from = (from * 60.0).to_int() else panic("an hour is a number")
  minutes_to = (to * 60.0).to_int() else panic("an hour is a number")
  Appointment { activity, from: at(0, minute: minutes_from), to: at(0, minute: minutes_to) }
}

fn mochi(schedule: List<Appointment>) -> Cat {
  Cat { name: "Mochi", coat: :ginger, rate: 2, schedule }
}

fn pepper(schedule: List<Appointment>) -> Cat {
  Cat { name: "Pepper", coat: :smoke, rate: 3, schedule }
}

fn fizz(schedule: List<Appointment>) -> Cat {
  Cat { name: "Fizz", coat: :cream, rate: 4, schedule }
}

const watched_pot = Level {
  title: "The watched pot",
  tip: "Mochi is a quantum cat. Peek often to hold her asleep through her nap. Then look away, and let her wake for dinner.",
  opens: at(12),
  closes: at(19),
  allowance: 14,
  cats: [mochi([during(:nap, 12.0, 15.0), during(:dinner, 17.5, 18.5)])],
}

const second_helpings = Level {
  title: "Second helpings",
  tip: "Watching holds a cat awake just as well. Pepper turns faster, so don't spend it all before lunch.",
  opens: at(9),
  closes: at(19),
  allowance: 18,
  cats: [
    pepper([
      during(:nap, 9.0, 10.5), during(:lunch, 12.0, 13.5), during(:nap, 15.0, 16.5),
      during(:dinner, 18.0, 19.0),
    ]),
  ],
}

const short_rations = Level {
  title: "Short rations",
  tip: "Too few peeks to hold anyone still. Peek just after the top or bottom to set the wave back, or just before to hurry it.",
  opens: at(8),
  closes: at(19),
  allowance: 4,
  cats: [
    fizz([
      during(:breakfast, 9.5, 10.0), during(:lunch, 13.0, 13.5), during(:nap, 15.0, 15.5),
      during(:dinner, 17.0, 18.0),
    ]),
  ],
}

const odd_couple = Level {
  title: "The odd couple",
  tip: "One peek sees both cats. It's safest when both arrows are near the top or the bottom.",
  opens: at(10),
  closes: at(19),
  allowance: 12,
  cats: [
    mochi([during(:nap, 10.0, 11.5), during(:lunch, 14.0, 15.0), during(:nap, 17.5, 18.5)]),
    fizz([during(:nap, 10.0, 11.5), during(:nap, 14.0, 15.0), during(:dinner, 16.0, 17.0)]),
  ],
}

const shift_work = Level {
  title: "Shift work",
  tip: "One eats while the other sleeps. Sometimes a peek that helps one cat is a gamble for the other.",
  opens: at(8),
  closes: at(19),
  allowance: 10,
  cats: [
    pepper([
      during(:nap, 8.0, 9.0), during(:lunch, 11.0, 12.0), during(:nap, 13.5, 14.5),
      during(:dinner, 16.5, 17.5),
    ]),
    fizz([during(:breakfast, 10.0, 11.0), during(:lunch, 13.5, 14.5), during(:nap, 16.0, 17.0)]),
  ],
}

const herding_cats = Level {
  title: "Herding cats",
  tip: "Three cats, three rates and one pair of eyes. Get them all to the table for dinner.",
  opens: at(8),
  closes: at(20),
  allowance: 14,
  cats: [
    mochi([during(:nap, 8.0, 9.5), during(:lunch, 12.0, 13.0), during(:dinner, 18.5, 19.5)]),
    pepper([during(:breakfast, 10.5, 11.5), during(:nap, 15.0, 16.0), during(:dinner, 18.5, 19.5)]),
    fizz([during(:nap, 8.0, 9.5), during(:nap, 15.0, 16.0), during(:dinner, 18.5, 19.5)]),
  ],
}

pub const all: List<Level> = [
  watched_pot,
  second_helpings,
  short_rations,
  odd_couple,
  shift_work,
  herding_cats,
]

// The strays come after the fixed boxes.
pub const strays_index = all.size

pub fn title_of(index: Int) -> Text {
  if index == strays_index { strays.title } else { all[index].title }
}

// Only the strays depend on `seed`.
pub fn level_of(index: Int, seed: Int) -> Level {
  if index == strays_index { strays.level_for(seed) } else { all[index] }
}
