// A box that's different every time. The planner finds its benchmarks, as for any other.
import random { Rng }
import ./arrow { chance_of }
import ./clock { Tick, at, ticks_per_hour }
import ./level { Activity, Appointment, Cat, Coat, Level, Rate }

pub const title = "The strays"

// Where each new box's seed comes from, so that a test can ask for particular strays.
pub port Seeds {
  draw() -> Int
}

pub data RandomSeeds {}

pub RandomSeeds is Seeds {
  fn draw(self) -> Int { Random.below(1_000_000_000) }
}

const opens = at(8)
const names: List<Text> = ["Bohr", "Curie", "Dirac", "Emmy", "Fermi", "Lise", "Pauli", "Rabi", "Wu"]
const rates: List<Rate> = [2, 3, 4, 5]

pub fn level_for(seed: Int) -> Level {
  var rng = random.new(seed)
  count = rng.between(2, 3)
  its_names = rng.sample(names, count)
  its_rates = rng.sample(rates, count).sorted()
  coats = rng.sample(Coat.all, count)
  var cats = List<Cat>()
  for index in 0..count {
    var cat = Cat {
      name: its_names[index],
      coat: coats[index],
      rate: its_rates[index],
      schedule: [],
    }

    cat.schedule = schedule_for(cat, edit rng)
    cats.push(cat)
  }

  Level {
    title,
    tip: "New cats and a new schedule turn up each time. Read the waves before you start.",
    opens,
    closes: at(19),
    allowance: rng.between(8, 14),
    cats,
  }
}

fn schedule_for(cat: Cat, edit rng: Rng) -> List<Appointment> {
  morning = some_time_after(at(8, minute: 30), edit rng)
  afternoon = some_time_after(at(12, minute: 30), edit rng)
  evening = some_time_after(at(16), edit rng)
  [
    hour_of(contrary_activity(cat, morning, :breakfast), morning),
    hour_of(contrary_activity(cat, afternoon, :lunch), afternoon),
    hour_of(:dinner, evening),
  ]
}

fn some_time_after(earliest: Tick, edit rng: Rng) -> Tick {
  earliest + rng.below(4) * ticks_per_hour / 2
}

fn hour_of(activity: Activity, from: Tick) -> Appointment {
  Appointment { activity, from, to: from + ticks_per_hour }
}

// Asks for whatever the cat wouldn't be doing by itself, so that there's a reason to peek.
fn contrary_activity(cat: Cat, from: Tick, meal: Activity) -> Activity {
  halfway = cat.angle_after(:asleep, from + ticks_per_hour / 2 - opens)
  if chance_of(:awake, halfway) > 50 { :nap } else { meal }
}
