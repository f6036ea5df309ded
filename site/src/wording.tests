import ./day { Sighting }
import ./helpers/levels { two_cats }

expect [signed(2.46, places: 1), signed(-2.46), signed(-0.04, places: 1)] == ["+2.5", "−2", "0.0"]
expect [1372, 8, 0, -3, -15].map(tenths) == ["137.2", "0.8", "0.0", "−0.3", "−1.5"]

test "a finding gives the chance of the answer that came, and not always that of awake" {
  sightings: List<Sighting> = [
    Sighting { awake_chance: 7, found: :asleep },
    Sighting { awake_chance: 30, found: :awake },
  ]
  expect findings(two_cats(1), Peek { at: 0, sightings })
    == "Slow asleep (93% chance), Quick awake (30% chance)"
}

test "a turn is given in hours, and in minutes too for the quickest strays" {
  times = [2, 3, 4, 5].map(rate => turning_time(Cat { name: "", coat: :cream, rate, schedule: [] }))
  expect times == ["6 hours", "4 hours", "3 hours", "2 hours 24 minutes"]
}

test "the verdict mentions luck from a twentieth of the day's 400 points" {
  verdicts = [-20, 19, 20].map(luck => verdict(Scorecard(300, luck), 2, two_cats(1)))
  expect verdicts == [
    "Well watched. The dice owe you one.",
    "Well watched.",
    "Well watched, and the dice helped.",
  ]
}
