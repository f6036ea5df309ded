// How much of a score was the dice's doing.
//
// Just before a peek, the position is worth the average of what it might find. Just after, it's
// worth what it did find. The difference is luck, and the rest of the score was earned.
import ./arrow { Percent }
import ./day { Peek, Sighting }
import ./planner { Planner, expected, likelihoods }

// Luck is kept in whole ten-thousandths of a point, so that its fairness is exact.
pub type Luck = Int
pub const luck_per_point = 10_000

pub fn in_points(luck: Luck) -> F64 { F64(luck) / F64(luck_per_point) }

// A half goes away from zero, so that rounding favors neither good luck nor bad.
pub fn in_whole_points(luck: Luck) -> Int {
  points = (luck.abs() + luck_per_point / 2) / luck_per_point
  if luck < 0 { -points } else { points }
}

expect [-5000, -4999, 4999, 5000, 25_000].map(in_whole_points) == [-1, 0, 0, 1, 3]

// `stake` is how much better it would be to find the cat awake, in hundredths of a point.
fn luck_of_sighting(sighting: Sighting, stake: i32) -> Luck {
  // A sure thing is never luck, and getting the better answer is never bad luck.
  claim if sighting.chance() == 100 { result == 0 }
  claim if (sighting.found == :awake) == (stake > 0) { result >= 0 } else { result <= 0 }

  match sighting.found {
    :awake => (100 - sighting.awake_chance) * Int(stake)
    :asleep => -sighting.awake_chance * Int(stake)
  }
}

// Whatever the chance and the stake, the good luck and the bad cancel out on average.
pub proof fn luck_averages_zero(awake_chance: Percent, stake: i32) {
  spec if_awake = luck_of_sighting(Sighting { awake_chance, found: :awake }, stake)
  spec if_asleep = luck_of_sighting(Sighting { awake_chance, found: :asleep }, stake)
  claim awake_chance * if_awake + (100 - awake_chance) * if_asleep == 0
}

// The cats' answers are taken one by one. Each stake depends on the answers before it, but never
// on its own, which is what keeps it fair.
pub fn luck_of_peek(planner: Planner, peek: Peek, peeks_left: Size) -> Luck {
  worths = List.filled_by(
    1 << peek.sightings.size,
    outcome => planner.plan(peek.at, outcome, peeks_left).worth,
  )
  var chances = peek.sightings.map(sighting => sighting.awake_chance), luck = 0
  for cat, sighting in peek.sightings {
    chances[cat] = 100
    if_awake = expected(worths, likelihoods(chances))
    chances[cat] = 0
    if_asleep = expected(worths, likelihoods(chances))
    luck += luck_of_sighting(sighting, in_hundredths(if_awake - if_asleep))
    if sighting.found == :awake { chances[cat] = 100 }
  }

  luck
}

fn in_hundredths(points: F64) -> i32 {
  i32((points * 100.0).round().to_int() else panic("a position's worth is a number"))
}
