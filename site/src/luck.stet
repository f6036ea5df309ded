// How much of a score was the dice's doing.
//
// Just before a peek, the position is worth the average of what it might find. Just after, it's
// worth what it did find. The difference is luck, and the rest of the score was earned.
import ./arrow { Percent, State }
import ./day { Peek, Sighting }
import ./planner { Planner, expected, likelihoods }

// Luck is kept in whole ten-thousandths of a point, so that its fairness is exact.
pub type Luck = Int
pub const luck_per_point = 10_000

pub fn in_points(luck: Luck) -> F64 { F64(luck) / F64(luck_per_point) }

// A half goes away from zero, so that rounding favors neither good luck nor bad.
pub fn in_whole_points(luck: Luck) -> Int {
  points = (luck.abs() + luck_per_point / 2) / luck_per_point
  if luck < 0 { -points } else { points }
}

expect [-5000, -4999, 4999, 5000, 25_000].map(in_whole_points) == [-1, 0, 0, 1, 3]

// `stake` is how much better it would be to find the cat awake, in hundredths of a point.
fn luck_of_sighting(sighting: Sighting, stake: i32) -> Luck {
  // A sure thing is never luck, and getting the better answer is never bad luck.
  claim if sighting.chance() == 100 { result == 0 }
  claim if (sighting.found == :awake) == (stake > 0) { result >= 0 } else { result <= 0 }

  match sighting.found {
    :awake => (100 - sighting.awake_chance) * Int(stake)
    :asleep => -sighting.awake_chance * Int(stake)
  }
}

// Whatever the chance and the stake, the good luck and the bad cancel out on average.
pub proof fn luck_averages_zero(awake_chance: Percent, stake: i32) {
  spec if_awake = luck_of_sighting(Sighting { awake_chance, found: :awake }, stake)
  spec if_asleep = luck_of_sighting(Sighting { awake_chance, found: :asleep }, stake)
  claim awake_chance * if_awake + (100 - awake_chance) * if_asleep == 0
}

// The cats' answers are taken one by one, each at its own stake.
pub fn luck_of_peek(planner: Planner, peek: Peek, peeks_left: Size) -> Luck {
  claim result == luck_of_answers(
    planner.worths_at(peek.at, peeks_left),
    peek.sightings.map(sighting => sighting.awake_chance),
    peek.sightings.map(sighting => sighting.found),
  )
  claim if peek.sightings.all(sighting => sighting.chance() == 100) { result == 0 }

  worths = planner.worths_at(peek.at, peeks_left)
  chances = peek.sightings.map(sighting => sighting.awake_chance)
  answers = peek.sightings.map(sighting => sighting.found)
  var luck = 0
  for cat, sighting in peek.sightings {
    luck += luck_of_sighting(sighting, stake_after(worths, chances, answers[..cat]))
  }

  luck
}

// The stake on the next cat. It's given the answers before that cat's, but never its own, which is
// what keeps it fair.
fn stake_after(worths: [F64], awake_chances: [Percent], earlier: [State]) -> i32 {
  var chances: List<Percent> = awake_chances
  for cat, found in earlier {
    chances[cat] = if found == :awake { 100 } else { 0 }
  }

  chances[earlier.size] = 100
  if_awake = expected(worths, likelihoods(chances))
  chances[earlier.size] = 0
  if_asleep = expected(worths, likelihoods(chances))
  in_hundredths(if_awake - if_asleep)
}

fn in_hundredths(points: F64) -> i32 {
  i32((points * 100.0).round().to_int() else panic("a position's worth is a number"))
}

// The luck of the first few cats' answers. Each is its stake, times how far the answer is above
// what its chance promised.
spec fn luck_of_answers(worths: [F64], chances: [Percent], answers: [State]) -> Int {
  require answers.size <= chances.size <= Size.max_items()

  found = answers.last() else return 0
  earlier = answers[..answers.size - 1]
  stake = Int(stake_after(worths, chances, earlier))
  surprise = (if found == :awake { 100 } else { 0 }) - chances[earlier.size]
  luck_of_answers(worths, chances, earlier) + surprise * stake
}

// The luck of every way that the remaining cats can be found, each counted once for every throw of
// their dice that gives it.
spec fn luck_of_all_throws(worths: [F64], chances: [Percent], earlier: [State]) -> Int {
  require earlier.size <= chances.size <= Size.max_items()
  decreases chances.size - earlier.size

  if earlier.size == chances.size { return luck_of_answers(worths, chances, earlier) }
  awake = chances[earlier.size]
  awake * luck_of_all_throws(worths, chances, earlier + [State.awake])
    + (100 - awake) * luck_of_all_throws(worths, chances, earlier + [State.asleep])
}

spec fn throws(dice: Int) -> Int {
  if dice <= 0 { 1 } else { 100 * throws(dice - 1) }
}

// However many cats there are, and whatever Erwin makes of them, a peek's luck averages zero.
pub proof fn a_peek_is_fair(worths: [F64], chances: [Percent]) {
  require chances.size <= Size.max_items()
  claim luck_of_all_throws(worths, chances, []) == 0

  later_answers_add_nothing(worths, chances, [])
}

proof fn later_answers_add_nothing(worths: [F64], chances: [Percent], earlier: [State]) {
  require earlier.size <= chances.size <= Size.max_items()
  claim luck_of_all_throws(worths, chances, earlier)
    == throws(chances.size - earlier.size) * luck_of_answers(worths, chances, earlier)
  decreases chances.size - earlier.size

  if earlier.size < chances.size {
    later_answers_add_nothing(worths, chances, earlier + [State.awake])
    later_answers_add_nothing(worths, chances, earlier + [State.asleep])
  }
}
