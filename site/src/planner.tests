import ./day { Day }
import ./helpers/levels { two_cats }
import ./review { Review }

expect likelihoods([25, 100]) == [0.0, 0.0, 0.75, 0.25]

// These are the four averages in day.tests, before they're rounded.
test "with no peeks, a day is worth what its arrows gather by themselves" {
  plan = Planner(two_cats(0)).opening(0)
  expect plan.peek_at is none
  expect plan.worth.is_near(91.35 + 50.0 + 50.0 + 50.0, 0.5)
}

test "one more peek is never worth less" {
  planner = Planner(two_cats(6))
  for peeks in 0..6 {
    expect planner.opening(peeks + 1).worth >= planner.opening(peeks).worth
  }

  expect planner.opening(6).worth > planner.opening(0).worth + 10.0
}

// Tries every way to play on from here, through the real rules, with nothing remembered.
fn search(day: Day) -> F64 {
  var idle = copy day
  idle.advance(day.level.closes)
  var best = F64(idle.points()), later = copy day
  loop {
    later.advance(ticks_per_mark)
    if not later.can_peek() { return best }
    best = max(best, search_a_peek(later))
  }
}

fn search_a_peek(day: Day) -> F64 {
  var total = 0.0
  for (slow, slow_roll) in [(State.awake, 0), (State.asleep, 99)] {
    for (quick, quick_roll) in [(State.awake, 0), (State.asleep, 99)] {
      var after = copy day
      expect after.peek([slow_roll, quick_roll])
      total += F64(day.chance(0, slow) * day.chance(1, quick)) / 10_000.0 * search(after)
    }
  }

  total
}

// The rules round each of the four appointments to a whole point, and the planner doesn't.
test "Erwin does as well as a search of every way to spend two peeks" {
  level = two_cats(2)
  expect Planner(level).opening(2).worth.is_near(search(Day(level)), 1.0)
}

// A search counts the points so far too, so those gathered in a stretch drop out of the difference.
test "a stretch costs what a search finds at its start, less what one finds as it ends" {
  level = two_cats(2)
  var day = Day(level), costs = List<F64>()
  for (marks, rolls) in each([(9, [0, 99]), (5, [99, 0])], [(3, [99, 0]), (0, [0, 0])]) {
    at_start = search(day)
    day.advance(marks * ticks_per_mark)
    costs.push(at_start - search_a_peek(day))
    expect day.peek([rolls[0], rolls[1]])
  }

  day.advance(level.closes)
  stretches = Review(Planner(level), day, 0).stretches
  for index, cost in costs {
    expect (F64(stretches[index].cost) / 10.0).is_near(cost, 1.0)
  }

  expect costs.any(cost => cost > 5.0)
}
