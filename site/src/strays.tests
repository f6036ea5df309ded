import ./planner { Planner }

test "strays have different rates, and appointments that are apart and within the day" (seed: Int) {
  level = level_for(seed)
  expect level.cats.size >= 2 and Set.of(level.cats.map(cat => cat.rate)).size == level.cats.size
  for cat in level.cats {
    var free_from = level.opens
    for appointment in cat.schedule {
      expect free_from <= appointment.from and appointment.to <= level.closes
      free_from = appointment.to
    }
  }
}

test "peeking well at strays is worth at least a fifth of the points" {
  set_time_limit(120s)
  level = level_for(each(0..25))
  planner = Planner(level)
  gain = planner.opening(level.allowance).worth - planner.opening(0).worth
  expect gain > F64(level.most_points()) / 5.0
}

expect Set.of(List.filled_by(20, seed => level_for(seed).cats.size)).size == 2
