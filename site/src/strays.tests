import ./helpers/levels { expect_an_orderly_schedule, worth_of_peeking }

test "strays have different rates, and appointments that are apart and within the day" (seed: Int) {
  level = level_for(seed)
  expect level.cats.size >= 2 and Set.of(level.cats.map(cat => cat.rate)).size == level.cats.size
  expect_an_orderly_schedule(level)
}

test "peeking well at strays is worth at least a fifth of the points" {
  set_time_limit(120s)
  level = level_for(each(0..25))
  gain = worth_of_peeking(level)
  expect gain > F64(level.most_points()) / 5.0
}

expect Set.of(List.filled_by(20, seed => level_for(seed).cats.size)).size == 2
