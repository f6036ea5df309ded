import ./helpers/levels { expect_an_orderly_schedule, worth_of_peeking }

test "strays have different rates, and appointments that are apart and within the day" (seed: Int) {
  level = level_for(seed)
  expect level.cats.size >= 2 and Set.of(level.cats.map(cat => cat.rate)).size == level.cats.size
  expect_an_orderly_schedule(level)
}

test "in the strays of seeds 0 to 24, peeking well is worth over a fifth of the points" {
  set_time_limit(120s)
  level = level_for(each(0..25))
  expect worth_of_peeking(level) > F64(level.most_points()) / 5.0
}

test "in some strays it's worth less, such as 160 of 900 in those of seed 90" {
  level = level_for(90)
  expect worth_of_peeking(level).is_near(160.0, 0.5) and level.most_points() == 900
}

expect Set.of(List.filled_by(20, seed => level_for(seed).cats.size)).size == 2
