import ./helpers/levels { expect_an_orderly_schedule, worth_of_peeking }

test "each cat's appointments are in order, apart, and within the day" {
  for level in all { expect_an_orderly_schedule(level) }
}

test "peeking well is worth at least a third of a box's points, or 291 of the last one's 900" {
  level = all[each(0..all.size)]
  gain = worth_of_peeking(level)
  if level.title == herding_cats.title {
    expect gain.is_near(291.0, 0.05)
  } else {
    expect gain > F64(level.most_points()) / 3.0
  }
}

// Stars are saved by title, so a box that's renamed loses them, and two with one title share them.
test "each box has a title of its own, which is the one that its stars were saved under" {
  titles = List.filled_by(strays_index + 1, index => level_of(index, 0).title)
  expect titles == List.filled_by(strays_index + 1, index => title_of(index))
  expect titles == [
    "The watched pot", "Second helpings", "Short rations", "The odd couple", "Shift work",
    "Herding cats", "The strays",
  ]
}
