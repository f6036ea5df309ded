import ./helpers/levels { expect_an_orderly_schedule, worth_of_peeking }

test "each cat's appointments are in order, apart, and within the day" {
  for level in all { expect_an_orderly_schedule(level) }
}

test "in Boxes 1 to 5, peeking well is worth over a third of the points" {
  level = all[each(0..5)]
  expect worth_of_peeking(level) > F64(level.most_points()) / 3.0
}

test "in Box 6, peeking well is worth 291 of the 900 points" {
  expect worth_of_peeking(all[5]).is_near(291.0, 0.05) and all[5].most_points() == 900
}

// Stars are saved by title, so a box that's renamed loses them, and two with one title share them.
test "each box has a title of its own, which is the one that its stars were saved under" {
  titles = List.filled_by(strays_index + 1, index => level_of(index, 0).title)
  expect titles == List.filled_by(strays_index + 1, index => title_of(index))
  expect titles == [
    "The watched pot", "Second helpings", "Short rations", "The odd couple", "Shift work",
    "Herding cats", "The strays",
  ]
}
