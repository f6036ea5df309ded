import ./clock { at }
import ./helpers/levels { two_cats }

expect outcome_of([:asleep, :awake, :awake]) == 6

test "a position is the day just after one of its peeks, however it has gone on since" {
  var day = Day(two_cats(3))
  for (slow_roll, quick_roll) in [(99, 0), (0, 99)] {
    day.advance(150)
    expect day.peek([slow_roll, quick_roll])
  }

  day.advance(10)
  expect [0, 1, 2].map(peeks => position_after(day, peeks)) == [
    Position { tick: at(12), outcome: 0, peeks_left: 3 },
    Position { tick: at(12, minute: 30), outcome: 2, peeks_left: 2 },
    Position { tick: at(13), outcome: 1, peeks_left: 1 },
  ]
}
