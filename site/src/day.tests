import ./boxes
import ./clock { at, ticks_per_hour, time_text }
import ./helpers/levels { two_cats }

test "each cat turns at its own rate" {
  var day = Day(two_cats(3))
  day.advance(ticks_per_hour / 2)
  expect (day.angle(0), day.angle(1)) == (300, 900)
  expect (day.chance(0, :awake), day.chance(1, :awake)) == (7, 50)
}

test "one peek sees both cats, each with its own roll" {
  var day = Day(two_cats(3))
  day.advance(ticks_per_hour / 2)
  expect day.peek([7, 49])
  expect (day.angle(0), day.angle(1), day.peeks_left()) == (0, 1800, 2)
  expect day.peeks[0].sightings.map(sighting => sighting.chance()) == [93, 50]
}

test "a second peek at the same instant finds the same, and is spent too" (rolls: [Roll; 2]) {
  var day = Day(two_cats(3))
  day.advance(ticks_per_hour / 2)
  expect day.peek([99, 0]) and day.peek(rolls)
  expect (day.angle(0), day.angle(1), day.peeks_left()) == (0, 1800, 1)
}

test "there are no peeks beyond the allowance, or after the day" {
  var day = Day(two_cats(1))
  expect day.peek([0, 0]) and not day.peek([0, 0])

  var late = Day(two_cats(1))
  late.advance(99 * ticks_per_hour)
  expect late.now == at(14) and not late.peek([0, 0])
}

// The average of cos²(θ/2) from 0° to 60° is 91%, and that of sin²(θ/2) from 60° to 120° is 50%.
// The quick cat goes through half a turn in each hour, which averages 50%.
test "an appointment pays the average chance of the state that it wants" {
  var day = Day(two_cats(0))
  expect day.points() == 0
  day.advance(ticks_per_hour)
  expect day.points() == 91 + 50
  day.advance(ticks_per_hour)
  expect day.points() == 91 + 50 + 50 + 50
}

type Move = look_away(u8) | peek(Roll, Roll)

test "arrows and points agree with a model that turns each arrow a tick at a time" (
  moves: List<Move>,
) {
  var day = Day(two_cats(5))
  var angles = [0, 0], totals = [0, 0, 0, 0], now = at(12), peeks_left = 5
  for move in moves {
    match move {
      :look_away(ticks) => {
        day.advance(ticks)
        for _ in 0..min(Int(ticks), at(14) - now) {
          for cat, rate in [2, 6] {
            awake = chance_of(:awake, angles[cat])
            if now < at(13) { totals[cat] += 100 - awake } else { totals[2 + cat] += awake }
            angles[cat] = (angles[cat] + rate) % 3600
          }

          now += 1
        }
      }
      :peek(first, second) => {
        is_allowed = peeks_left > 0 and now < at(14)
        expect day.peek([first, second]) == is_allowed
        if not is_allowed { continue }
        peeks_left -= 1
        for cat, roll in [first, second] {
          angles[cat] = if roll < chance_of(:awake, angles[cat]) { 1800 } else { 0 }
        }
      }
    }

    expect [day.angle(0), day.angle(1)] == angles
    expect day.peeks_left() == peeks_left
    expect day.points() == totals.sum(total => (total + 150) / 300)
  }
}

test "skips go through every cat's stops in order, once each, and then to the close" {
  var day = Day(boxes.all[5]), stops = List<Text>()
  while not day.is_over() {
    day.advance(day.end_of_skip() - day.now)
    stops.push(time_text(day.now))
  }

  expect stops.join(" ") == "9:30 10:30 11:30 12:00 13:00 15:00 16:00 18:30 19:30 20:00"
}

test "a skip ends at the very next tick if that's a stop, unless no peeks are left" {
  var day = Day(two_cats(2))
  day.advance(ticks_per_hour - 1)
  expect day.peek([0, 0]) and day.end_of_skip() == at(13)
  expect day.peek([0, 0]) and day.end_of_skip() == at(14)
}

test "in any box, a skip ends where a tick-by-tick search first sees a duty change" (seed: u16) {
  level = boxes.level_of(each(0..=boxes.strays_index), seed)
  var day = Day(level)
  day.advance(Int(seed) % (level.closes - level.opens))
  var tick = day.now + 1
  duties = level.cats.flat_map(cat => cat.schedule)
  while tick < level.closes and duties.all(due => due.covers(tick) == due.covers(day.now)) {
    tick += 1
  }

  expect day.end_of_skip() == tick
}
