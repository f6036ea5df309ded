// The line that the height of a cat's arrow draws across the day.
import ./arrow { Angle, degrees }
import ./clock { Tick }
import ./day { Day }

// A wave's x is a tick. Its y is 0 for awake, and this for asleep.
pub const height = 1000

const ticks_per_point = 12

pub fn y_of(angle: Angle) -> Int {
  (F64(height) * (0.5 + 0.5 * degrees(angle).to_radians().cos())).round().to_int_clamped(0, height)
}

// The day so far. It has a point on each side of a peek, so that the snap is drawn upright.
pub fn history(day: Day, cat: Size) -> Text {
  var ticks = ticks_between(day.level.opens, day.now)
  for peek in day.peeks { ticks += [max(peek.at - 1, day.level.opens), peek.at] }
  ticks.sort()
  line_through(day, cat, ticks)
}

// The rest of the day, if nobody peeks. It's drawn from the end, so that its dashes hold still.
pub fn forecast(day: Day, cat: Size) -> Text {
  line_through(day, cat, ticks_between(day.now, day.level.closes).reversed())
}

fn ticks_between(from: Tick, to: Tick) -> List<Tick> {
  var ticks: List<Tick> = [from]
  for tick in (from / ticks_per_point + 1) * ticks_per_point..to by ticks_per_point {
    ticks.push(tick)
  }

  ticks + [to]
}

// The `points` of a polyline.
fn line_through(day: Day, cat: Size, ticks: [Tick]) -> Text {
  ticks.map(tick => "{tick},{y_of(day.angle_at(cat, tick))}").join(" ")
}
