import ./boxes
import ./clock { at }
import ./level { Level }
import ./position { Position }

// The last box's three cats, on a short evening that has their dinner in it.
const erwin = Planner(Level { ..boxes.all[5], opens: at(18), allowance: 3 })

// Each of the three stakes is rounded to a hundredth of a point.
test "a peek's luck is the worth of what it found, less the average of what it might have" (
  sightings: [Sighting; 3],
  ticks: u8,
) {
  (tick, peeks_left) = (at(18) + Int(ticks), each(0, 2))
  var average = 0.0, worth_found = 0.0
  for outcome in 0..8 {
    worth = erwin.plan(Position { tick, outcome, peeks_left }).worth
    var likelihood = 1.0, was_found = true
    for cat, sighting in sightings {
      is_awake = (outcome & (1 << cat)) != 0
      awake = F64(sighting.awake_chance) / 100.0
      likelihood *= if is_awake { awake } else { 1.0 - awake }
      was_found = was_found and is_awake == (sighting.found == :awake)
    }

    average += likelihood * worth
    if was_found { worth_found = worth }
  }

  luck = luck_of_peek(erwin, Peek { at: tick, sightings }, peeks_left)
  expect in_points(luck).is_near(worth_found - average, 0.0151)
}
