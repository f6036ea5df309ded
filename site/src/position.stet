// A peek leaves every arrow straight up or down, so a few numbers say all that matters about a day
// at its opening or just after a peek.
import ./arrow { State }
import ./clock { Tick }
import ./day { Day }
import ./level { Level }

// What a peek found, with a bit set for each cat that was awake.
pub type Outcome = Size
const all_asleep: Outcome = 0

fn outcome_of(found: [State]) -> Outcome {
  var outcome = all_asleep
  for cat, state in found {
    if state == :awake { outcome += 1 << cat }
  }

  outcome
}

pub fn state_in(outcome: Outcome, cat: Size) -> State {
  if (outcome >> cat) % 2 == 1 { :awake } else { :asleep }
}

// The cats were as `outcome` has them at `tick`.
pub data Position { tick: Tick, outcome: Outcome, peeks_left: Size }

pub fn opening_position(level: Level, peeks_left: Size) -> Position {
  Position { tick: level.opens, outcome: all_asleep, peeks_left }
}

// Where a day stood just after that many of its peeks.
pub fn position_after(day: Day, peeks: Size) -> Position {
  peeks_left = day.level.allowance - peeks
  if peeks == 0 { return opening_position(day.level, peeks_left) }
  latest = day.peeks[peeks - 1]
  outcome = outcome_of(latest.sightings.map(sighting => sighting.found))
  Position { tick: latest.at, outcome, peeks_left }
}
