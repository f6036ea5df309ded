// Ways to play a round by its rules, with no page.
import ../arrow { Roll, State }
import ../clock { Tick }
import ../level { Level }
import ../round { Round }

// Looks away for the rest of the day.
pub fn finish(edit round: Round) { round.advance(round.day.level.closes) }

// A finished day, in which each peek finds every cat in the state that's given.
pub fn played(level: Level, peeks: [(Tick, State)]) -> Round {
  var round = Round(level)
  for (tick, found) in peeks {
    round.advance(tick - round.day.now)
    expect round.peek(level.cats.map(_ => if found == :awake { 0 } else { 99 }))
    expect round.day.peeks.last() is some(peek) and peek.sightings.all(seen => seen.found == found)
  }

  finish(edit round)
  round
}

// Plays the rest of the day as Erwin would. `roll` is given a peek's index and a cat's.
pub fn finish_as_erwin(edit round: Round, roll: fn(Size, Size) -> Roll) {
  while round.erwins_next_peek() is some(tick) {
    expect round.review() is none
    round.advance(tick - round.day.now)
    rolls = List.filled_by(round.day.level.cats.size, cat => roll(round.day.peeks.size, cat))
    expect round.peek(rolls)
  }

  finish(edit round)
}
