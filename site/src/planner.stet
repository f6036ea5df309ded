// Erwin, the best watcher there is among those who peek only on five-minute marks. What he could
// make of a position is what that position is worth, and that's the yardstick for luck and stars.
//
// There are few positions on his marks, so their worths are filled in from the end of the day.
import ./arrow { Percent, State, chance_of }
import ./clock { Tick, ticks_per_minute }
import ./level { Cat, Level }
import ./position { Outcome, Position, opening_position, state_in }

pub const ticks_per_mark = 5 * ticks_per_minute

// A peek has to gain this many points for Erwin to bother, so rounding errors don't tempt him.
const least_gain = 0.000001

// How likely each outcome is, from 0 to 1, given each cat's chance of being awake.
pub fn likelihoods(awake_chances: [Percent]) -> List<F64> {
  List.filled_by(1 << awake_chances.size, outcome => {
    var likelihood = 1.0
    for cat, awake in awake_chances {
      likelihood *= F64(if state_in(outcome, cat) == :awake { awake } else { 100 - awake }) / 100.0
    }

    likelihood
  })
}

// When to peek next, if at all, and the points to expect from the rest of the day.
pub data Plan { peek_at: Tick?, worth: F64 }

// Looking away until a tick gathers `points`, and a peek then has these likelihoods.
pub data Wait { until: Tick, points: F64, likelihoods: List<F64> }

// Every wait that's open to Erwin, and the points for never peeking again.
data Choices { waits: List<Wait>, idle_points: F64 }

// `worths` goes by mark, then by peeks left, and then by outcome.
pub type Planner { level: Level, worths: List<List<List<F64>>> }

pub fn Planner.new(level: Level) -> Planner {
  last_mark = (level.closes - 1) / ticks_per_mark
  var planner = Planner { level, worths: List.filled(last_mark + 1, []) }
  for mark in reverse level.opens / ticks_per_mark + 1..=last_mark {
    choices = List.filled_by(
      1 << level.cats.size,
      outcome => choices_after(level, mark * ticks_per_mark, outcome),
    )
    planner.worths[mark] = List.filled_by(
      level.allowance,
      peeks_left => choices.map(each => planner.best_of(each, peeks_left).worth),
    )
  }

  planner
}

pub fn Planner.plan(self, start: Position) -> Plan {
  @best_of(choices_after(@level, start.tick, start.outcome), start.peeks_left)
}

pub fn Planner.opening(self, peeks: Size) -> Plan { @plan(opening_position(@level, peeks)) }

// What Erwin could make of each outcome of a peek at `tick`.
pub fn Planner.worths_at(self, tick: Tick, peeks_left: Size) -> List<F64> {
  List.filled_by(
    1 << @level.cats.size,
    outcome => @plan(Position { tick, outcome, peeks_left }).worth,
  )
}

// Unlike one of Erwin's own waits, this needn't end on a mark.
pub fn Planner.wait(self, start: Position, until: Tick) -> Wait {
  wait_on(@level, start.tick, start.outcome, 0.0, start.tick, until)
}

fn Planner.best_of(self, choices: Choices, peeks_left: Size) -> Plan {
  var best = Plan { peek_at: none, worth: choices.idle_points }
  if peeks_left == 0 { return best }
  for wait in choices.waits {
    worths = @worths[wait.until / ticks_per_mark][peeks_left - 1]
    worth = wait.points + expected(worths, wait.likelihoods)
    if worth > best.worth + least_gain { best = Plan { peek_at: wait.until, worth } }
  }

  best
}

pub fn expected(worths: [F64], likelihoods: [F64]) -> F64 {
  var total = 0.0
  for outcome, likelihood in likelihoods { total += likelihood * worths[outcome] }
  total
}

// These are the same however many peeks are left, so they take just the rest of a position.
fn choices_after(level: Level, seen_at: Tick, outcome: Outcome) -> Choices {
  var waits = List<Wait>(), points = 0.0, from = seen_at
  while from < level.closes {
    until = min((from / ticks_per_mark + 1) * ticks_per_mark, level.closes)
    wait = wait_on(level, seen_at, outcome, points, from, until)
    points = wait.points
    if until < level.closes { waits.push(wait) }
    from = until
  }

  Choices { waits, idle_points: points }
}

// Carries on a wait that began at `seen_at`, and had `gathered` some points by `from`.
fn wait_on(
  level: Level,
  seen_at: Tick,
  outcome: Outcome,
  gathered: F64,
  from: Tick,
  until: Tick,
) -> Wait {
  var points = gathered, awake_chances = List<Percent>()
  for index, cat in level.cats {
    state = state_in(outcome, index)
    points += points_between(cat, state, seen_at, from, until)
    awake_chances.push(chance_of(:awake, cat.angle_after(state, until - seen_at)))
  }

  Wait { until, points, likelihoods: likelihoods(awake_chances) }
}

// What a cat that was last seen in `state` gathers from one tick until another.
fn points_between(cat: Cat, state: State, seen_at: Tick, from: Tick, until: Tick) -> F64 {
  var points = 0.0
  for appointment in cat.schedule {
    // Most waits miss most appointments, and planning a box comes here very often.
    if appointment.to <= from or until <= appointment.from { continue }
    var total = 0
    for tick in max(from, appointment.from)..min(until, appointment.to) {
      total += chance_of(appointment.activity.wants, cat.angle_after(state, tick - seen_at))
    }

    points += F64(total) / F64(appointment.length())
  }

  points
}
