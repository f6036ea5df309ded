// A day together with its reckoning: each peek's luck, and what Erwin would do next.
import ./arrow { Roll }
import ./clock { Tick }
import ./day { Day }
import ./level { Level }
import ./luck { Luck }
import ./planner { Planner, outcome_of }
import ./scorecard { Benchmarks, Scorecard, Stars }

pub type Round {
  pub readonly day: Day,
  pub readonly lucks: List<Luck>,
  pub readonly benchmarks: Benchmarks,
  planner: Frozen<Planner>,
}
  claim @lucks.size == @day.peeks.size

pub fn Round.new(level: Level) -> Round {
  planner = Planner(level)
  benchmarks = Benchmarks {
    idle: points_without_peeking(level),
    erwin: nearest_point(planner.opening(level.allowance).worth),
  }

  Round { day: Day(level), lucks: [], benchmarks, planner: Frozen.of(planner) }
}

fn points_without_peeking(level: Level) -> Int {
  var day = Day(level)
  day.advance(level.closes - level.opens)
  day.points()
}

// Starts the same box afresh, without the work of planning it again.
pub fn Round.restart(edit self) {
  @day = Day(@day.level)
  @lucks = []
}

pub fn Round.advance(edit self, ticks: Size) { @day.advance(ticks) }

pub fn Round.peek(edit self, rolls: [Roll]) -> Bool {
  if not @day.peek(rolls) { return false }
  @lucks.push(luck.luck_of_peek(@planner, @day.peeks[@lucks.size], @day.peeks_left()))
  true
}

// When Erwin would peek next, as he'd have decided it at the latest peek.
pub fn Round.erwins_next_peek(self) -> Tick? {
  latest = @day.peeks.last() else return @planner.opening(@day.peeks_left()).peek_at
  outcome = outcome_of(latest.sightings.map(sighting => sighting.found))
  @planner.plan(latest.at, outcome, @day.peeks_left()).peek_at
}

pub fn Round.scorecard(self) -> Scorecard {
  Scorecard(@day.points(), nearest_point(luck.in_points(@lucks.sum())))
}

pub fn Round.stars(self) -> Stars { @benchmarks.stars_for(@scorecard().earned) }

fn nearest_point(points: F64) -> Int { points.round().to_int() else panic("points are a number") }
