// A day together with its reckoning: each peek's luck, and what Erwin would do next.
import ./arrow { Roll, collapse, turned }
import ./clock { Tick }
import ./day { Day, Sighting }
import ./level { Level }
import ./luck { Luck, luck_per_point }
import ./planner { Planner }
import ./position { position_after }
import ./review { Review }
import ./scorecard { Benchmarks, Scorecard, Stars }

pub type Round {
  pub readonly day: Day,
  pub readonly lucks: List<Luck>,
  pub readonly benchmarks: Benchmarks,
  pub readonly is_practice: Bool,
  planner: Frozen<Planner>,
}
  claim @lucks.size == @day.peeks.size

  // Each luck is its own peek's, judged with the peeks that were left after it.
  claim every index, peek in @day.peeks {
    @lucks[index] == luck.luck_of_peek(@planner, peek, @day.level.allowance - index - 1)
  }

pub fn Round.new(level: Level) -> Round {
  claim identical(result.day, Day(level)) and not result.is_practice

  planner = Planner(level)
  benchmarks = Benchmarks {
    idle: points_without_peeking(level),
    erwin: nearest_point(planner.opening(level.allowance).worth),
  }

  Round { day: Day(level), lucks: [], benchmarks, is_practice: false, planner: Frozen.of(planner) }
}

fn points_without_peeking(level: Level) -> Int {
  var day = Day(level)
  day.advance(level.closes - level.opens)
  day.points()
}

// Starts the same box afresh, without the work of planning it again.
pub fn Round.restart(edit self) {
  claim identical(self, Round {
    ..old self,
    day: Day(old @day.level),
    lucks: [],
    is_practice: false,
  })

  @day = Day(@day.level)
  @lucks = []
  @is_practice = false
}

// Returns to the start of a stretch, which is just after that many peeks. The rest is practice.
pub fn Round.go_back(edit self, stretch: Size) {
  require stretch <= @day.peeks.size
  claim identical(self, Round { ..old self, day: @day, lucks: @lucks, is_practice: true })
  claim @day.peeks == (old @day.peeks)[..stretch] and @lucks == (old @lucks)[..stretch]

  @day.go_back(stretch)
  @lucks.truncate(stretch)
  @is_practice = true
}

// Whether `later` is `earlier` played on, with any number of waits and peeks.
spec fn continues(later: Round, earlier: Round) -> Bool {
  identical(later.day.level, earlier.day.level)
    and identical(later.planner, earlier.planner)
    and later.benchmarks == earlier.benchmarks
    and later.day.peeks.size >= earlier.day.peeks.size
    and later.day.peeks[..earlier.day.peeks.size] == earlier.day.peeks
}

pub proof fn playing_on_adds_up(first: Round, second: Round, third: Round) {
  require continues(second, first), continues(third, second)
  claim continues(third, first)
}

// Take a round at its opening or just after a peek. However it's played on, going back to that
// stretch gives the very same round again, apart from being practice.
pub proof fn going_back_is_exact(then: Round, later: Round) {
  require then.day.now == (then.day.peeks.last()?.at else then.day.level.opens)
  require continues(later, then)
  claim identical(gone_back(later, then.day.peeks.size), Round { ..then, is_practice: true })
}

spec fn gone_back(round: Round, stretch: Size) -> Round {
  require stretch <= round.day.peeks.size

  var changed = round
  changed.go_back(stretch)
  changed
}

pub fn Round.advance(edit self, ticks: Size) {
  // Only the time changes, so looking away spends no peek and brings no luck.
  claim @day.now == min(old @day.now + ticks, @day.level.closes)
  claim identical(@day.peeks, old @day.peeks) and identical(@day.level, old @day.level)
  claim identical(self, Round { ..old self, day: @day }) and continues(self, old self)

  // An unwatched arrow never jumps.
  claim every index, cat in @day.level.cats {
    @day.angle(index) == turned((old @day).angle(index), cat.rate * (@day.now - old @day.now))
  }

  @day.advance(ticks)
}

// However the time is cut into frames, it comes to the very same round. That's all that the score,
// the luck, the review and the stars go by, so they're the same for a skip as for a wait.
pub proof fn pace_makes_no_difference(round: Round, first: Size, second: Size, both: Size) {
  require both == first + second
  claim identical(waited(waited(round, first), second), waited(round, both))
}

pub spec fn waited(round: Round, ticks: Size) -> Round {
  var changed = round
  changed.advance(ticks)
  changed
}

pub fn Round.peek(edit self, rolls: [Roll]) -> Bool {
  require rolls.size == @day.level.cats.size
  claim result == (old @day.peeks.size < @day.level.allowance and @day.now < @day.level.closes)
  claim if not result { identical(self, old self) }
  claim @day.now == old @day.now and identical(@day.level, old @day.level)
  claim identical(self, Round { ..old self, day: @day, lucks: @lucks })
  claim continues(self, old self)

  // It spends one peek, and leaves the earlier ones as they were.
  claim if result { @day.peeks_left() == old @day.peeks_left() - 1 }
  claim @day.peeks[..old @day.peeks.size] == old @day.peeks
  claim if result { @day.peeks[old @day.peeks.size].at == @day.now }

  // Each arrow snaps to the answer that its own roll gives at the displayed chance.
  claim if result {
    every cat, roll in rolls {
      displayed = (old @day).chance(cat, :awake)
      found = collapse(displayed, roll)
      @day.angle(cat) == found.angle
        and @day.peeks[old @day.peeks.size].sightings[cat]
          == Sighting { awake_chance: displayed, found }
    }
  }

  if not @day.peek(rolls) { return false }
  @lucks.push(luck.luck_of_peek(@planner, @day.peeks[@lucks.size], @day.peeks_left()))
  true
}

// When Erwin would peek next, as he'd have decided it at the latest peek.
pub fn Round.erwins_next_peek(self) -> Tick? {
  @planner.plan(position_after(@day, @day.peeks.size)).peek_at
}

pub fn Round.scorecard(self) -> Scorecard {
  claim result.score == @day.points()

  // Its luck is the sum of the peeks' luck, to the nearest point.
  claim 2 * (result.luck * luck_per_point - @lucks.sum()).abs() <= luck_per_point

  Scorecard(@day.points(), luck.in_whole_points(@lucks.sum()))
}

// Practice has none, since its dice can be thrown again until they suit.
pub fn Round.stars(self) -> Stars? {
  claim (result is none) == @is_practice

  // Stars go by the points with the luck taken out.
  claim if result is some(won) {
    won == @benchmarks.stars_for(@day.points() - @scorecard().luck)
  }

  if @is_practice { return none }
  @benchmarks.stars_for(@scorecard().earned)
}

pub fn Round.review(self) -> Review? {
  claim (result is not none) == @day.is_over()

  // The figures that are shown add up exactly to Erwin's benchmark, less the odds earned.
  claim if result is some(shown) {
    shown.stretches.sum(stretch => stretch.cost) + shown.rounding
      == 10 * (@benchmarks.erwin - @scorecard().earned)
  }

  // Its stretches are those of this round's own day and planner.
  claim if result is some(shown) {
    shown == Review(@planner, @day, @benchmarks.erwin - @scorecard().earned)
  }

  if not @day.is_over() { return none }
  Review(@planner, @day, @benchmarks.erwin - @scorecard().earned)
}

fn nearest_point(points: F64) -> Int { points.round().to_int() else panic("points are a number") }
