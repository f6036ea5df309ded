// One day with one box. All that a day remembers is the time and its peeks. The arrows, their
// history and the points are worked out from those, so they can't disagree with each other.
import ./arrow { Angle, Percent, Roll, State, chance_of, collapse, full_turn }
import ./clock { Tick }
import ./level { Appointment, Level, points_per_appointment }

// What a peek saw of one cat, and the chance of "awake" that it was given.
pub data Sighting { awake_chance: Percent, found: State }

// The chance that this sighting had of turning out as it did.
pub fn Sighting.chance(self) -> Percent {
  if @found == :awake { @awake_chance } else { 100 - @awake_chance }
}

// A peek sees every cat, in the level's order.
pub data Peek { at: Tick, sightings: List<Sighting> }

pub type Day { pub readonly level: Level, pub readonly now: Tick, pub readonly peeks: List<Peek> }
  claim @level.opens <= @now <= @level.closes
  claim @peeks.size <= @level.allowance
  claim every peek in @peeks { peek.at <= @now and peek.sightings.size == @level.cats.size }

  // The peeks are in order, and within the day.
  claim every later, peek in @peeks {
    @level.opens <= peek.at < @level.closes
      and every earlier in 0..later { @peeks[earlier].at <= peek.at }
  }

pub fn Day.new(take level: Level) -> Day {
  claim identical(result.level, level) and result.now == level.opens and result.peeks.is_empty()
  claim every cat in 0..level.cats.size { result.angle(cat) == State.asleep.angle }

  Day { now: level.opens, level, peeks: [] }
}

pub fn Day.is_over(self) -> Bool { @now == @level.closes }

pub fn Day.peeks_left(self) -> Size {
  claim result + @peeks.size == @level.allowance

  @level.allowance - @peeks.size
}

pub fn Day.can_peek(self) -> Bool { @peeks_left() > 0 and not @is_over() }

// When a skip from now would end. Without a peek, there's nothing to stop for.
pub fn Day.end_of_skip(self) -> Tick {
  claim @now <= result <= @level.closes
  claim result == @level.closes or (@peeks_left() > 0 and result > @now and @level.is_stop(result))
  claim if @peeks_left() > 0 {
    every tick in @now + 1..result { not @level.is_stop(tick) }
  }

  // Someone who could still peek misses no part of a nap or meal that hadn't begun.
  claim if @peeks_left() > 0 {
    every cat in @level.cats {
      every due in cat.schedule { due.from <= @now or result <= due.from }
    }
  }

  if @peeks_left() == 0 { @level.closes } else { @level.next_stop(@now) }
}

// Where a cat's arrow was at `tick`, after any peek at that tick. For a tick that's still to come,
// it's where the arrow will be if nobody peeks.
pub fn Day.angle_at(self, cat: Size, tick: Tick) -> Angle {
  require cat < @level.cats.size, tick >= @level.opens
  claim never panics

  match @peeks.last_where(peek => peek.at <= tick) {
    some(peek) => @level.cats[cat].angle_after(peek.sightings[cat].found, tick - peek.at)
    none => @level.cats[cat].angle_after(:asleep, tick - @level.opens)
  }
}

pub fn Day.angle(self, cat: Size) -> Angle {
  require cat < @level.cats.size
  claim never panics

  @angle_at(cat, @now)
}

// This is the chance that the page displays.
pub fn Day.chance(self, cat: Size, state: State) -> Percent {
  require cat < @level.cats.size
  claim never panics

  chance_of(state, @angle(cat))
}

// Looks away for `ticks`, or until the day is over.
pub fn Day.advance(edit self, ticks: Size) {
  claim @now == min(old @now + ticks, @level.closes)
  claim identical(@peeks, old @peeks) and identical(@level, old @level)

  // An unwatched arrow never jumps. It turns at its cat's rate, and does nothing else.
  claim every cat in 0..@level.cats.size {
    @angle(cat) == ((old self).angle(cat) + @level.cats[cat].rate * (@now - old @now)) % full_turn
  }

  // Put another way, it never goes backward, or more than 0.6° in a tick.
  claim every cat in 0..@level.cats.size {
    (@angle(cat) - (old self).angle(cat)).floor_mod(full_turn) <= 6 * ticks
  }

  // Looking away changes neither the past nor the forecast, so the forecast comes true.
  claim every cat in 0..@level.cats.size {
    every tick in @level.opens..=@level.closes {
      @angle_at(cat, tick) == (old self).angle_at(cat, tick)
    }
  }

  @now += min(ticks, @level.closes - @now)
}

// Peeks at every cat, with one roll for each. Returns false if the day or its peeks have run out.
pub fn Day.peek(edit self, rolls: [Roll]) -> Bool {
  require rolls.size == @level.cats.size
  claim result == (old @peeks.size < @level.allowance and @now < @level.closes)
  claim if not result { identical(self, old self) }
  claim @now == old @now and identical(@level, old @level)

  // It spends one peek, and leaves the earlier ones as they were.
  claim if result { @peeks_left() == old @peeks_left() - 1 }
  claim @peeks[..old @peeks.size] == old @peeks

  // Each arrow snaps to the answer that its roll gives at the displayed chance, and that chance
  // and that answer are what's recorded.
  claim if result {
    every cat, roll in rolls {
      displayed = (old self).chance(cat, :awake)
      found = collapse(displayed, roll)
      @angle(cat) == found.angle
        and @peeks[old @peeks.size].sightings[cat] == Sighting { awake_chance: displayed, found }
    }
  }

  // A peek never rewrites where an arrow has been, which is what the points go by.
  claim every cat in 0..rolls.size {
    every tick in @level.opens..@now { @angle_at(cat, tick) == (old self).angle_at(cat, tick) }
  }

  // Nobody is ever shown an answer that the page said had no chance.
  claim if result {
    every cat in 0..rolls.size {
      (old self).chance(cat, @peeks[old @peeks.size].sightings[cat].found) > 0
    }
  }

  // The chance that's reported for an answer is the one that was set by that cat's own arrow.
  claim if result {
    every cat, sighting in @peeks[old @peeks.size].sightings {
      sighting.chance() == chance_of(sighting.found, (old self).angle(cat))
    }
  }

  if not @can_peek() { return false }
  sightings = List.filled_by(rolls.size, cat => @sight(cat, rolls[cat]))
  @peeks.push(Peek { at: @now, sightings })
  true
}

// Returns to just after the first `kept` peeks, or to the opening if that's none of them.
pub fn Day.go_back(edit self, kept: Size) {
  require kept <= @peeks.size
  claim identical(@level, old @level) and @peeks == (old @peeks)[..kept]
  claim @now == if kept == 0 { @level.opens } else { (old @peeks)[kept - 1].at }

  @peeks.truncate(kept)
  @now = @peeks.last()?.at else @level.opens
}

fn Day.sight(self, cat: Size, roll: Roll) -> Sighting {
  awake_chance = @chance(cat, :awake)
  Sighting { awake_chance, found: collapse(awake_chance, roll) }
}

// An appointment pays the cat's average chance of being in the state that it wants, a tick at a
// time. That takes no look in the box, so scoring never disturbs an arrow.
pub fn Day.points_for(self, cat: Size, appointment: Appointment) -> Int {
  claim 0 <= result <= points_per_appointment
  claim if @now <= appointment.from { result == 0 }

  // It's the average over the whole appointment, to the nearest point. Ticks to come count as 0.
  spec wanted = if appointment.activity == :nap { State.asleep } else { State.awake }
  spec ticks = appointment.to - appointment.from
  spec gathered = range_list(appointment.from, min(appointment.to, @now))
    .sum(tick => chance_of(wanted, @angle_at(cat, tick)))
  claim 2 * (result * ticks - gathered).abs() <= ticks

  var total = 0
  for tick in appointment.from..min(appointment.to, @now) {
    total += chance_of(appointment.activity.wants, @angle_at(cat, tick))
  }

  (total + appointment.length() / 2) / appointment.length()
}

pub fn Day.points(self) -> Int {
  claim result == range_list(0, @level.cats.size)
    .sum(cat => @level.cats[cat].schedule.sum(appointment => @points_for(cat, appointment)))
  claim 0 <= result <= @level.most_points()

  var total = 0
  for index, cat in @level.cats {
    total += cat.schedule.sum(appointment => @points_for(index, appointment))
  }

  total
}
