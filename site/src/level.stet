// What a day asks of the player: which cats are in the box, and when each should nap or eat.
import ./arrow { Angle, State, full_turn, turned }
import ./clock { Tick }

pub const points_per_appointment = 100

pub table Activity | label: Str  | wants: State {
  nap              | "Nap"       | :asleep
  breakfast        | "Breakfast" | :awake
  lunch            | "Lunch"     | :awake
  dinner           | "Dinner"    | :awake
}

// It includes the tick `from`, and ends just before `to`.
pub data Appointment { activity: Activity, from: Tick, to: Tick } where from < to

pub fn Appointment.length(self) -> Size { @to - @from }

pub fn Appointment.covers(self, tick: Tick) -> Bool { @from <= tick < @to }

// How far an arrow turns in a tick, in tenths of a degree. At 6, it turns over in an hour.
pub type Rate = Int where 1 <= it <= 6

pub type Coat = ginger | smoke | cream

pub data Cat { name: Text, coat: Coat, rate: Rate, schedule: List<Appointment> }

// Where the arrow points once the cat has been left alone for `ticks` since it was seen in `state`.
pub fn Cat.angle_after(self, state: State, ticks: Size) -> Angle {
  turned(state.angle, @rate * ticks)
}

pub fn Cat.ticks_per_turn(self) -> Size {
  claim result * @rate == 3600

  full_turn / @rate
}

// Every cat is asleep when the day opens.
pub data Level {
  title: Text,
  tip: Text,
  opens: Tick,
  closes: Tick,
  allowance: Size,
  cats: List<Cat>,
} where opens < closes

pub fn Level.most_points(self) -> Int {
  points_per_appointment * @cats.sum(cat => cat.schedule.size)
}

// A stop is a moment when any cat's nap or meal begins or ends.
pub spec fn Level.is_stop(self, tick: Int) -> Bool {
  any cat in @cats {
    any due in cat.schedule { tick == due.from or tick == due.to }
  }
}

// The first stop that's later than `now`, or the close if there's none before that.
pub fn Level.next_stop(self, now: Tick) -> Tick {
  claim result == @closes or (now < result < @closes and @is_stop(result))
  claim every tick in now + 1..result { not @is_stop(tick) }

  var next = @closes
  for cat in @cats {
    for due in cat.schedule {
      if now < due.from { next = min(next, due.from) }
      if now < due.to { next = min(next, due.to) }
    }
  }

  next
}
