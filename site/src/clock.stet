// The time of day in the cats' world. It moves in whole ticks, which are too short to see.

pub const ticks_per_minute = 5
pub const ticks_per_hour = 60 * ticks_per_minute

// A time of day, counted from midnight.
pub type Tick = Int where 0 <= it <= 24 * ticks_per_hour

pub fn at(hour: Int, minute: Int = 0) -> Tick { hour * ticks_per_hour + minute * ticks_per_minute }

// Gives a time such as "9:05" or "17:30".
pub fn time_text(tick: Tick) -> Text {
  minutes = tick / ticks_per_minute
  "{minutes / 60}:{(minutes % 60).zero_pad(2)}"
}

expect time_text(at(9, minute: 5) + 4) == "9:05"
expect time_text(at(17, minute: 30)) == "17:30"
