// The round that's on the screen, and everything that can change it.
import ./arrow { Roll }
import ./boxes
import ./round { Round }

const ticks_per_millisecond = 0.1

// A hidden or busy tab misses frames. The day waits for it, since catching up would be a jump.
const longest_frame_ms = 50.0

pub type Phase = ready | running | over

pub var round = Round(boxes.all[0])
var has_started = false

pub live day = @round.day

pub live phase: Phase = if @day.is_over() {
  :over
} else if @has_started {
  :running
} else {
  :ready
}

pub live can_peek = @has_started and @day.can_peek()

pub fn start() { @has_started = true }

// No time passes here, so the chances are those of the frame that's on the screen.
pub fn peek() {
  if not @can_peek { return }
  rolls: List<Roll> = @day.level.cats.map(_ => Random.below(100))
  _ = @round.peek(rolls)
}

task keep_time {
  run while @phase == :running

  var last_frame = await Window.next_frame(), ticks_owed = 0.0
  loop {
    now = await Window.next_frame()
    ticks_owed += min(now - last_frame, longest_frame_ms) * ticks_per_millisecond
    last_frame = now
    @round.advance(ticks_owed.floor().to_int_clamped(0, 100))
    ticks_owed -= ticks_owed.floor()
  }
}
