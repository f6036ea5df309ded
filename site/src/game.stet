// The round that's on the screen, and everything that can change it.
import ./arrow { Roll }
import ./boxes
import ./progress
import ./round { Round }

// A hidden or busy tab misses frames. The day waits for it, since catching up would be a jump.
const longest_frame_ms = 50.0

// The second half of a double click that starts the day would otherwise waste a peek.
const settling_time = 400ms

pub type Phase = ready | running | paused | over

pub table Speed | label: Str | ticks_per_second: F64 {
  slow          | "½×"       | 50.0
  normal        | "1×"       | 100.0
  fast          | "2×"       | 200.0
}

pub var box_index = 0
pub var round = Round(boxes.all[0])
pub var speed = Speed.normal
var chosen_phase = Phase.ready

pub live day = @round.day
pub live phase = if @day.is_over() { Phase.over } else { @chosen_phase }
pub live is_under_way = @phase is :running | :paused
pub live can_peek = @is_under_way and @day.can_peek() and not start.running

pub fn open_box(index: Int) {
  @box_index = index
  @round = Round(boxes.all[index])
  @chosen_phase = :ready
}

pub action start() {
  restart if running

  @round.restart()
  @chosen_phase = :running
  await sleep(settling_time)
}

pub fn reset() {
  @round.restart()
  @chosen_phase = :ready
}

pub fn pause() {
  if @phase == :running { @chosen_phase = :paused }
}

pub fn toggle_pause() {
  if @phase == :paused { @chosen_phase = :running } else { pause() }
}

pub fn set_speed(chosen: Speed) { @speed = chosen }

// No time passes here, so the chances are those of the frame that's on the screen.
pub fn peek() {
  if not @can_peek { return }
  rolls: List<Roll> = @day.level.cats.map(_ => Random.below(100))
  _ = @round.peek(rolls)
}

task keep_time {
  run while @phase == :running

  var last_frame = await Window.next_frame(), ticks_owed = 0.0
  loop {
    now = await Window.next_frame()
    ticks_owed += min(now - last_frame, longest_frame_ms) / 1000.0 * @speed.ticks_per_second
    last_frame = now
    @round.advance(ticks_owed.to_int() else panic("a frame's length is a number"))
    ticks_owed -= ticks_owed.floor()
    if @day.is_over() { progress.record(@day.level.title, @round.stars()) }
  }
}

task pause_when_hidden {
  loop {
    await Window.wait_for(["visibilitychange"])
    if not Window.is_visible() { pause() }
  }
}
