// The round that's on the screen, and everything that can change it.
import ./boxes
import ./clock { Tick }
import ./day { Day }
import ./dice
import ./guards
import ./progress
import ./round { Round, waited }
import ./sound
import ./strays { Seeds }

// A hidden or busy tab misses frames. The day waits for it, since catching up would be a jump.
const longest_frame_ms = 50.0

// The most that a frame may move the day on. A skip takes this step every time, and no longer one,
// so that the arrows turn all the way there and don't jump.
const longest_step = 11

pub type Phase = ready | running | skipping(until: Tick) | paused | over

pub type Watcher = player | erwin

pub table Speed | label: Str | ticks_per_second: F64 {
  slow          | "½×"       | 50.0
  normal        | "1×"       | 100.0
  fast          | "2×"       | 200.0
}

pub var box_index = 0
pub var round = Round(boxes.all[0])
pub var speed = Speed.normal
pub var watcher = Watcher.player
var chosen_phase = Phase.ready

// This only counts while Erwin is the watcher.
var erwins_next_peek: Tick? = none

pub live day = @round.day
pub live phase = if @day.is_over() { Phase.over } else { @chosen_phase }
pub live review = @round.review()
live is_moving = @phase is :running | :skipping(_)
pub live is_under_way = @is_moving or @phase == :paused
pub live can_skip = @phase is :running | :paused

// A press during a skip was probably meant for its stop, so it isn't spent on the way.
pub live can_peek = @watcher == :player
  and @phase is :running | :paused
  and @day.can_peek()
  and not guards.is_too_early_to_peek

pub fn open_box(index: Int) {
  @box_index = index
  @round = Round(boxes.level_of(index, Seeds.draw()))
  @chosen_phase = :ready
}

pub fn start(chosen: Watcher) {
  @round.restart()
  @watcher = chosen
  @chosen_phase = :running
  plan_erwins_peek()
  guards.note_that_day_appeared()
}

// Returns to the start of one of a finished day's stretches. The player gets a pause to think.
pub fn go_back(stretch: Size, chosen: Watcher) {
  if not rewind(stretch) { return }
  @watcher = chosen
  @chosen_phase = if chosen == :player { :paused } else { :running }
  plan_erwins_peek()
  guards.note_that_day_appeared()
}

fn rewind(stretch: Size) -> Bool {
  // It's the day on the screen that goes back, and never one that's still being played.
  claim result == (old @round).day.is_over()
  claim if result {
    @round.is_practice and @round.day.peeks == (old @round).day.peeks[..stretch]
  } else {
    identical(@round, old @round)
  }

  if not @day.is_over() { return false }
  @round.go_back(stretch)
  true
}

pub fn reset() {
  @round.restart()
  @chosen_phase = :ready
}

pub fn take_my_turn() {
  if not guards.is_too_early_for_my_turn(@round.is_practice) { reset() }
}

pub fn pause() {
  claim identical(@round, old @round)

  if @is_moving { @chosen_phase = :paused }
}

pub fn toggle_pause() {
  claim identical(@round, old @round)

  if @phase == :paused { @chosen_phase = :running } else { pause() }
}

pub fn skip() {
  claim identical(@round, old @round) and @speed == old @speed
  claim @chosen_phase
    == if old @phase is :running | :paused {
      Phase.skipping(@round.day.end_of_skip())
    } else {
      old @chosen_phase
    }

  if @can_skip { @chosen_phase = :skipping(@day.end_of_skip()) }
}

pub fn set_speed(chosen: Speed) {
  claim identical(@round, old @round)

  @speed = chosen
}

pub fn peek() {
  claim Round.peek.calls.size <= 1

  if @can_peek { peek_aloud() }
}

fn peek_aloud() {
  if open_the_flaps() and @day.peeks.last() is some(latest) { sound.play_peek(latest) }
}

// No time passes here, so the chances are those of the frame that's on the screen.
fn open_the_flaps() -> Bool {
  // A peek goes by one fresh throw of the dice, which is never altered or thrown again.
  claim before Round.peek(_, given) { last dice.roll returned thrown and given == thrown }
  claim dice.roll.calls.size == 1 and Round.peek.calls.size == 1
  claim Day.advance never called

  // It's spent from the day that's on the screen, whatever it finds.
  claim result == (old @round).day.can_peek()
  claim if result { @round.day.peeks_left() == (old @round).day.peeks_left() - 1 }

  rolls = dice.roll(@day.level.cats.size)
  @round.peek(rolls)
}

fn plan_erwins_peek() { @erwins_next_peek = @round.erwins_next_peek() }

// The day stops for a frame at Erwin's mark, so that his chances are displayed before he peeks.
fn play_frame(ticks: Size) {
  // However long the frame took, it's worth ten ticks at the top speed, and one that was left over.
  proved require ticks <= 11
  claim before Round.advance(_, amount) { amount <= ticks }

  // A frame moves the day on or peeks, but never both, and never twice.
  claim Round.advance.calls.size + Round.peek.calls.size <= 1

  planned = if @watcher == :erwin { @erwins_next_peek } else { none }
  match planned {
    some(mark) if mark == @day.now => {
      peek_aloud()
      plan_erwins_peek()
    }
    some(mark) => @round.advance(min(ticks, mark - @day.now))
    none => @round.advance(ticks)
  }
}

fn skip_frame(until: Tick) {
  // Whoever is watching, it never carries the day past the end of the skip.
  claim before Round.advance(played, ticks) { played.day.now + ticks <= until }

  // In the player's day, it's no more than a short wait, which spends nothing. It pauses just when
  // it gets there.
  claim if old @watcher == :player {
    identical(@round, waited(old @round, min(11, until - (old @round).day.now)))
      and @round.day.peeks == (old @round).day.peeks
      and @speed == old @speed
      and @chosen_phase == if @round.day.now == until { Phase.paused } else { old @chosen_phase }
  }

  play_frame(min(longest_step, until - @day.now))
  if @day.now == until { @chosen_phase = :paused }
}

task keep_time {
  run while @is_moving

  var last_frame = await Window.next_frame(), ticks_owed = 0.0
  loop {
    invariant ticks_owed <= 1.0

    now = await Window.next_frame()
    ticks_owed += min(now - last_frame, longest_frame_ms) / 1000.0 * @speed.ticks_per_second
    last_frame = now
    ticks = ticks_owed.to_int() else panic("a frame's length is a number")
    match @phase {
      :skipping(until) => skip_frame(until)
      else => play_frame(ticks)
    }

    ticks_owed -= ticks_owed.floor()
    if @day.is_over() and @watcher == :player and not @round.is_practice { progress.record(@round) }
  }
}

task pause_when_hidden {
  loop {
    await Window.wait_for(["visibilitychange"])
    if not Window.is_visible() { pause() }
  }
}
