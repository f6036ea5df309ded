// The big button, and the peeks that are left.
import icons { Icon }
import ./game { Speed }
import ./guards { SkipGuard }
import ./stage_in_view

pub view Controls() {
  <div class="controls">
    <Allowance left={game.day.peeks_left()} total={game.day.level.allowance}/>
    <PeekButton/>
    <Pace/>
  </div>
}

view Allowance(left: Size, total: Size) {
  <div class="allowance">
    <p>"{left.with_noun("peek", "peeks")} left"</p>
    <div class="pips" aria-hidden="true">
      for pip in 0..total { <span class.spent={pip >= left}></span> }
    </div>
  </div>
}

// A peek happens as the button goes down, since the chances have moved on by the time that it
// comes up. A click with no count comes from a keyboard or a screen reader.
view PeekButton() {
  var pressed_at: F64? = none
  live label = if game.day.peeks_left() == 0 { "No peeks left" } else { "Peek" }

  fn press(event: PointerEvent) {
    if event.button != 0 { return }
    @pressed_at = event.time_stamp
    game.peek()
  }

  fn click(event: PointerEvent) {
    if event.click_count == 0 and not guards.is_echo(event, @pressed_at) { game.peek() }
  }

  if game.phase == :ready {
    <button class="primary big" autofocus on.click={stage_in_view.start(:player)}>
      <Icon name={icons.play}/>"Start the day"
    </button>
  } else if game.watcher == :erwin {
    <button class="big" autofocus on.click={game.take_my_turn()}>
      "Erwin is watching. My turn!"
    </button>
  } else {
    <button
      class="primary big"
      autofocus
      aria-disabled={not game.can_peek}
      on.pointerdown={press(event)}
      on.click={click(event)}
    >
      <Icon name={icons.eye}/>{@label}
    </button>
  }
}

view SkipButton() {
  var guard = SkipGuard()

  <button
    class="skip"
    disabled={not game.is_under_way}
    on.click={if @guard.admits_click(event) { game.skip() }}
  >
    <Icon name={icons.skip_forward}/>"Skip"
  </button>
}

view Pace() {
  <div class="pace">
    <div class="segmented" role="group" aria-label="Speed">
      for speed in Speed.all {
        <button aria-pressed={speed == game.speed} on.click={game.set_speed(speed)}>
          {speed.label}
        </button>
      }
    </div>
    <SkipButton/>
    if game.phase == :ready {
      <button class="watch" on.click={stage_in_view.start(:erwin)}>
        <Icon name={icons.glasses}/>"Show me how"
      </button>
    } else {
      <button class="pause" on.click={game.toggle_pause()}>
        if game.phase == :paused {
          <Icon name={icons.play}/>"Resume"
        } else {
          <Icon name={icons.pause}/>"Pause"
        }
      </button>
      <button class="icon" aria-label="Start over" title="Start over" on.click={game.reset()}>
        <Icon name={icons.rotate_ccw}/>
      </button>
    }
  </div>
}
