// The big button, and the peeks that are left.
import icons { Icon }
import ./game

pub view Controls() {
  <div class="controls">
    <Allowance left={game.day.peeks_left()} total={game.day.level.allowance}/>
    <PeekButton/>
  </div>
}

view Allowance(left: Size, total: Size) {
  <div class="allowance">
    <p>"{left.with_noun("peek", "peeks")} left"</p>
    <div class="pips" aria-hidden="true">
      for pip in 0..total { <span class.spent={pip >= left}></span> }
    </div>
  </div>
}

// A peek happens as the button goes down, since the chances have moved on by the time that it
// comes up. A click with no count comes from a keyboard or a screen reader, which send nothing
// else.
view PeekButton() {
  if game.phase == :ready {
    <button class="primary big" autofocus on.click={game.start()}>
      <Icon name={icons.play}/>"Start the day"
    </button>
  } else {
    <button
      class="primary big"
      autofocus
      aria-disabled={not game.can_peek}
      on.pointerdown={if event.button == 0 { game.peek() }}
      on.click={if event.click_count == 0 { game.peek() }}
    >
      <Icon name={icons.eye}/>"Peek"
    </button>
  }
}
