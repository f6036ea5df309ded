// When a press on the cats is a peek. That's as it lands, except for a finger on a paused day,
// which may be there to scroll. A pen scrolls too, so it counts as a finger.
import browser
import ./game

// The browser cancels a finger that it takes for a scroll, but it may not if there's nowhere to go.
const longest_tap_pixels = 15.0

// Where each finger landed that may yet be a tap, by its pointer's id.
var fingers = Map<Int, (F64, F64)>()

pub fn land(event: PointerEvent) {
  if event.button != 0 or not game.can_peek { return }
  if game.phase != :paused or not (event.touch or event.pen) {
    game.peek()
  } else if not glide.running {
    @fingers[event.id] = (event.client_x, event.client_y)
  }
}

pub fn lift(event: PointerEvent) {
  (x, y) = @fingers.swap_remove(event.id) else return
  if (event.client_x - x).hypot(event.client_y - y) <= longest_tap_pixels { game.peek() }
}

pub fn cancel(event: PointerEvent) { _ = @fingers.swap_remove(event.id) }

// A tap was meant for the chances that it landed on, so it's off if the day goes on.
task forget_fingers {
  restart on game.phase

  @fingers.clear()
}

// The page glides on after a flick, and a finger that lands then is only there to stop it.
pub fn watch_scrolling() {
  window.on_scroll(_ => glide())
  window.on_scrollend(_ => glide.stop())
}

// It ends by itself too, since not every scroll is followed by word of its end.
action glide() {
  restart if running

  await sleep(100ms)
}
