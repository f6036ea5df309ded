// The guards that drop a press which the player didn't mean. Each has a section below, which says
// what it alone prevents.
//
//   Guard            Drops                                               Used in
//   Early presses    a peek or "My turn" just after a day appears        game, app
//   Second presses   a press on a control that the last one put there    app
//   Repeated skips   a second skip by S, or a second by the button       keys, controls
//   Held keys        the repeats of a key that's held down               keys
//   Echoes           a screen reader's click after its press on Peek     controls
//   Late presses     a press on a report or a notebook that's just come  report, notebook
//
// Whether a finger on the cats is a tap or a scroll is up to stage_presses.stet.
import browser

// Two presses that are closer than this may have been meant as one.
const double_press_time = 400ms

// ---- Early presses ----
//
// A day appears when it starts, when the player goes back into it, and when the help closes. The
// press that did that may come again, by a key or on a control that has stayed. The guard against
// second presses sees neither of those.
pub action note_that_day_appeared() {
  restart if running

  await sleep(double_press_time)
}

live has_day_just_appeared = note_that_day_appeared.running

// Space and the stage both start a day and then peek in it, and Peek takes the focus from the
// button that began the day. So pressing any of them twice would waste a peek.
pub live is_too_early_to_peek = @has_day_just_appeared

// "My turn" takes the focus from "Watch Erwin from here", so a key that's pressed twice there would
// throw away the day that it had gone back into. Erwin's other days have nothing of the player's.
pub fn is_too_early_for_my_turn(is_practice: Bool) -> Bool {
  is_practice and @has_day_just_appeared
}

// ---- Second presses ----
//
// A press of the mouse or a finger can put another control in its own place, as "Show me how" does
// "Start over", where a quick second press would land on it unseen. Stet drops that one if it takes
// the two for a double click, and this drops the rest, before any control hears of them.

// Whatever takes a press. The dialog stands for its backdrop.
const controls = "button, dialog, #stage"

// Two presses that are meant for one spot can land this many pixels apart.
const unsteadiness = 24.0

// `place` is where its control was, before the press had done anything.
data Press { control: Element, place: DOMRect, x: F64, y: F64 }

var recent: List<Press> = []

// Those that were recent when the latest press began, however long that's then held.
var just_before: List<Press> = []

pub fn watch_for_second_presses() {
  window.on_pointerdown(event => begin(event), capture: true)
  window.on_click(event => finish(event), capture: true)
}

fn begin(event: browser.PointerEvent) {
  @just_before = @recent
  if is_second_press(event) { drop(event) }
}

fn finish(event: browser.PointerEvent) {
  // A click with no count comes from a keyboard or a screen reader.
  if event.detail == 0 { return }
  if is_second_press(event) {
    drop(event)
  } else if control_of(event.target) is some(control) {
    place = control.get_bounding_client_rect()
    remember(Press { control, place, x: event.client_x, y: event.client_y })
  }
}

action remember(press: Press) {
  overlap if running

  @recent.push(press)

  // The time counts from when the press has done its work, which is slow if it plans a box.
  await sleep(1ms)
  await sleep(double_press_time)
  _ = @recent.remove(0)
}

fn is_second_press(event: browser.PointerEvent) -> Bool {
  @just_before.any(first => {
    first.is_around(event.client_x, event.client_y)
      and not first.was_on(event.target)
      and not first.was_on(document.element_from_point(first.x, first.y))
  })
}

fn Press.is_around(self, x: F64, y: F64) -> Bool {
  (@place.left <= x <= @place.right and @place.top <= y <= @place.bottom)
    or (x - @x).hypot(y - @y) <= unsteadiness
}

fn Press.was_on(self, target: EventTarget?) -> Bool { @control.is_same_node(control_of(target)) }

fn control_of(target: EventTarget?) -> Element? { target?.as<Element>()?.closest(controls) }

fn drop(event: Event) {
  event.prevent_default()
  event.stop_propagation()
}

// ---- Repeated skips ----
//
// Skip stays in its place, and a short skip is over before the second of two quick presses, which
// would then pass its stop. S and the button have one of these each, so neither holds off the
// other.
pub type SkipGuard { admitted_at: F64? = none }

pub fn SkipGuard.new() -> SkipGuard { SkipGuard {} }

// `now` is an event's time stamp.
pub fn SkipGuard.admits(edit self, now: F64) -> Bool {
  if is_within(double_press_time, @admitted_at, now) { return false }
  @admitted_at = now
  true
}

// What the browser counts as a double click skips once, even if it's slower than that.
pub fn SkipGuard.admits_click(edit self, click: PointerEvent) -> Bool {
  click.click_count <= 1 and @admits(click.time_stamp)
}

fn is_within(time: Duration, since: F64?, now: F64) -> Bool {
  since is some(then) and now - then < F64(time.ms())
}

// ---- Held keys ----
//
// A key that's held down goes on repeating after the other guards' time is up, and would spend
// every peek in a second. Space and Enter are kept from the button that has the focus too.
pub fn drop_if_held(event: KeyEvent) -> Bool {
  if event.repeat and event.key is " " | "Enter" { event.prevent_default() }
  event.repeat
}

// ---- Echoes ----
//
// Peek acts on a press, and also on a click with no count, which comes from a keyboard or a screen
// reader. Some screen readers act out a press just before their click, and the two are one peek.
const echo_time = 100ms

pub fn is_echo(click: PointerEvent, pressed_at: F64?) -> Bool {
  is_within(echo_time, pressed_at, click.time_stamp)
}

// ---- Late presses ----
//
// The report and the notebook appear just where the player has been peeking, and it's the clock
// that brings them and not a press. So one peek too many would press "Play again" or go back. While
// they're new, their styles keep the mouse and fingers from their buttons.
const late_press_time = 1s

pub helper late_presses() {
  pub var are_likely = true

  task let_them_pass {
    await sleep(late_press_time)
    @are_likely = false
  }
}
