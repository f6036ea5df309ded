// A press can put another control in its own place, where a quick second press would land on it
// unseen. Stet drops that one if it takes the two for a double click, and this drops the rest,
// before any control hears of them.
import browser

const double_press_time = 400ms

// Whatever takes a press. The dialog stands for its backdrop.
const controls = "button, dialog, #stage"

// Two presses that are meant for one spot can land this many pixels apart.
const unsteadiness = 24.0

// `place` is where its control was, before the press had done anything.
data Press { control: Element, place: DOMRect, x: F64, y: F64 }

var recent: List<Press> = []

// Those that were recent when the latest press began, however long that's then held.
var just_before: List<Press> = []

// For a control that stays, but mustn't act twice. These are events' time stamps.
pub fn is_too_soon(acted_at: F64?, now: F64) -> Bool {
  acted_at is some(time) and now - time < F64(double_press_time.ms())
}

pub fn guard() {
  window.on_pointerdown(event => begin(event), capture: true)
  window.on_click(event => finish(event), capture: true)
}

fn begin(event: browser.PointerEvent) {
  @just_before = @recent
  if is_stray(event) { drop(event) }
}

fn finish(event: browser.PointerEvent) {
  // A click with no count comes from a keyboard or a screen reader.
  if event.detail == 0 { return }
  if is_stray(event) {
    drop(event)
  } else if control_of(event.target) is some(control) {
    place = control.get_bounding_client_rect()
    remember(Press { control, place, x: event.client_x, y: event.client_y })
  }
}

action remember(press: Press) {
  overlap if running

  @recent.push(press)

  // The time counts from when the press has done its work, which is slow if it plans a box.
  await sleep(1ms)
  await sleep(double_press_time)
  _ = @recent.remove(0)
}

fn is_stray(event: browser.PointerEvent) -> Bool {
  @just_before.any(first => {
    first.is_around(event.client_x, event.client_y)
      and not first.was_on(event.target)
      and not first.was_on(document.element_from_point(first.x, first.y))
  })
}

fn Press.is_around(self, x: F64, y: F64) -> Bool {
  (@place.left <= x <= @place.right and @place.top <= y <= @place.bottom)
    or (x - @x).hypot(y - @y) <= unsteadiness
}

fn Press.was_on(self, target: EventTarget?) -> Bool { @control.is_same_node(control_of(target)) }

fn control_of(target: EventTarget?) -> Element? { target?.as<Element>()?.closest(controls) }

fn drop(event: Event) {
  event.prevent_default()
  event.stop_propagation()
}
