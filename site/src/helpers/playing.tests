// Ways for page tests to open the page, play a day and press things. A click needs Chromium, where
// a test is much slower, so these use the keyboard where they can.
import test_tabs { BoundingBox, BrowserTab, becomes_true, css, open_blank_tab, wait }
import ../arrow { State }
import ../game { Speed, Watcher }
import ./reading { time_shown }

// Twenty frames a second is the fewest at which the day keeps its pace, and so the quickest to
// test. A frame is then a minute of the day, or two at the top speed.
const fewest_frames = 20

// A box's tab on the shelf, counting from 1. The strays are the seventh.
pub fn box_tab(box: Int) -> Text { css("[role=tab]:nth-child({box})") }

// A stretch's buttons in the notebook, counting from 1.
pub fn try_again_button(stretch: Int) -> Text {
  css(".stretches tr:nth-child({stretch}) button:first-child")
}

pub fn watch_erwin_button(stretch: Int) -> Text {
  css(".stretches tr:nth-child({stretch}) button:last-child")
}

// Opens the page at a box, before its day. Sound needs Chromium too, so it's off unless it's asked
// for.
pub fn open_page(
  box: Int = 1,
  speed: Speed = :normal,
  frame_rate: Int = fewest_frames,
  is_touch: Bool = false,
  has_sound: Bool = false,
) -> BrowserTab {
  tab = open_blank_tab()
  if is_touch { tab.add_touch_screen() }
  if not has_sound { tab.store(:local, "watched-cat-muted", "true") }
  tab.visit("/")
  tab.set_frame_rate(frame_rate)
  if box != 1 { tab.press_in(box_tab(box), "enter") }
  if speed != :normal { tab.press_in(speed.label, "enter") }
  tab
}

// Opens the page as `open_page` does, and starts the day.
pub fn start_day(
  box: Int = 1,
  watcher: Watcher = :player,
  speed: Speed = :normal,
  frame_rate: Int = fewest_frames,
  is_touch: Bool = false,
  has_sound: Bool = false,
) -> BrowserTab {
  tab = open_page(
    box: box,
    speed: speed,
    frame_rate: frame_rate,
    is_touch: is_touch,
    has_sound: has_sound,
  )
  tab.press_in(if watcher == :erwin { "Show me how" } else { "Start the day" }, "enter")
  tab
}

// Lets the day run to the first frame that shows this time, such as "13:00".
pub fn wait_for_time(tab: BrowserTab, time: Str) {
  expect becomes_true(1m, () => time_shown(tab) == time)
}

pub fn pause_at(tab: BrowserTab, time: Str) {
  wait_for_time(tab, time)
  tab.press("p")
}

pub fn peek_at(tab: BrowserTab, time: Str) {
  wait_for_time(tab, time)
  tab.press("space")
}

// Lets a skip arrive, and checks that the day stays paused there.
pub fn expect_to_stop_at(tab: BrowserTab, time: Str) {
  expect becomes_true(20s, () => tab.is_visible("Resume"))
  wait(1s)
  expect time_shown(tab) == time and tab.is_visible("Resume")
}

pub fn wait_for_report(tab: BrowserTab) {
  expect becomes_true(1m, () => tab.count(css(".report")) == 1)
}

// Plays a day that has just started with one peek, and starts over until that finds each cat as
// it's wanted.
pub fn play_one_peek(tab: BrowserTab, time: Str, wanted: [State]) {
  chances = wanted.map(state => "{if state == :awake { 100 } else { 0 }}% awake")
  loop {
    peek_at(tab, time)
    if tab.texts(css(".chance.awake")) == chances { break }
    tab.press("r")
    tab.press_in("Start the day", "enter")
  }

  wait_for_report(tab)
}

// A point of the window, halfway down a box. `across` is 0 at its left end, and 1 at its right.
pub fn spot_in(box: BoundingBox, across: F64 = 0.5) -> (F64, F64) {
  (box.x + across * box.width, box.y + box.height / 2.0)
}

// Presses a point of the window, whatever is there. Two of these are never a double click.
pub fn press_at(tab: BrowserTab, spot: (F64, F64), is_finger: Bool = false) {
  layer = css(if tab.count(css("dialog")) > 0 { "dialog" } else { "html" })
  corner = tab.bounding_box(layer)
  (x, y) = (spot.0 - corner.x, spot.1 - corner.y)
  if is_finger {
    tab.finger_down(layer, x, y)
    tab.finger_up()
  } else {
    tab.point_at(layer, x, y)
    press_mouse(tab)
  }
}

// Presses the mouse's button wherever the pointer is.
pub fn press_mouse(tab: BrowserTab) {
  tab.pointer_down()
  tab.pointer_up()
}

pub fn press_twice(gap: Duration, press: fn()) {
  press()
  wait(gap)
  press()
}
