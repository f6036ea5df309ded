// Ways for page tests to open the page, play a day and press things. A click needs Chromium, where
// a test is much slower, so these use the keyboard where they can.
import test_tabs { BrowserTab, becomes_true, css, open_blank_tab }
import ../game { Speed, Watcher }
import ./reading { awake_percent }

// Twenty frames a second is the fewest at which the day keeps its pace, and so the quickest to
// test. A frame is then a minute of the day, or two at the top speed.
const fewest_frames = 20

// A box's tab on the shelf, counting from 1. The strays are the seventh.
pub fn box_tab(box: Int) -> Text { css("[role=tab]:nth-child({box})") }

// Opens the page at a box, before its day. Sound needs Chromium too, so it's off unless it's asked
// for.
pub fn open_page(
  box: Int = 1,
  speed: Speed = :normal,
  frame_rate: Int = fewest_frames,
  is_touch: Bool = false,
  has_sound: Bool = false,
) -> BrowserTab {
  tab = open_blank_tab()
  if is_touch { tab.add_touch_screen() }
  if not has_sound { tab.store(:local, "watched-cat-muted", "true") }
  tab.visit("/")
  tab.set_frame_rate(frame_rate)
  if box != 1 { tab.press_in(box_tab(box), "enter") }
  if speed != :normal { tab.press_in(speed.label, "enter") }
  tab
}

// Opens the page as `open_page` does, and starts the day.
pub fn start_day(
  box: Int = 1,
  watcher: Watcher = :player,
  speed: Speed = :normal,
  frame_rate: Int = fewest_frames,
  is_touch: Bool = false,
  has_sound: Bool = false,
) -> BrowserTab {
  tab = open_page(
    box: box,
    speed: speed,
    frame_rate: frame_rate,
    is_touch: is_touch,
    has_sound: has_sound,
  )
  tab.press_in(if watcher == :erwin { "Show me how" } else { "Start the day" }, "enter")
  tab
}

// Lets the day run to the first frame that shows this time, such as "13:00".
pub fn wait_for_time(tab: BrowserTab, time: Str) {
  expect becomes_true(1m, () => tab.texts(css("time")) == [time])
}

pub fn pause_at(tab: BrowserTab, time: Str) {
  wait_for_time(tab, time)
  tab.press("p")
}

pub fn wait_for_report(tab: BrowserTab) {
  expect becomes_true(1m, () => tab.count(css(".report")) == 1)
}

// Plays the first box from its opening with one peek, at 13:00, and starts over until that finds
// Mochi as she's wanted.
pub fn play_one_peek(tab: BrowserTab, finds_awake: Bool) {
  loop {
    wait_for_time(tab, "13:00")
    tab.press("space")
    if (awake_percent(tab, "Mochi") == 100.0) == finds_awake { break }
    tab.press("r")
    tab.press_in("Start the day", "enter")
  }

  wait_for_report(tab)
}

// Presses a point of the window, whatever is there. Two of these are never a double click.
pub fn press_at(tab: BrowserTab, x: F64, y: F64, is_finger: Bool = false) {
  layer = css(if tab.count(css("dialog")) > 0 { "dialog" } else { "html" })
  corner = tab.bounding_box(layer)
  if is_finger {
    tab.finger_down(layer, x - corner.x, y - corner.y)
    tab.finger_up()
  } else {
    tab.point_at(layer, x - corner.x, y - corner.y)
    tab.pointer_down()
    tab.pointer_up()
  }
}
