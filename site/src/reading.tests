// Ways for page tests to read the page back.
import test_tabs { BrowserTab, becomes_true, css, open_blank_tab }

// The number that a text begins with, after any sign, as in "37% awake" or "−12".
pub fn number_in(text: Str) -> F64 {
  plain = text.replace("−", "-").replace("%", " ").replace(")", " ")
  plain.cut(' ').0.to_float() else panic("\"{text}\" doesn't begin with a number")
}

pub fn attribute_of(tab: BrowserTab, selector: Str, name: Str) -> Text {
  tab.attribute(css(selector), name) else panic("{selector} has no {name}")
}

// How far a cat's arrow is drawn from straight down, in degrees.
pub fn arrow_degrees(tab: BrowserTab, cat: Str) -> F64 {
  transform = attribute_of(tab, "[aria-label={cat}] .arrow", "transform")
  number_in(transform.replace("rotate(", ""))
}

pub fn awake_percent(tab: BrowserTab, cat: Str) -> F64 {
  number_in(tab.texts(css("[aria-label={cat}] .chance.awake"))[0])
}

pub fn peeks_left(tab: BrowserTab) -> F64 { number_in(tab.texts(css(".allowance p"))[0]) }

// Twenty frames a second is the fewest at which the day keeps its pace, and so the quickest to
// test.
pub fn start_day() -> BrowserTab {
  tab = open_quietly()
  tab.set_frame_rate(20)
  tab.press_in("Start the day", "enter")
  tab
}

// Sound needs Chromium, where a test is much slower. Those in app.tests leave it on. A click needs
// it too, so these helpers use the keyboard.
pub fn open_quietly(is_touch: Bool = false) -> BrowserTab {
  tab = open_blank_tab()
  if is_touch { tab.add_touch_screen() }
  tab.store(:local, "watched-cat-muted", "true")
  tab.visit("/")
  tab
}

// Lets the day run to the first frame that shows this time, such as "13:00".
pub fn wait_for_time(tab: BrowserTab, time: Str) {
  expect becomes_true(1m, () => tab.texts(css("time")) == [time])
}

pub fn wait_for_report(tab: BrowserTab) {
  expect becomes_true(1m, () => tab.count(css(".report")) == 1)
}

// Starts a box at the top speed, at which a frame is two minutes of the day.
pub fn start_box(number: Int, is_touch: Bool = false) -> BrowserTab {
  tab = open_quietly(is_touch: is_touch)
  tab.set_frame_rate(20)
  tab.press_in(css("[role=tab]:nth-child({number})"), "enter")
  tab.press_in("2×", "enter")
  tab.press_in("Start the day", "enter")
  tab
}

// Plays the first box from its opening with one peek, at 13:00, and starts over until that finds
// Mochi as she's wanted.
pub fn play_one_peek(tab: BrowserTab, finds_awake: Bool) {
  loop {
    wait_for_time(tab, "13:00")
    tab.press("space")
    if (awake_percent(tab, "Mochi") == 100.0) == finds_awake { break }
    tab.press("r")
    tab.press_in("Start the day", "enter")
  }

  wait_for_report(tab)
}

// Each line of the review, without its buttons.
pub fn review_lines(tab: BrowserTab) -> List<Text> {
  tab.texts(css(".stretches tbody tr")).map(line => line.cut_text(" Try again").0)
}

// Presses a point of the window, whatever is there. Two of these are never a double click.
pub fn press_at(tab: BrowserTab, x: F64, y: F64, is_finger: Bool = false) {
  layer = css(if tab.count(css("dialog")) > 0 { "dialog" } else { "html" })
  corner = tab.bounding_box(layer)
  if is_finger {
    tab.finger_down(layer, x - corner.x, y - corner.y)
    tab.finger_up()
  } else {
    tab.point_at(layer, x - corner.x, y - corner.y)
    tab.pointer_down()
    tab.pointer_up()
  }
}
