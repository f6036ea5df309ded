import test_tabs { BrowserTab, css, wait }
import ./helpers/playing {
  open_page, peek_at, press_at, press_twice, spot_in, start_day, wait_for_report,
  watch_erwin_button,
}
import ./helpers/reading { peeks_left, time_shown }

with test_tabs

// The button gives way to Start over at 630 px down, and to "My turn!" at 720.
test "two presses on Watch Erwin from here leave him playing on, and a later Pause pauses him" {
  set_time_limit(120s)
  (down, is_finger) = each((630.0, false), (630.0, true), (720.0, false))
  button = watch_erwin_button(2)
  tab = start_day(speed: :fast)
  tab.resize(390, 800)
  peek_at(tab, "13:00")
  wait_for_report(tab)
  wait(1s)
  tab.scroll_by(css(".report"), 0.0, tab.bounding_box(button).y - down)
  expect tab.bounding_box(button).y.is_near(down, 1.0)
  spot = spot_in(tab.bounding_box(button), across: 0.95)
  press_twice(150ms, () => press_at(tab, spot, is_finger: is_finger))
  expect tab.is_visible("Erwin is watching. My turn!") and tab.count(css(".practice")) == 1
  expect "13:00" < time_shown(tab) < "13:30" and peeks_left(tab) <= 13.0
  wait(1s)
  tab.click("Pause")
  expect tab.is_visible("Resume")
}

test "two presses on Show me how leave Erwin playing" {
  tab = open_page()
  (spot, is_finger) =
    (spot_in(tab.bounding_box("Show me how"), across: each(0.5, 0.95)), each(false, true))
  press_twice(150ms, () => press_at(tab, spot, is_finger: is_finger))
  expect tab.is_visible("Erwin is watching. My turn!") and tab.is_visible("Pause")
}

test "two presses on Start over leave the day waiting to start" {
  tab = start_day()
  wait(1s)
  (spot, is_finger) = (spot_in(tab.bounding_box("Start over")), each(false, true))
  press_twice(150ms, () => press_at(tab, spot, is_finger: is_finger))
  expect tab.is_visible("Start the day") and time_shown(tab) == "12:00"
}

test "quick presses on Peek, on the cats, or on Pause and Resume, each count" {
  (target, left) = each(("Peek", 12.0), (css(".stage"), 12.0), ("Pause", 14.0))
  tab = start_day()
  wait(1s)
  (spot, is_finger) = (spot_in(tab.bounding_box(target)), each(false, true))
  press_twice(150ms, () => press_at(tab, spot, is_finger: is_finger))
  expect peeks_left(tab) == left and tab.is_visible("Pause")
}

test "a second press is dropped if it begins within 0.4 seconds, however long it's held" {
  (gap, is_dropped) = each((380ms, true), (420ms, false))
  tab = start_day()
  wait(1s)
  tab.hover("Start over")
  for (before, held) in [(0ms, 0ms), (gap, 1s)] {
    wait(before)
    tab.pointer_down()
    wait(held)
    tab.pointer_up()
  }

  expect tab.is_visible("Start the day") == is_dropped
}

test "a quick press counts if it's somewhere else, or on a neighbor that was already there" {
  tab = open_page()
  tab.click("Start the day")
  tab.click("Pause")
  border = tab.bounding_box("2×")
  for offset in [-8.0, 8.0] { press_at(tab, (border.x + offset, border.y + 10.0)) }
  expect tab.is_visible("Resume") and tab.attribute("2×", "aria-pressed") == "true"
}

test "two presses outside the help close it, and don't reach the button behind" {
  tab = start_day()
  button = tab.bounding_box("Start over")
  tab.press_in("How it works", "enter")
  wait(1s)
  press_twice(150ms, () => press_at(tab, (button.x + 10.0, button.y + 10.0)))
  expect tab.count(css("dialog")) == 0 and tab.is_visible("Resume")
}

// Each screen, the buttons that lead to it, and where its controls are. Those in the header are the
// same on all of them.
table Screen | way_there: List<Text>             | controls: Str {
  ready      | []                                | "button, #stage"
  my_day     | ["Start the day"]                 | ".controls button"
  erwins_day | ["Show me how"]                   | ".controls button"
  help       | ["Start the day", "How it works"] | "dialog button"
  report     | ["Start the day"]                 | ".report button, .stretches button"
}

// Where the game has got to. Erwin spends peeks by himself, so his aren't counted.
fn what_shows(tab: BrowserTab) -> List<Text> {
  tab.texts(css("h2, .practice, .controls button, .segmented [aria-pressed=true]"))
    + tab.texts(css(".controls:has(.primary) .allowance"))
}

// It finds the controls for itself, so it covers any that are added. The second press is a little
// off, as a real one would be.
test "on every screen, a second press does nothing unless its control has stayed to take it" {
  set_time_limit(240s)
  (screen, (width, height)) = (each(Screen.all), each((390, 800), (1280, 800)))
  var index = 0
  loop {
    tab = open_page(speed: :fast)
    for button in screen.way_there { tab.press_in(button, "enter") }
    if screen == :report { wait_for_report(tab) }
    tab.resize(width, height)
    wait(1s)
    if screen == :help { tab.hover("Back to the cats") }
    (labels, boxes) = (tab.texts(css(screen.controls)), tab.bounding_boxes(css(screen.controls)))
    box = boxes[index]
    scrolled = max(box.y + box.height - F64(height), 0.0)
    if scrolled > 0.0 { tab.scroll_by(css("html"), 0.0, scrolled) }
    (x, y) = (box.x + 0.8 * box.width, box.y + box.height / 2.0 - scrolled)
    press_at(tab, (x, y))
    after_one = what_shows(tab)
    wait(300ms)
    press_at(tab, (x - 3.0, y + 3.0))
    is_meant_twice = labels[index] is "Peek" | "Pause"
    expect (what_shows(tab) != after_one) == is_meant_twice
    tab.close()
    index += 1
    if index == boxes.size { break }
  }
}
