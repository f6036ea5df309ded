import test_tabs { BrowserTab, css, wait }
import ./reading {
  open_quietly, peeks_left, press_at, start_box, start_day, wait_for_report, wait_for_time,
}

with test_tabs

// `across` is 0 at the target's left end, and 1 at its right.
fn press_twice(tab: BrowserTab, target: Str, across: F64, is_finger: Bool) {
  box = tab.bounding_box(target)
  for pause in [0ms, 150ms] {
    wait(pause)
    press_at(tab, box.x + across * box.width, box.y + box.height / 2.0, is_finger: is_finger)
  }
}

// The button gives way to Start over at 630 px down, and to "My turn!" at 720.
test "two presses on Watch Erwin from here leave him playing on, and a later Pause pauses him" {
  set_time_limit(120s)
  (down, is_finger) = each((630.0, false), (630.0, true), (720.0, false))
  button = css(".stretches tr:nth-child(2) button:last-child")
  tab = start_box(1)
  tab.resize(390, 800)
  wait_for_time(tab, "13:00")
  tab.press("space")
  wait_for_report(tab)
  wait(1s)
  tab.scroll_by(css(".report"), 0.0, tab.bounding_box(button).y - down)
  expect tab.bounding_box(button).y.is_near(down, 1.0)
  press_twice(tab, button, 0.95, is_finger)
  expect tab.is_visible("Erwin is watching. My turn!") and tab.count(css(".practice")) == 1
  expect "13:00" < tab.texts(css("time"))[0] < "13:30" and peeks_left(tab) <= 13.0
  wait(1s)
  tab.click("Pause")
  expect tab.is_visible("Resume")
}

test "two presses on Show me how leave Erwin playing" {
  tab = open_quietly()
  press_twice(tab, "Show me how", each(0.5, 0.95), each(false, true))
  expect tab.is_visible("Erwin is watching. My turn!") and tab.is_visible("Pause")
}

test "two presses on Start over leave the day waiting to start" {
  tab = start_day()
  wait(1s)
  press_twice(tab, "Start over", 0.5, each(false, true))
  expect tab.is_visible("Start the day") and tab.texts(css("time")) == ["12:00"]
}

test "quick presses on Peek, on the cats, or on Pause and Resume, each count" {
  (target, left) = each(("Peek", 12.0), (css(".stage"), 12.0), ("Pause", 14.0))
  tab = start_day()
  wait(1s)
  press_twice(tab, target, 0.5, each(false, true))
  expect peeks_left(tab) == left and tab.is_visible("Pause")
}
