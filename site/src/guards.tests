import test_tabs { BrowserTab, becomes_true, css, role, wait }
import ./game { Watcher }
import ./helpers/playing {
  expect_to_stop_at, open_page, pause_at, peek_at, press_at, press_mouse, press_twice, spot_in,
  start_day, try_again_button, wait_for_report, watch_erwin_button,
}
import ./helpers/reading {
  awake_percent, is_marked_as_practice, peeks_left, score_so_far, time_shown,
}

with test_tabs

// ---- Early presses ----

test "presses are ignored for a day's first 0.4 seconds, and no longer" {
  tab = open_page(frame_rate: 60)
  tab.press("space")
  wait(380ms)
  tab.press("space")
  expect peeks_left(tab) == 14.0
  wait(40ms)
  tab.press("space")
  expect peeks_left(tab) == 13.0
}

test "a double click that starts the day wastes no peek" {
  tab = open_page(frame_rate: 60)
  tab.double_click(each("Start the day", css(".stage")))
  expect tab.is_visible("Peek") and peeks_left(tab) == 14.0
}

// On a phone, Back to the cats is just over the Peek button.
test "a double click that closes the help wastes no peek" {
  tab = start_day(frame_rate: 60)
  wait(1s)
  tab.resize(360, 700)
  tab.click("How it works")
  wait(1s)
  tab.double_click("Back to the cats")
  expect tab.is_visible("Resume") and peeks_left(tab) == 14.0
}

type WayOut = click_button | space_on_button | click_over_box | click_over_peek_button

test "however the help is closed, doing that twice spends no peek, and a later press spends one" {
  set_time_limit(180s)
  way = each(WayOut.all)
  tab = start_day(frame_rate: 60)
  wait(1s)
  if way == :click_button { tab.resize(360, 700) }
  if way == :click_over_box { tab.point_at(css(".stage"), 30.0, 100.0) }
  if way == :click_over_peek_button {
    // At this width, the button reaches past the side of the help.
    tab.resize(950, 800)
    tab.point_at("Peek", 12.0, 24.0)
  }

  tab.press_in("How it works", "enter")
  wait(1s)
  if way == :click_button { tab.hover("Back to the cats") }
  if way == :space_on_button { tab.focus("Back to the cats") }
  press_twice(200ms, () => if way == :space_on_button {
    tab.press("space")
  } else {
    press_mouse(tab)
  })

  expect tab.count(css("dialog")) == 0 and peeks_left(tab) == 14.0
  wait(220ms)
  tab.press("space")
  expect peeks_left(tab) == 13.0
}

// It finds the buttons for itself, so it covers any that are added. The shelf's are left out, since
// they end the day, and Start over comes last.
test "no button but Peek spends a peek when it's double-clicked" {
  set_time_limit(120s)
  tab = start_day(frame_rate: 60)
  wait(1s)
  tab.resize(360, 700)
  tab.set_frame_rate(2)
  page = tab.bounding_box(css("main"))
  for button in tab.bounding_boxes(css("button:not(.big, [role=tab])")) {
    wait(550ms)
    tab.point_at(css("main"), button.x + 8.0 - page.x, button.y + 8.0 - page.y)
    tab.double_click(css("main"))
    tab.press("escape")
    expect peeks_left(tab) == 14.0
  }

  expect tab.is_visible("Start the day")
}

test "a key that's pressed twice goes back, and does nothing else" {
  set_time_limit(120s)
  (button, key) = (each(try_again_button(1), watch_erwin_button(1)), each("space", "enter"))
  tab = start_day(speed: :fast)
  wait_for_report(tab)
  tab.focus(button)
  press_twice(100ms, () => tab.press(key))
  expect is_marked_as_practice(tab) and peeks_left(tab) == 14.0
}

// The report's button leaves the box in its place.
test "a double click goes back, and spends no peek" {
  set_time_limit(180s)
  (button, width) =
    each((css(".costliest button"), 1280), (try_again_button(1), 360), (watch_erwin_button(1), 360))
  tab = start_day(speed: :fast)
  wait_for_report(tab)
  tab.resize(width, 700)
  wait(1100ms)
  tab.double_click(button)
  expect is_marked_as_practice(tab) and peeks_left(tab) == 14.0
}

test "in Erwin's practice day, My turn is ignored just after the help closes, and then it works" {
  set_time_limit(120s)
  tab = start_day(speed: :fast)
  wait_for_report(tab)
  tab.press_in(watch_erwin_button(1), "enter")
  tab.press_in("How it works", "enter")
  wait(1s)
  tab.press("escape")
  for (pause, is_ignored) in [(380ms, true), (40ms, false)] {
    wait(pause)
    tab.press_in("Erwin is watching. My turn!", "enter")
    expect is_marked_as_practice(tab) == is_ignored
  }
}

// ---- Second presses ----

// The button gives way to Start over at 630 px down, and to "My turn!" at 720.
test "two presses on Watch Erwin from here leave him playing on, and a later Pause pauses him" {
  set_time_limit(120s)
  (down, is_finger) = each((630.0, false), (630.0, true), (720.0, false))
  button = watch_erwin_button(2)
  tab = start_day(speed: :fast)
  tab.resize(390, 800)
  peek_at(tab, "13:00")
  wait_for_report(tab)
  wait(1s)
  tab.scroll_by(css(".report"), 0.0, tab.bounding_box(button).y - down)
  expect tab.bounding_box(button).y.is_near(down, 1.0)
  spot = spot_in(tab.bounding_box(button), across: 0.95)
  press_twice(150ms, () => press_at(tab, spot, is_finger: is_finger))
  expect tab.is_visible("Erwin is watching. My turn!") and tab.count(css(".practice")) == 1
  expect "13:00" < time_shown(tab) < "13:30" and peeks_left(tab) <= 13.0
  wait(1s)
  tab.click("Pause")
  expect tab.is_visible("Resume")
}

test "two presses on Show me how leave Erwin playing" {
  tab = open_page()
  (spot, is_finger) =
    (spot_in(tab.bounding_box("Show me how"), across: each(0.5, 0.95)), each(false, true))
  press_twice(150ms, () => press_at(tab, spot, is_finger: is_finger))
  expect tab.is_visible("Erwin is watching. My turn!") and tab.is_visible("Pause")
}

test "two presses on Start over leave the day waiting to start" {
  tab = start_day()
  wait(1s)
  (spot, is_finger) = (spot_in(tab.bounding_box("Start over")), each(false, true))
  press_twice(150ms, () => press_at(tab, spot, is_finger: is_finger))
  expect tab.is_visible("Start the day") and time_shown(tab) == "12:00"
}

test "quick presses on Peek, on the cats, or on Pause and Resume, each count" {
  (target, left) = each(("Peek", 12.0), (css(".stage"), 12.0), ("Pause", 14.0))
  tab = start_day()
  wait(1s)
  (spot, is_finger) = (spot_in(tab.bounding_box(target)), each(false, true))
  press_twice(150ms, () => press_at(tab, spot, is_finger: is_finger))
  expect peeks_left(tab) == left and tab.is_visible("Pause")
}

test "a second press is dropped if it begins within 0.4 seconds, however long it's held" {
  (gap, is_dropped) = each((380ms, true), (420ms, false))
  tab = start_day()
  wait(1s)
  tab.hover("Start over")
  for (before, held) in [(0ms, 0ms), (gap, 1s)] {
    wait(before)
    tab.pointer_down()
    wait(held)
    tab.pointer_up()
  }

  expect tab.is_visible("Start the day") == is_dropped
}

test "a quick press counts if it's somewhere else, or on a neighbor that was already there" {
  tab = open_page()
  tab.click("Start the day")
  tab.click("Pause")
  border = tab.bounding_box("2×")
  for offset in [-8.0, 8.0] { press_at(tab, (border.x + offset, border.y + 10.0)) }
  expect tab.is_visible("Resume") and tab.attribute("2×", "aria-pressed") == "true"
}

test "two presses outside the help close it, and don't reach the button behind" {
  tab = start_day()
  button = tab.bounding_box("Start over")
  tab.press_in("How it works", "enter")
  wait(1s)
  press_twice(150ms, () => press_at(tab, (button.x + 10.0, button.y + 10.0)))
  expect tab.count(css("dialog")) == 0 and tab.is_visible("Resume")
}

// Each screen, the buttons that lead to it, and where its controls are. Those in the header are the
// same on all of them.
table Screen | way_there: List<Text>             | controls: Str {
  ready      | []                                | "button, #stage"
  my_day     | ["Start the day"]                 | ".controls button"
  erwins_day | ["Show me how"]                   | ".controls button"
  help       | ["Start the day", "How it works"] | "dialog button"
  report     | ["Start the day"]                 | ".report button, .stretches button"
}

// Where the game has got to. Erwin spends peeks by himself, so his aren't counted.
fn what_shows(tab: BrowserTab) -> List<Text> {
  tab.texts(css("h2, .practice, .controls button, .segmented [aria-pressed=true]"))
    + tab.texts(css(".controls:has(.primary) .allowance"))
}

// It finds the controls for itself, so it covers any that are added. The second press is a little
// off, as a real one would be.
test "on every screen, a second press does nothing unless its control has stayed to take it" {
  set_time_limit(240s)
  (screen, (width, height)) = (each(Screen.all), each((390, 800), (1280, 800)))
  var index = 0
  loop {
    tab = open_page(speed: :fast)
    for button in screen.way_there { tab.press_in(button, "enter") }
    if screen == :report { wait_for_report(tab) }
    tab.resize(width, height)
    wait(1s)
    if screen == :help { tab.hover("Back to the cats") }
    (labels, boxes) = (tab.texts(css(screen.controls)), tab.bounding_boxes(css(screen.controls)))
    box = boxes[index]
    scrolled = max(box.y + box.height - F64(height), 0.0)
    if scrolled > 0.0 { tab.scroll_by(css("html"), 0.0, scrolled) }
    (x, y) = (box.x + 0.8 * box.width, box.y + box.height / 2.0 - scrolled)
    press_at(tab, (x, y))
    after_one = what_shows(tab)
    wait(300ms)
    press_at(tab, (x - 3.0, y + 3.0))
    is_meant_twice = labels[index] is "Peek" | "Pause"
    expect (what_shows(tab) != after_one) == is_meant_twice
    tab.close()
    index += 1
    if index == boxes.size { break }
  }
}

// ---- Repeated skips ----

type SkipPress = click | double_click | held(key: Text)

test "from one stop, a skip goes to the next, and no further for a double click or a held key" {
  set_time_limit(120s)
  tab = start_day(box: 3, speed: :fast)
  pause_at(tab, "10:00")
  match each(
    SkipPress.click,
    SkipPress.double_click,
    SkipPress.held("s"),
    SkipPress.held("enter"),
  ) {
    :click => tab.click("Skip")
    :double_click => tab.double_click("Skip")
    :held(key) => {
      tab.focus("Skip")
      tab.key_down(key)
      for _ in 0..60 {
        wait(100ms)
        tab.key_repeat(key)
      }

      tab.key_up(key)
    }
  }

  expect_to_stop_at(tab, "13:00")
  expect (awake_percent(tab, "Fizz"), peeks_left(tab), score_so_far(tab)) == (75.0, 4.0, 91.0)
}

test "a double click or tap skips once, even if that's over at once, and a later one skips again" {
  set_time_limit(120s)
  tab = start_day(speed: :fast)
  pause_at(tab, "14:58")
  if each(true, false) {
    tab.double_click("Skip")
  } else {
    press_twice(300ms, () => tab.tap("Skip"))
  }

  expect_to_stop_at(tab, "15:00")
  tab.click("Skip")
  expect_to_stop_at(tab, "17:30")
}

test "S pressed twice skips once, and again a second later" {
  tab = start_day()
  pause_at(tab, "14:55")
  tab.set_frame_rate(60)
  press_twice(each(100ms, 300ms), () => tab.press("s"))
  expect_to_stop_at(tab, "15:00")
  expect (awake_percent(tab, "Mochi"), peeks_left(tab), score_so_far(tab)) == (100.0, 14.0, 50.0)
  tab.press("s")
  expect_to_stop_at(tab, "17:30")
  expect awake_percent(tab, "Mochi") == 7.0
}

// The first skip is over at once. Presses that are ignored don't put off the next that counts.
test "however a key is hammered, it skips again just when 0.4 seconds have passed" {
  (watcher, key) = (each(Watcher.all), each("s", "enter"))
  (repeats, gap) = each((1, 390ms), (3, 120ms), (1, 410ms), (2, 210ms))
  tab = start_day(watcher: watcher, speed: :fast)
  expect becomes_true(1m, () => time_shown(tab) >= "14:57")
  if each(true, false) { tab.press("p") }
  tab.press_in("Skip", key)
  for _ in 0..repeats {
    wait(gap)
    tab.press(key)
  }

  expect_to_stop_at(tab, if gap * repeats < 400ms { "15:00" } else { "17:30" })
}

test "an S that didn't skip doesn't hold off the next" {
  tab = open_page()
  for key in ["s", "enter", "s"] { tab.press(key) }
  expect_to_stop_at(tab, "15:00")
}

test "S and the Skip button don't hold each other off" {
  set_time_limit(120s)
  tab = start_day(speed: :fast)
  pause_at(tab, "14:58")
  for is_key in each([true, false], [false, true]) {
    if is_key { tab.press("s") } else { tab.click("Skip") }
    wait(200ms)
  }

  expect_to_stop_at(tab, "17:30")
  expect peeks_left(tab) == 14.0
}

// ---- Held keys ----

test "a key that's held down peeks once" {
  key = each("space", "enter")
  tab = start_day(frame_rate: 60)
  wait(1s)
  tab.key_down(key)
  for _ in 0..5 { tab.key_repeat(key) }
  tab.key_up(key)
  expect peeks_left(tab) == 13.0
}

// ---- Echoes ----

// Enter sends a click with no count, as a screen reader does.
test "a click with no count is one peek, with or without a press just before it" {
  tab = start_day(frame_rate: 60)
  wait(1s)
  if each(true, false) { tab.fire_event("Peek", "pointerdown") }
  tab.press("enter")
  expect peeks_left(tab) == 13.0
}

// ---- Late presses ----

test "a late Space doesn't dismiss the report, but Play again does" {
  tab = start_day()
  wait(22s)
  tab.press("space")
  expect tab.is_focused(role(:region, "The day's report"))
  wait(1s)
  tab.click("Play again")
  expect tab.is_focused("Start the day") and tab.texts(css(".tally dd")) == ["0 / 200", "0"]
}

// On a phone, Next box appears just where Fizz was.
test "a press on a cat that comes just too late doesn't dismiss the report" {
  set_time_limit(120s)
  tab = start_day(box: 6, speed: :fast)
  tab.resize(360, 700)
  fizz = tab.bounding_box(css("[aria-label=Fizz]"))
  wait_for_report(tab)
  next_box = tab.bounding_box("Next box")
  expect next_box.overlaps(fizz)
  press_at(tab, spot_in(next_box))
  expect tab.is_visible("Herding cats") and tab.is_visible("Odds earned")
}

// It finds the controls for itself, so it covers any that are added.
test "no control on a report takes a press in its first second, and then they do" {
  set_time_limit(180s)
  (watcher, is_finger) = (each(Watcher.all), each(false, true))
  tab = start_day(watcher: watcher, speed: :fast)
  if is_finger { tab.resize(360, 700) }
  wait_for_report(tab)
  middles =
    tab.bounding_boxes(css(".report :is(a, button, input, select)")).map(box => spot_in(box))
  for pause in [0ms, 800ms] {
    wait(pause)
    for middle in middles {
      press_at(tab, middle, is_finger: is_finger)
      expect tab.is_focused(role(:region, "The day's report"))
    }
  }

  // Stet would take a tap within half a second of the last one for the rest of a double tap.
  wait(550ms)
  press_at(tab, middles[0], is_finger: is_finger)
  expect tab.is_visible("Start the day")
}

test "the keyboard can use a new report at once" {
  tab = start_day()
  wait_for_report(tab)
  tab.press("tab")
  tab.press("enter")
  expect tab.is_visible("Start the day")
}

// The window is tall enough to show the notebook without scrolling.
test "the notebook's buttons take no press in their first second, and then they do" {
  set_time_limit(120s)
  tab = start_day(speed: :fast)
  tab.resize(1280, 1000)
  wait_for_report(tab)
  buttons = tab.bounding_boxes(css(".notebook .stretches button"))
  for (pause, takes_it) in [(0ms, false), (800ms, false), (550ms, true)] {
    wait(pause)
    for button in buttons {
      press_at(tab, (button.x + 20.0, button.y + 10.0), is_finger: true)
      expect is_marked_as_practice(tab) == takes_it
      if takes_it { return }
    }
  }
}

test "a double click that skips to the close leaves the report there" {
  set_time_limit(120s)
  tab = start_day(speed: :fast)
  pause_at(tab, "18:58")
  tab.resize(each(320, 1280), 700)
  tab.double_click("Skip")
  wait(1s)
  expect tab.texts(css(".report dd")) == ["52", "0", "52"] and tab.is_visible("Play again")
}
