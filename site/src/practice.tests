import test_tabs { css, wait }
import ./helpers/playing {
  peek_at, play_one_peek, start_day, try_again_button, wait_for_report, watch_erwin_button,
}
import ./helpers/reading {
  is_marked_as_practice, odds_earned, peeks_left, review_lines, saved_stars, time_shown,
}

with test_tabs

test "trying again returns to the moment, paused, and the same play gives the same report" {
  set_time_limit(120s)
  tab = start_day(speed: :fast)
  play_one_peek(tab, "13:00", [:asleep])
  review = review_lines(tab)
  wait(1100ms)
  tab.click(each(try_again_button(2), css(".report button", text: "Try again from here")))
  wait(2s)
  expect time_shown(tab) == "13:00" and tab.is_visible("Resume")
  expect is_marked_as_practice(tab) and peeks_left(tab) == 13.0
  expect tab.texts(css(".chance")) == ["0% awake", "100% asleep"]
  expect tab.texts(css(".tally dd")) == ["30 / 200", "+11"]
  tab.click("Resume")
  wait_for_report(tab)
  expect tab.texts(css(".report dd")) == ["93", "+11", "104"] and review_lines(tab) == review
  expect is_marked_as_practice(tab)

  // The first stretch is still there to go back to.
  tab.press_in(try_again_button(1), "enter")
  expect time_shown(tab) == "12:00" and peeks_left(tab) == 14.0
  expect tab.texts(css(".tally dd")) == ["0 / 200", "0"] and is_marked_as_practice(tab)
}

test "Erwin plays on at once from a stretch's start, and the report covers the whole day" {
  set_time_limit(120s)
  tab = start_day(speed: :fast)
  play_one_peek(tab, "13:00", [:asleep])
  tab.press_in(watch_erwin_button(2), "enter")
  expect time_shown(tab) == "13:00" and tab.is_visible("Pause")
  expect is_marked_as_practice(tab)
  wait_for_report(tab)
  lines = review_lines(tab)
  expect lines[0] == "12:00 to 13:00 9.1 Erwin would have peeked at 12:15."
  expect lines[1] == "13:00 to 13:05 0.0 Erwin would have peeked at 13:05."
  costs = tab.texts(css(".stretches .cost"))
  expect costs[1..costs.size - 1].all(cost => cost == "0.0")
  expect odds_earned(tab).is_near(180.0, 1.0)
  expect is_marked_as_practice(tab) and saved_stars(tab, 1) == "0 of 3 stars"

  // Taking over from him leaves none of his peeks planned.
  tab.press_in(try_again_button(2), "enter")
  tab.press("p")
  wait(1s)
  expect peeks_left(tab) == 13.0 and tab.is_visible("Peek")
}

// It goes back until the dice find Mochi awake, which is just what mustn't win stars.
test "practice shows no stars and saves none, though the same day wins two after Play again" {
  set_time_limit(120s)
  tab = start_day(speed: :fast)
  wait_for_report(tab)
  saved = tab.stored(:local, "watched-cat-progress")
  loop {
    tab.press_in(try_again_button(1), "enter")
    tab.press("p")
    peek_at(tab, "13:00")
    wait_for_report(tab)
    if tab.has_text(css(".peeks"), "Mochi awake") { break }
  }

  expect tab.texts(css(".earned dd")) == ["158"]
  expect tab.count(css(".report .stars, .star-mark")) == 0
  expect tab.stored(:local, "watched-cat-progress") == saved
  if each(true, false) {
    tab.reload()
    expect saved_stars(tab, 1) == "0 of 3 stars"
    return
  }

  tab.press_in("Play again", "enter")
  tab.press("enter")
  play_one_peek(tab, "13:00", [:awake])
  expect tab.count(css(".report .stars, .star-mark")) == 4 and not is_marked_as_practice(tab)
  tab.reload()
  expect saved_stars(tab, 1) == "2 of 3 stars"
}

test "each of several stretches at one instant goes back to its own number of peeks" {
  set_time_limit(120s)
  tab = start_day(box: 3, speed: :fast)
  tab.press("p")
  wait(1s)
  for _ in 0..4 { tab.press("space") }
  tab.press("p")
  wait_for_report(tab)
  expect tab.count(css(".stretches button")) == 8 and tab.count(try_again_button(5)) == 0
  stretch = each(1, 2, 4)
  tab.press_in(try_again_button(stretch), "space")
  expect time_shown(tab) == "8:00" and peeks_left(tab) == F64(5 - stretch)
}

test "every way out of practice gives an ordinary day from its opening" {
  set_time_limit(120s)
  (way_in, is_finished, way_out) = each(
    (try_again_button(2), false, "Start over"),
    (watch_erwin_button(2), false, "Erwin is watching. My turn!"),
    (watch_erwin_button(2), true, "My turn"),
    (try_again_button(2), true, "Watch Erwin"),
  )
  tab = start_day(speed: :fast)
  peek_at(tab, "18:00")
  wait_for_report(tab)
  tab.press_in(way_in, "enter")
  if tab.is_visible("Resume") { tab.press("p") }
  if is_finished { wait_for_report(tab) } else { wait(500ms) }
  expect is_marked_as_practice(tab)
  tab.press_in(way_out, "enter")
  expect not is_marked_as_practice(tab)
  expect time_shown(tab) == "12:00" and peeks_left(tab) == 14.0
}

test "Tab goes from the report to each way back, and going back leaves the focus on Peek" {
  set_time_limit(120s)
  tab = start_day(speed: :fast)
  wait_for_report(tab)
  tab.focus("Next box")
  for stop in [
    css(".costliest button"), css(".stretches"), try_again_button(1), watch_erwin_button(1),
  ] {
    tab.press("tab")
    expect tab.is_focused(stop)
  }

  tab.press("shift+tab")
  tab.press("enter")
  expect tab.is_focused("Peek") and is_marked_as_practice(tab)
}
