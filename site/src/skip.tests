import test_tabs { BrowserTab, becomes_true, css, wait }
import ./helpers/playing {
  expect_to_stop_at, open_page, pause_at, peek_at, start_day, try_again_button, wait_for_report,
  wait_for_time,
}
import ./helpers/reading {
  arrow_degrees, awake_percent, odds_earned, peeks_left, review_lines, saved_stars, score_so_far,
  stars_in_report, time_shown,
}

with test_tabs

test "a paused day skips to the end of the nap, and spends no peek" {
  tab = start_day(speed: :fast)
  pause_at(tab, "14:58")
  if each(true, false) { tab.click("Skip") } else { tab.press("s") }
  expect_to_stop_at(tab, "15:00")
  expect (awake_percent(tab, "Mochi"), peeks_left(tab), score_so_far(tab)) == (100.0, 14.0, 50.0)
}

test "a running day skips to any cat's stop, and resumes at the speed that it had" {
  tab = start_day(box: 6, speed: :fast)
  wait_for_time(tab, "10:28")
  tab.press("s")
  expect_to_stop_at(tab, "10:30")
  expect tab.texts(css(".chance.awake")) == ["93% awake", "85% awake", "25% awake"]
  expect score_so_far(tab) == 132.0 and tab.attribute("2×", "aria-pressed") == "true"
  before = arrow_degrees(tab, "Mochi")
  tab.click("Resume")
  wait(1s)
  expect arrow_degrees(tab, "Mochi").is_near(before + 40.0, 2.1)
}

// Starts a box and skips all the way through it, by these stops.
fn skip_through(box: Int, stops: Str) -> BrowserTab {
  tab = start_day(box: box)
  for stop in stops.split(' ') {
    tab.press("s")
    expect_to_stop_at(tab, stop)
  }

  tab.press("s")
  wait_for_report(tab)
  tab
}

test "skips go through each of a cat's stops, and the day ends as one without peeks does" {
  set_time_limit(120s)
  tab = skip_through(2, "10:30 12:00 13:30 15:00 16:30 18:00")
  expect tab.texts(css(".report dd")) == ["196", "0", "196"] and tab.is_visible("Score, of 400")
  expect tab.is_visible("Erwin, the expert: 374")
  expect tab.texts(css(".star-mark span")) == ["259", "312", "357"]
  expect review_lines(tab)
    == ["9:00 to 19:00 178.3 Erwin would have peeked at 9:10.", "Rounding −0.3"]
}

test "skips go through two cats' stops, once for each that they share" {
  set_time_limit(120s)
  tab = skip_through(5, "9:00 10:00 11:00 12:00 13:30 14:30 16:00 16:30 17:00 17:30")
  expect tab.texts(css(".report dd")) == ["264", "0", "264"] and tab.is_visible("Score, of 700")
  expect tab.is_visible("Erwin, the expert: 592")
  expect tab.texts(css(".star-mark span")) == ["379", "478", "560"]
  expect review_lines(tab)
    == ["8:00 to 19:00 328.3 Erwin would have peeked at 8:20.", "Rounding −0.3"]
}

test "with no peeks left, a skip ends the day" {
  set_time_limit(120s)
  tab = start_day(box: 3, speed: :fast)
  pause_at(tab, "9:30")
  for _ in 0..4 { tab.press("space") }
  tab.press("s")
  wait_for_report(tab)
  expect tab.texts(css(".report dd")) == ["179", "0", "179"]
  expect tab.texts(css(".stretches .cost"))[..5] == ["18.4", "28.7", "43.6", "69.1", "0.0"]
}

// Plays the first box from its opening with one peek, at 13:00, and skips its last two minutes.
fn peek_once_and_skip_the_end(tab: BrowserTab) {
  peek_at(tab, "13:00")
  pause_at(tab, "18:58")
  tab.press("s")
  wait_for_report(tab)
}

// A day that finds Mochi asleep wins no stars, so the tries before the last save none.
test "a day that's skipped to its close wins and saves its stars, unless it's practice" {
  set_time_limit(180s)
  is_practice = each(false, true)
  tab = start_day(speed: :fast)
  wait_for_report(tab)
  loop {
    tab.press_in(if is_practice { try_again_button(1) } else { "Play again" }, "enter")
    tab.press(if is_practice { "p" } else { "enter" })
    expect saved_stars(tab, 1) == "0 of 3 stars"
    peek_once_and_skip_the_end(tab)
    if tab.has_text(css(".peeks"), "Mochi awake") { break }
  }

  expect tab.texts(css(".report dd")) == ["158", "−34", "124"]
  if is_practice {
    expect tab.count(css(".report .stars, .star-mark")) == 0
  } else {
    expect stars_in_report(tab) == "2 of 3 stars"
  }

  tab.reload()
  expect saved_stars(tab, 1) == if is_practice { "0 of 3 stars" } else { "2 of 3 stars" }
}

// A stretch only costs 0.0 if it ends on the very mark that he had planned.
test "Erwin makes every peek and gives his own report, whether his day is skipped in part or all" {
  set_time_limit(120s)
  tab = start_day(watcher: :erwin)
  if each(true, false) {
    wait_for_time(tab, "18:58")
  } else {
    for stop in ["15:00", "17:30"] {
      tab.press("s")
      expect_to_stop_at(tab, stop)
    }

    tab.press("s")
    expect_to_stop_at(tab, "18:30")
  }

  tab.press("s")
  wait_for_report(tab)
  expect tab.is_visible("That's how Erwin does it.")
  expect odds_earned(tab).is_near(190.0, 1.0)
  costs = tab.texts(css(".stretches .cost"))
  expect costs.size > 6 and costs[..costs.size - 1].all(cost => cost == "0.0")
  tab.reload()
  expect saved_stars(tab, 1) == "0 of 3 stars"
}

test "S changes nothing before the day or on its report" {
  tab = if each(true, false) { open_page() } else { start_day(speed: :fast) }
  wait(12s)
  before = tab.screen()
  expect tab.is_visible("Start the day") or tab.is_visible("Play again")
  expect not tab.is_visible("Skip") or tab.is_disabled("Skip")
  tab.press("s")
  wait(1s)
  expect tab.screen() == before
}

// Mochi turns 2.2° in the longest step, and her nap is 900 ticks long.
test "an unwatched arrow never jumps in a skip, which is quick even at the slowest speed" {
  set_time_limit(120s)
  frames_a_second = each(2, 60)
  tab = start_day(speed: :slow, frame_rate: frames_a_second)
  tab.press("s")

  // A test's press is followed by three frames before the page can be read.
  var before = arrow_degrees(tab, "Mochi")
  expect before <= 3.0 * 2.201
  expect becomes_true(1s * 85 / frames_a_second, () => {
    now = arrow_degrees(tab, "Mochi")
    expect 0.0 <= now - before <= 2.201
    before = now
    tab.is_visible("Resume")
  })

  expect before == 180.0
}

test "a press during a skip spends no peek, and one at its stop does" {
  tab = start_day(speed: :fast)
  pause_at(tab, "12:30")
  tab.press("s")
  wait(500ms)
  if each(true, false) { tab.press("space") } else { tab.click(css(".stage")) }
  tab.press("s")
  expect_to_stop_at(tab, "15:00")
  expect peeks_left(tab) == 14.0
  tab.press("space")
  expect peeks_left(tab) == 13.0
}

type Interruption = pause | hide | help | start_over

test "a skip that's interrupted is over, and the day then runs on past its stop" {
  set_time_limit(120s)
  tab = start_day(speed: :fast)
  pause_at(tab, "14:00")
  tab.press("s")
  wait(500ms)
  match each(Interruption.all) {
    :pause => tab.press("p")
    :hide => {
      tab.hide()
      tab.show()
    }
    :help => {
      tab.click("How it works")
      tab.press("escape")
    }
    :start_over => tab.press("r")
  }

  stopped = time_shown(tab)
  wait(2s)
  expect time_shown(tab) == stopped and stopped < "15:00"
  tab.press_in(if stopped == "12:00" { "Start the day" } else { "Resume" }, "enter")
  wait(5s)
  expect time_shown(tab) > "15:00" and tab.is_visible("Pause")
}
