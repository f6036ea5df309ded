import test_tabs { css, wait }
import ./helpers/playing { box_tab, expect_to_stop_at, open_page, start_day, wait_for_report }
import ./helpers/reading {
  arrow_degrees, awake_percent, peeks_left, report_figures, review_lines, score_so_far,
  stars_in_report,
}

with test_tabs

test "nothing moves until the day starts, and starting it from the stage spends no peek" {
  tab = open_page(frame_rate: 60, has_sound: true)
  wait(2s)
  expect tab.texts(css(".chance")) == ["0% awake", "100% asleep"]
  expect arrow_degrees(tab, "Mochi") == 0.0 and peeks_left(tab) == 14.0
  tab.click(css(".stage"))
  wait(1s)
  expect arrow_degrees(tab, "Mochi") > 0.0 and peeks_left(tab) == 14.0
}

test "a press on the button or the stage spends one peek, and snaps the arrow" {
  tab = start_day(frame_rate: 60, has_sound: true)
  wait(4s)
  tab.click(each("Peek", css(".stage")))
  expect peeks_left(tab) == 13.0 and tab.count(css(".pips .spent")) == 1
  expect [0.0, 100.0].has(awake_percent(tab, "Mochi"))
  expect (arrow_degrees(tab, "Mochi") + 1.0).floor_mod(180.0) < 2.0
}

test "the day that README.md works through goes as it says" {
  set_time_limit(120s)
  tab = start_day()
  tab.press("s")
  expect_to_stop_at(tab, "15:00")
  expect (awake_percent(tab, "Mochi"), score_so_far(tab)) == (100.0, 50.0)
  tab.press("space")
  expect tab.texts(css(".latest")) == ["15:00 · Mochi awake (100% chance) · luck 0.0"]
  expect peeks_left(tab) == 13.0
  tab.press("s")
  expect_to_stop_at(tab, "17:30")
  expect awake_percent(tab, "Mochi") == 7.0
  tab.press("s")
  expect_to_stop_at(tab, "18:30")
  tab.press("s")
  wait_for_report(tab)
  expect tab.texts(css(".booking b")) == ["50", "2"] and tab.is_visible("Score, of 200")
  expect report_figures(tab) == [52.0, 0.0, 52.0] and stars_in_report(tab) == "0 of 3 stars"
  expect tab.is_visible("Erwin, the expert: 190")
  expect review_lines(tab)[0].ends_with("Erwin would have peeked at 12:15.")
}

test "the fullest box fits a phone, and a tap on it is one peek" {
  tab = open_page(frame_rate: 60, has_sound: true)
  tab.resize(360, 700)
  tab.click(box_tab(6))
  tab.tap("Start the day")
  wait(1s)
  tab.tap(each("Peek", css(".stage")))
  expect peeks_left(tab) == 13.0 and not tab.overflows_horizontally(css("html"))
  button = tab.bounding_box("Peek")
  expect button.y + button.height <= 700.0
}

test "random presses never break the page" {
  set_time_limit(120s)
  open_page(frame_rate: 60, has_sound: true).run_random_steps(60)
}
