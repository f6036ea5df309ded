import test_tabs { css, wait }
import ./helpers/playing { expect_to_stop_at, open_page, pause_at, start_day }
import ./helpers/reading { arrow_degrees, peeks_left }

with test_tabs

test "reading the help pauses the day, and its keys don't reach the cat" {
  tab = start_day(frame_rate: 60, has_sound: true)
  wait(1s)
  tab.click("How it works")
  held = arrow_degrees(tab, "Mochi")
  tab.press("space")
  tab.press("p")
  wait(3s)
  tab.click("Back to the cats")
  expect arrow_degrees(tab, "Mochi") == held and peeks_left(tab) == 14.0
  expect tab.is_visible("Resume")
}

test "the help explains the review and practice" {
  tab = open_page()
  tab.click("How it works")
  for words in ["A stretch's cost is", "Try again from here", "Watch Erwin from here", "no stars"] {
    expect tab.has_text(css("dialog"), words)
  }
}

test "the help says when a finger scrolls, and when it peeks" {
  tab = open_page()
  tab.click("How it works")
  for words in ["paused, slide a finger from the cats to scroll", "finger lifts", "finger lands"] {
    expect tab.has_text(css("dialog"), words)
  }
}

test "the help lists S for Skip, which changes nothing while it's open, or afterward" {
  set_time_limit(120s)
  tab = start_day(speed: :fast)
  pause_at(tab, "12:30")
  tab.click("How it works")
  expect tab.texts(css(".shortcuts dt, .shortcuts dd")).join(" ").contains(" Skip S ")
  if each(false, true) { tab.click(css("dialog h3", text: "The arrow")) }
  for _ in 0..3 {
    tab.press("s")
    tab.press("tab")
  }

  wait(1s)
  tab.click("Back to the cats")
  expect_to_stop_at(tab, "12:30")
}
