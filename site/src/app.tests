import test_tabs { css, wait }
import ./helpers/playing { box_tab, open_page, start_day }
import ./helpers/reading { arrow_degrees, attribute_of, awake_percent, number_in, peeks_left }

with test_tabs

test "nothing moves until the day starts, and starting it from the stage spends no peek" {
  tab = open_page(frame_rate: 60, has_sound: true)
  wait(2s)
  expect tab.texts(css(".chance")) == ["0% awake", "100% asleep"]
  expect arrow_degrees(tab, "Mochi") == 0.0 and peeks_left(tab) == 14.0
  tab.click(css(".stage"))
  wait(1s)
  expect arrow_degrees(tab, "Mochi") > 0.0 and peeks_left(tab) == 14.0
}

// Mochi turns 20° a second, and sin²(30°) is a quarter.
test "the arrow, the gauge, the chances and the two cats in the box all agree" {
  tab = start_day(frame_rate: 60, has_sound: true)
  wait(3s)
  expect arrow_degrees(tab, "Mochi").is_near(60.0, 0.6)
  expect tab.texts(css(".chance")) == ["25% awake", "75% asleep"]
  expect number_in(attribute_of(tab, ".dial .level", "height")).is_near(40.0, 1.0)
  expect number_in(attribute_of(tab, ".dial .height", "x1")).is_near(-69.3, 1.0)
  expect attribute_of(tab, ".sitting", "opacity") == "0.25"
  expect attribute_of(tab, ".sleeping", "opacity") == "0.75"
}

test "a press on the button or the stage spends one peek, and snaps the arrow" {
  tab = start_day(frame_rate: 60, has_sound: true)
  wait(4s)
  tab.click(each("Peek", css(".stage")))
  expect peeks_left(tab) == 13.0 and tab.count(css(".pips .spent")) == 1
  expect [0.0, 100.0].has(awake_percent(tab, "Mochi"))
  expect (arrow_degrees(tab, "Mochi") + 1.0).floor_mod(180.0) < 2.0
}

test "a peek happens as the button goes down, and not again as it comes up" {
  tab = start_day(frame_rate: 60, has_sound: true)
  wait(1s)
  tab.hover("Peek")
  tab.pointer_down()
  expect peeks_left(tab) == 13.0
  tab.pointer_up()
  tab.right_click(css(".stage"))
  expect peeks_left(tab) == 13.0
}

test "once the peeks are spent, a press leaves the arrow alone" {
  set_time_limit(120s)
  tab = start_day(frame_rate: 60, has_sound: true)
  wait(1s)
  for _ in 0..14 { tab.click("Peek") }
  wait(2s)
  before = arrow_degrees(tab, "Mochi")
  tab.click(css(".stage"))
  expect arrow_degrees(tab, "Mochi").is_near(before, 1.0) and peeks_left(tab) == 0.0
}

test "the schedule says what's due now, or else next" {
  set_time_limit(120s)
  tab = start_day(frame_rate: 60, has_sound: true)
  expect tab.texts(css(".duty.due")) == ["Nap until 15:00"] and tab.count(css(".served")) == 0
  wait(10s)
  expect tab.texts(css(".duty")) == ["Dinner at 17:30"] and tab.count(css(".due")) == 0
  wait(8s)
  expect tab.texts(css(".duty.due")) == ["Dinner until 18:30"] and tab.count(css(".served")) == 1
  wait(2s)
  expect tab.texts(css(".duty")) == ["Done for today"]
}

test "reading the help pauses the day, and its keys don't reach the cat" {
  tab = start_day(frame_rate: 60, has_sound: true)
  wait(1s)
  tab.click("How it works")
  held = arrow_degrees(tab, "Mochi")
  tab.press("space")
  tab.press("p")
  wait(3s)
  tab.click("Back to the cats")
  expect arrow_degrees(tab, "Mochi") == held and peeks_left(tab) == 14.0
  expect tab.is_visible("Resume")
}

test "the help explains the review and practice" {
  tab = open_page()
  tab.click("How it works")
  for words in ["A stretch's cost is", "Try again from here", "Watch Erwin from here", "no stars"] {
    expect tab.has_text(css("dialog"), words)
  }
}

test "the help says when a finger scrolls, and when it peeks" {
  tab = open_page()
  tab.click("How it works")
  for words in ["paused, slide a finger from the cats to scroll", "finger lifts", "finger lands"] {
    expect tab.has_text(css("dialog"), words)
  }
}

test "the sound stays off after a reload" {
  tab = open_page(has_sound: true)
  expect tab.attribute("Sound", "aria-pressed") == "true"
  tab.click("Sound")
  tab.reload()
  expect tab.attribute("Sound", "aria-pressed") == "false"
}

test "the fullest box fits a phone, and a tap on it is one peek" {
  tab = open_page(frame_rate: 60, has_sound: true)
  tab.resize(360, 700)
  tab.click(box_tab(6))
  tab.tap("Start the day")
  wait(1s)
  tab.tap(each("Peek", css(".stage")))
  expect peeks_left(tab) == 13.0 and not tab.overflows_horizontally(css("html"))
  button = tab.bounding_box("Peek")
  expect button.y + button.height <= 700.0
}

test "random presses never break the page" {
  set_time_limit(120s)
  open_page(frame_rate: 60, has_sound: true).run_random_steps(60)
}
