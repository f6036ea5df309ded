import test_tabs { BrowserTab, css, wait }
import ./helpers/playing { open_page, pause_at, start_day }
import ./helpers/reading { arrow_degrees, awake_percent, peeks_left, time_shown }

with test_tabs

test "a peek happens as the button goes down, and not again as it comes up" {
  tab = start_day(frame_rate: 60, has_sound: true)
  wait(1s)
  tab.hover("Peek")
  tab.pointer_down()
  expect peeks_left(tab) == 13.0
  tab.pointer_up()
  tab.right_click(css(".stage"))
  expect peeks_left(tab) == 13.0
}

test "once the peeks are spent, a press leaves the arrow alone" {
  set_time_limit(120s)
  tab = start_day(frame_rate: 60, has_sound: true)
  wait(1s)
  for _ in 0..14 { tab.click("Peek") }
  wait(2s)
  before = arrow_degrees(tab, "Mochi")
  tab.click(css(".stage"))
  expect arrow_degrees(tab, "Mochi").is_near(before, 1.0) and peeks_left(tab) == 0.0
}

test "each peek takes one from the count and the pips, down to none" {
  tab = start_day(frame_rate: 60)
  wait(1s)
  for spent in 1..=15 {
    tab.press("space")
    expect peeks_left(tab) == F64(max(14 - spent, 0))
    expect tab.count(css(".pips .spent")) == min(spent, 14) and tab.count(css(".pips span")) == 14
    expect tab.count(css(".peek-mark")) == min(spent, 14)
  }

  expect tab.is_visible("No peeks left")
}

test "a pause holds the arrow, and it goes on from the same place" {
  tab = start_day(frame_rate: 60)
  wait(1s)
  tab.click("Pause")
  held = arrow_degrees(tab, "Mochi")
  wait(5s)
  expect arrow_degrees(tab, "Mochi") == held
  tab.press("p")
  wait(1s)
  expect arrow_degrees(tab, "Mochi").is_near(held + 20.0, 1.0)
}

test "a paused day can be peeked at, and stays paused" {
  tab = start_day(frame_rate: 60)
  wait(1s)
  tab.click("Pause")
  tab.click("Peek")
  wait(1s)
  expect peeks_left(tab) == 13.0 and [0.0, 180.0].has(arrow_degrees(tab, "Mochi"))
}

test "a speed scales the rate, and choosing one doesn't move the arrow" {
  (label, degrees_a_second) = each(("½×", 10.0), ("2×", 40.0))
  tab = start_day(frame_rate: 60)
  wait(1s)
  before = arrow_degrees(tab, "Mochi")
  tab.click(label)
  expect arrow_degrees(tab, "Mochi").is_near(before, 1.0)
  wait(1s)
  expect arrow_degrees(tab, "Mochi").is_near(before + degrees_a_second, 1.0)
}

test "starting over gives back the peeks and the morning" {
  tab = start_day(frame_rate: 60)
  wait(1s)
  tab.click("Peek")
  if each(true, false) { tab.click("Start over") } else { tab.press("r") }
  wait(1s)
  expect peeks_left(tab) == 14.0 and awake_percent(tab, "Mochi") == 0.0
  expect time_shown(tab) == "12:00" and tab.is_focused("Start the day")
}

test "on a phone, the eyes for the largest allowance are in one row, with gaps between them" {
  tab = open_page(box: 2)
  tab.resize(each(320, 390), 700)
  eyes = tab.bounding_boxes(css(".pips span"))
  expect eyes.size == 18 and not tab.overflows_horizontally(css("html"))
  for index in 1..eyes.size {
    (left, right) = (eyes[index - 1], eyes[index])
    expect right.y == left.y and right.x - (left.x + left.width) >= 3.0
  }
}

// The controls float over the page, so any more height would hide more of the cats and the waves.
// These are the most that they may take at each width. Buttons are larger on a touch screen.
fn expect_controls_to_fit(tab: BrowserTab, is_touch: Bool) {
  for (width, for_mouse, for_touch) in [
    (320, 115.0, 127.0),
    (360, 115.0, 127.0),
    (440, 115.0, 127.0),
    (441, 115.0, 127.0),
    (740, 109.0, 116.0),
    (961, 70.0, 70.0),
  ] {
    tab.resize(width, 700)
    controls = tab.bounding_box(css(".controls"))
    expect controls.height.round() <= if is_touch { for_touch } else { for_mouse }
    expect not tab.overflows_horizontally(css("html, .allowance p, .controls button"))
    parts = tab.bounding_boxes(css(".allowance p, .pips, .controls button"))
    for index, part in parts {
      expect part.x >= controls.x and part.x + part.width <= controls.x + controls.width
      expect not parts[..index].any(other => other.overlaps(part))
    }
  }
}

test "the count and every control are whole and apart, and keep within their height" {
  set_time_limit(120s)
  is_touch = each(false, true)
  tab = start_day(box: 6, speed: :fast, is_touch: is_touch)
  pause_at(tab, "10:40")
  expect ["14 peeks left", "Skip", "Resume"].all(words => tab.is_visible(words))
  expect_controls_to_fit(tab, is_touch)
  tab.press("r")
  expect_controls_to_fit(tab, is_touch)
  tab.click("Show me how")
  expect tab.is_visible("Erwin is watching. My turn!")
  expect_controls_to_fit(tab, is_touch)
}
