import test_tabs { css, wait }
import ./helpers/playing { open_page, pause_at, start_day, wait_for_time }
import ./helpers/reading { arrow_degrees, attribute_of, awake_percent, number_in, peeks_left }

with test_tabs

// Mochi turns 20° a second, and sin²(30°) is a quarter.
test "the arrow, the gauge, the chances and the two cats in the box all agree" {
  tab = start_day(frame_rate: 60, has_sound: true)
  wait(3s)
  expect arrow_degrees(tab, "Mochi").is_near(60.0, 0.6)
  expect tab.texts(css(".chance")) == ["25% awake", "75% asleep"]
  expect number_in(attribute_of(tab, ".dial .level", "height")).is_near(40.0, 1.0)
  expect number_in(attribute_of(tab, ".dial .height", "x1")).is_near(-69.3, 1.0)
  expect attribute_of(tab, ".sitting", "opacity") == "0.25"
  expect attribute_of(tab, ".sleeping", "opacity") == "0.75"
}

// Mochi turns 20° a second, Pepper 30° and Fizz 40°.
test "the last box has three cats at three rates, and one peek snaps them all" {
  set_time_limit(120s)
  tab = start_day(box: 6, frame_rate: 60)
  wait(3s)
  tab.click("Pause")
  cats = ["Mochi", "Pepper", "Fizz"]
  for index, cat in cats {
    expect arrow_degrees(tab, cat).is_near(60.0 + 30.0 * F64(index), 1.0)
    expect awake_percent(tab, cat).is_near(25.0 + 25.0 * F64(index), 1.0)
  }

  tab.click("Peek")
  expect cats.all(cat => [0.0, 180.0].has(arrow_degrees(tab, cat))) and peeks_left(tab) == 13.0
}

// The cats reach 40°, 60° and 80°, so no two of these six chances are alike.
test "each of three cats is drawn with its own chances, which are those that a peek reports" {
  tab = start_day(box: 6)
  wait_for_time(tab, "8:40")
  cats = [("Mochi", 12), ("Pepper", 25), ("Fizz", 41)]
  for (cat, awake) in cats {
    station = "[aria-label={cat}]"
    expect tab.texts(css("{station} .chance")) == ["{awake}% awake", "{100 - awake}% asleep"]
    expect attribute_of(tab, "{station} .sitting", "opacity") == "0.{awake}"
    expect attribute_of(tab, "{station} .sleeping", "opacity") == "0.{100 - awake}"
  }

  tab.press("space")
  for (cat, awake) in cats {
    (found, chance) = if arrow_degrees(tab, cat) == 180.0 {
      ("awake", awake)
    } else {
      ("asleep", 100 - awake)
    }

    expect tab.has_text(css(".latest"), "{cat} {found} ({chance}% chance)")
    expect tab.count(css("[aria-label={cat}] .ripple.{found}")) == 1
  }
}

test "the schedule says what's due now, or else next" {
  set_time_limit(120s)
  tab = start_day(frame_rate: 60, has_sound: true)
  expect tab.texts(css(".duty.due")) == ["Nap until 15:00"] and tab.count(css(".served")) == 0
  wait(10s)
  expect tab.texts(css(".duty")) == ["Dinner at 17:30"] and tab.count(css(".due")) == 0
  wait(8s)
  expect tab.texts(css(".duty.due")) == ["Dinner until 18:30"] and tab.count(css(".served")) == 1
  wait(2s)
  expect tab.texts(css(".duty")) == ["Done for today"]
}

// Pepper's is the longest duty that there is. A pill that keeps to its own cat's column can't
// overlap another, whatever that one says.
test "on a phone, each of three cats' duties is whole, and keeps to its own column" {
  set_time_limit(120s)
  tab = start_day(box: 6, speed: :fast)
  pause_at(tab, "10:40")
  expect tab.texts(css(".duty")) == ["Lunch at 12:00", "Breakfast until 11:30", "Nap at 15:00"]
  for width in [320, 360, 390, 440, 441] {
    tab.resize(width, 700)
    (pills, stations) = (tab.bounding_boxes(css(".duty")), tab.bounding_boxes(css(".station")))
    expect not tab.overflows_horizontally(css("html, .duty"))
    for cat, pill in pills {
      expect pill.x >= stations[cat].x and pill.width <= stations[cat].width
      expect pill.height == pills[0].height
      expect not pills[..cat].any(other => other.overlaps(pill))
    }
  }
}

test "the page doesn't tell someone who's watching Erwin to peek" {
  tab = open_page()
  expect tab.has_text(css(".latest"), "Space to peek")
  tab.click("Show me how")
  expect not tab.has_text(css(".latest"), "Space to peek")
}

test "in anyone's day, the page says to peek just when that works" {
  (before, start) = (each(none, some("Show me how")), each("Start the day", "Show me how"))
  tab = open_page()
  if before is some(earlier) {
    tab.click(earlier)
    tab.press("r")
  }

  expect tab.has_text(css("main"), "to peek")
  tab.press_in(start, "enter")
  wait(500ms)
  if each(true, false) { tab.press("p") }
  says_to_peek = tab.has_text(css("main"), "to peek")
  if each(true, false) { tab.press("space") } else { tab.click(css(".stage")) }
  expect says_to_peek == (peeks_left(tab) == 13.0)
}
