import test_tabs { BrowserTab, css, wait }
import ./clock { at }
import ./helpers/playing { box_tab, open_page, pause_at, peek_at, start_day, wait_for_report }
import ./helpers/reading { arrow_degrees, attribute_of, awake_percent, number_in, time_shown }

with test_tabs

// The y of the line's point at `tick`, where 0 is awake and 1000 is asleep.
fn y_at(tab: BrowserTab, line: Str, tick: Tick) -> F64? {
  points = attribute_of(tab, line, "points")
  for point in points.split(' ') {
    if point.strip_prefix("{tick},") is some(y) { return number_in(y) }
  }

  none
}

test "left alone, Mochi is forecast to be awake at 15:00 and asleep again at dinner" {
  tab = open_page()
  heights = [12, 13, 15, 18].map(hour => y_at(tab, ".forecast", at(hour)) else -1.0)
  expect heights == [1000.0, 750.0, 0.0, 1000.0]
}

test "the line is solid up to now, and a forecast after that" {
  tab = start_day(frame_rate: 60)
  wait(4575ms)
  expect time_shown(tab) == "13:31"
  expect y_at(tab, ".history", at(13)) == 750.0 and y_at(tab, ".forecast", at(13)) is none
  expect y_at(tab, ".forecast", at(14)) == 250.0 and y_at(tab, ".history", at(14)) is none
}

test "a peek redraws the forecast from its answer, and leaves the history as it was" {
  set_time_limit(120s)
  tab = start_day(frame_rate: 60)
  wait(4500ms)
  tab.click("Peek")

  // Three hours later, the arrow has turned over from whatever was found.
  was_found_awake = arrow_degrees(tab, "Mochi") >= 180.0
  later = y_at(tab, ".forecast", at(16, minute: 31) + 1) else panic("there's no such point")
  expect later.is_near(if was_found_awake { 1000.0 } else { 0.0 }, 2.0)
  expect y_at(tab, ".history", at(13)) == 750.0 and tab.count(css(".peek-mark")) == 1
}

// A tick before 13:30, Mochi's arrow is at 89.8°, just short of halfway up.
test "the wave jumps at the tick of a peek, and not before it" {
  tab = start_day()
  peek_at(tab, "13:30")
  snapped_to = if arrow_degrees(tab, "Mochi") == 180.0 { 0.0 } else { 1000.0 }
  wait(1s)
  expect y_at(tab, ".history", at(13, minute: 30) - 1) == 502.0
  expect y_at(tab, ".history", at(13, minute: 30)) == snapped_to
}

// Unwatched, the nap averages half, and dinner averages sin² of at most 15°, which is 2%.
test "each appointment shows its points once it has begun" {
  set_time_limit(120s)
  tab = open_page()
  expect tab.count(css(".booking b")) == 0
  tab.press_in("Start the day", "enter")
  wait(10s)
  expect tab.texts(css(".booking b")) == ["50"]
  wait(12s)
  expect tab.texts(css(".booking b")) == ["50", "2"]
}

test "appointments are drawn at their times" {
  tab = open_page()
  lane = tab.bounding_box(css(".lane"))
  dinner = tab.bounding_box(css(".booking.awake"))
  hour = lane.width / 7.0
  expect dinner.x.is_near(lane.x + 5.5 * hour, 1.0) and dinner.width.is_near(hour, 1.0)
}

// The cats turn 60°, 90° and 120° an hour. The points are averages of sin² or cos², by calculus.
test "each of three lanes has its own cat's wave and points" {
  tab = open_page(box: 6, speed: :fast)
  lanes = [1, 2, 3].map(number => ".lane:nth-child({number})")
  expect lanes.map(lane => y_at(tab, "{lane} .forecast", at(9)) else -1.0) == [750.0, 500.0, 250.0]
  tab.click("Start the day")
  wait(19s)
  expect lanes.map(lane => y_at(tab, "{lane} .history", at(9)) else -1.0) == [750.0, 500.0, 250.0]
  expect tab.texts(css(".booking b")).join(" ") == "82 50 26 50 82 50 50 9 71"
  expect tab.texts(css(".score dd")) == ["470"]
}

test "a peek's mark stays at its time, while the wave's tip moves on" {
  set_time_limit(120s)
  tab = start_day(frame_rate: 60)
  wait(3s)
  tab.click("Peek")
  wait(3s)
  tab.click("Pause")
  (lane, plot, tip) =
    (tab.bounding_box(css(".lane")), tab.bounding_box(css(".plot")), tab.bounding_box(css(".tip")))
  hour = lane.width / 7.0
  expect tab.bounding_box(css(".peek-mark")).x.is_near(lane.x + hour, 3.0)
  expect (tip.x + tip.width / 2.0).is_near(lane.x + 2.0 * hour, 3.0)
  tip_percent = 100.0 - 100.0 * (tip.y + tip.height / 2.0 - plot.y) / plot.height
  expect tip_percent.is_near(awake_percent(tab, "Mochi"), 1.0)
}

test "the costliest stretch is marked at its times, for as long as the report is shown" {
  set_time_limit(120s)
  tab = start_day(speed: :fast)
  peek_at(tab, "13:00")
  expect tab.count(css(".costly")) == 0
  wait_for_report(tab)
  (lane, mark) = (tab.bounding_box(css(".lane")), tab.bounding_box(css(".costly")))
  hour = lane.width / 7.0
  expect mark.x.is_near(lane.x + hour, 1.0) and mark.width.is_near(6.0 * hour, 1.0)
  expect tab.is_visible("Costliest stretch, 13:00 to 19:00")
  tab.press("r")
  expect tab.count(css(".costly")) == 0
}

test "the page says how long each cat's arrow takes to go round" {
  tab = open_page()
  expect tab.texts(css(".rates span")) == ["Mochi's arrow goes round in 6 hours."]
  tab.click(box_tab(6))
  expect tab.texts(css(".rates span")) == [
    "Mochi's arrow goes round in 6 hours.",
    "Pepper's arrow goes round in 4 hours.",
    "Fizz's arrow goes round in 3 hours.",
  ]
}

// At 8:40 the clock is between two hours, and the first appointments have their points.
test "no label is over a wave or another label, and the clock is over no hour" {
  set_time_limit(120s)
  tab = start_day(box: 6, speed: :fast)
  pause_at(tab, "8:40")
  for width in [1280, 360] {
    tab.resize(width, 800)
    (labels, clock) = (tab.bounding_boxes(css(".booking p")), tab.bounding_box(css("time")))
    for plot in tab.bounding_boxes(css(".plot")) {
      expect not labels.any(label => label.overlaps(plot))
    }

    for label in labels { expect labels.count(other => other.overlaps(label)) == 1 }
    expect not labels.any(label => label.overlaps(clock))
    expect not tab.bounding_boxes(css(".hour")).any(hour => hour.overlaps(clock))
  }
}
