import test_tabs { BrowserTab, css, wait }
import ./clock { at }
import ./reading { arrow_degrees, attribute_of, number_in, open_quietly }

with test_tabs

// The y of the line's point at `tick`, where 0 is awake and 1000 is asleep.
fn y_at(tab: BrowserTab, line: Str, tick: Tick) -> F64? {
  points = attribute_of(tab, line, "points")
  for point in points.split(' ') {
    if point.strip_prefix("{tick},") is some(y) { return number_in(y) }
  }

  none
}

test "left alone, Mochi is forecast to be awake at 15:00 and asleep again at dinner" {
  tab = open_quietly()
  heights = [12, 13, 15, 18].map(hour => y_at(tab, ".forecast", at(hour)) else -1.0)
  expect heights == [1000.0, 750.0, 0.0, 1000.0]
}

test "the line is solid up to now, and a forecast after that" {
  tab = open_quietly()
  tab.click("Start the day")
  wait(4575ms)
  expect tab.texts(css("time")) == ["13:31"]
  expect y_at(tab, ".history", at(13)) == 750.0 and y_at(tab, ".forecast", at(13)) is none
  expect y_at(tab, ".forecast", at(14)) == 250.0 and y_at(tab, ".history", at(14)) is none
}

test "a peek redraws the forecast from its answer, and leaves the history as it was" {
  tab = open_quietly()
  tab.click("Start the day")
  wait(4500ms)
  tab.click("Peek")

  // Three hours later, the arrow has turned over from whatever was found.
  was_found_awake = arrow_degrees(tab, "Mochi") >= 180.0
  later = y_at(tab, ".forecast", at(16, minute: 31) + 1) else panic("there's no such point")
  expect later.is_near(if was_found_awake { 1000.0 } else { 0.0 }, 2.0)
  expect y_at(tab, ".history", at(13)) == 750.0 and tab.count(css(".peek-mark")) == 1
}

// Unwatched, the nap averages half, and dinner averages sin² of at most 15°, which is 2%.
test "each appointment shows its points once it has begun" {
  tab = open_quietly()
  expect tab.count(css(".booking b")) == 0
  tab.click("Start the day")
  wait(10s)
  expect tab.texts(css(".booking b")) == ["50"]
  wait(12s)
  expect tab.texts(css(".booking b")) == ["50", "2"]
}

test "appointments are drawn at their times" {
  tab = open_quietly()
  lane = tab.bounding_box(css(".lane"))
  dinner = tab.bounding_box(css(".booking.awake"))
  hour = lane.width / 7.0
  expect dinner.x.is_near(lane.x + 5.5 * hour, 1.0) and dinner.width.is_near(hour, 1.0)
}
