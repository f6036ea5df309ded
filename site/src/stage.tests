import test_tabs { css }
import ./reading { start_box, wait_for_time }

with test_tabs

// Pepper's is the longest duty that there is. A pill that keeps to its own cat's column can't
// overlap another, whatever that one says.
test "on a phone, each of three cats' duties is whole, and keeps to its own column" {
  set_time_limit(120s)
  tab = start_box(6)
  wait_for_time(tab, "10:40")
  tab.press("p")
  expect tab.texts(css(".duty")) == ["Lunch at 12:00", "Breakfast until 11:30", "Nap at 15:00"]
  for width in [320, 360, 390, 440, 441] {
    tab.resize(width, 700)
    (pills, stations) = (tab.bounding_boxes(css(".duty")), tab.bounding_boxes(css(".station")))
    expect not tab.overflows_horizontally(css("html, .duty"))
    for cat, pill in pills {
      expect pill.x >= stations[cat].x and pill.width <= stations[cat].width
      expect pill.height == pills[0].height
      expect not pills[..cat].any(other => other.overlaps(pill))
    }
  }
}
