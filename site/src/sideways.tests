import test_tabs { BrowserTab, css, wait }
import ./reading { open_quietly }

with test_tabs

fn open_box(number: Int, width: Int, height: Int) -> BrowserTab {
  tab = open_quietly(is_touch: true)
  tab.set_frame_rate(20)
  tab.resize(width, height)
  tab.press_in(css("[role=tab]:nth-child({number})"), "enter")
  tab
}

// Each arrow stays within its dial. The controls float over the page, and so do the stage's lines
// of text, so those are what could hide something.
fn expect_day_in_view(tab: BrowserTab, width: Int, height: Int) {
  cats = tab.bounding_boxes(css(".dial svg, .chance"))
  controls = tab.bounding_boxes(css(".allowance p, .pips, .controls button"))
  covers = tab.bounding_boxes(css(".controls, .latest, .practice, .duty"))
  expect cats.size == 3 * tab.count(css(".station")) and controls.size == 9
  parts = cats + controls
  for index, part in parts {
    expect part.x >= 0.0 and part.x + part.width <= F64(width)
    expect part.y >= 0.0 and part.y + part.height <= F64(height)
    expect not parts[..index].any(other => other.overlaps(part))
  }

  expect not cats.any(part => covers.any(cover => cover.overlaps(part)))
  expect tab.bounding_boxes(css(".dial svg")).all(dial => dial.height >= 80.0)
  expect not tab.overflows_horizontally(css("html, .chance, .duty, .allowance p, .controls button"))
}

test "on a phone held sideways, a day starts with the arrows, chances and controls in view" {
  set_time_limit(120s)
  (box, (width, height)) = (each(1, 4, 6), each((667, 331), (844, 340)))
  tab = open_box(box, width, height)
  tab.tap(each("Start the day", "Show me how"))
  wait(100ms)
  expect_day_in_view(tab, width, height)
}
