import test_tabs { BrowserTab, css, wait }
import ./helpers/playing {
  open_page, peek_at, start_day, try_again_button, wait_for_report, watch_erwin_button,
}
import ./helpers/reading { is_marked_as_practice, scrolled }

with test_tabs

// Each arrow stays within its dial. The controls float over the page, and so do the stage's lines
// of text, so those are what could hide something.
fn expect_day_in_view(tab: BrowserTab, width: Int, height: Int) {
  cats = tab.bounding_boxes(css(".dial svg, .chance"))
  controls = tab.bounding_boxes(css(".allowance p, .pips, .controls button"))
  covers = tab.bounding_boxes(css(".controls, .latest, .practice, .duty"))
  expect cats.size == 3 * tab.count(css(".station")) and controls.size == 9
  parts = cats + controls
  for index, part in parts {
    expect part.x >= 0.0 and part.x + part.width <= F64(width)
    expect part.y >= 0.0 and part.y + part.height <= F64(height)
    expect not parts[..index].any(other => other.overlaps(part))
  }

  expect not cats.any(part => covers.any(cover => cover.overlaps(part)))
  expect tab.bounding_boxes(css(".dial svg")).all(dial => dial.height >= 80.0)
  expect not tab.overflows_horizontally(css("html, .chance, .duty, .allowance p, .controls button"))
}

test "on a phone held sideways, a day starts with the arrows, chances and controls in view" {
  set_time_limit(120s)
  (box, (width, height)) = (each(1, 4, 6), each((667, 331), (844, 340)))
  tab = open_page(box: box, is_touch: true)
  tab.resize(width, height)
  tab.tap(each("Start the day", "Show me how"))
  wait(100ms)
  expect_day_in_view(tab, width, height)
}

// These are phones, and then sizes on both sides of each change of layout.
const screens = [
  (667, 331), (844, 340), (667, 375), (740, 360), (932, 430), (1096, 411), (667, 520), (667, 521),
  (701, 331), (844, 520), (844, 521), (961, 521), (667, 700),
]

test "on any screen that wide, a day starts in view, wherever the page had been scrolled to" {
  set_time_limit(240s)
  tab = open_page(box: each(1, 2, 4, 6, 7), is_touch: true)
  tab.resize(667, 331)
  for (width, height) in screens {
    tab.resize(width, height)
    for (start, scroll) in [("Start the day", -1000.0), ("Show me how", 1000.0)] {
      tab.press("r")
      tab.scroll_by(css(".controls"), 0.0, scroll)
      tab.press_in(start, "enter")
      expect_day_in_view(tab, width, height)
    }
  }
}

test "a day that's started from its tab or its box is in view too" {
  set_time_limit(120s)
  tab = open_page(box: 6, is_touch: true)
  tab.resize(667, 331)
  if each(true, false) { tab.press("space") } else { tab.click(css(".station:first-child h3")) }
  expect_day_in_view(tab, 667, 331)
}

// The peek is just before the close, so going back to it soon gives another report.
test "on any screen that wide, every way from the report into a day leaves it in view" {
  set_time_limit(240s)
  (box, late) = each((1, "18:56"), (4, "18:56"), (6, "19:56"))
  tab = start_day(box: box, speed: :fast, is_touch: true)
  tab.resize(667, 331)
  peek_at(tab, late)
  for index, (width, height) in screens {
    wait_for_report(tab)
    tab.resize(width, height)
    tab.press_in(if index % 2 == 0 { try_again_button(2) } else { watch_erwin_button(2) }, "enter")
    expect_day_in_view(tab, width, height)
    tab.press("s")
    wait(500ms)
  }

  wait_for_report(tab)
  tab.resize(844, 340)
  tab.press_in(each("Watch Erwin", css(".costliest button")), "enter")
  expect_day_in_view(tab, 844, 340)
}

test "starting a day doesn't scroll an upright phone or a desktop" {
  (width, height) = each((390, 664), (1280, 500))
  tab = open_page(box: 6, is_touch: true)
  tab.resize(width, height)
  tab.scroll_by(css(".controls"), 0.0, 1000.0)
  before = tab.bounding_box(css(".stage"))
  tab.click("Start the day")
  expect before.y < 0.0 and tab.bounding_box(css(".stage")) == before
}

test "starting a day scrolls just from 560 to 1100 px wide, and going back does at any width" {
  set_time_limit(120s)
  (width, scrolls) = each((559, false), (560, true), (1100, true), (1101, false))
  tab = open_page(box: 6, speed: :fast)
  tab.resize(width, 400)
  tab.scroll_by(css(".controls"), 0.0, -1000.0)
  tab.click("Start the day")
  expect (scrolled(tab) > 0.0) == scrolls
  controls = tab.bounding_box(css(".controls"))
  chances = tab.bounding_boxes(css(".chance"))
  if scrolls {
    expect chances.all(chance => chance.y >= 0.0 and chance.y + chance.height <= controls.y)
  }

  wait_for_report(tab)
  tab.press_in(try_again_button(1), "enter")
  stage = tab.bounding_box(css(".stage"))
  expect stage.y >= -1.0 and stage.y + stage.height <= 401.0
}

test "on a small phone, a tap far down the notebook brings the box back into view" {
  set_time_limit(120s)
  tab = start_day(box: 6, speed: :fast)
  wait(1s)
  for _ in 0..5 { tab.press("space") }
  tab.resize(320, 480)
  wait_for_report(tab)
  wait(1100ms)
  expect not tab.overflows_horizontally(css("html, .stretches"))
  tab.tap(each(try_again_button(6), watch_erwin_button(6)))
  wait(100ms)
  (stage, controls) = (tab.bounding_box(css(".stage")), tab.bounding_box(css(".controls")))
  expect stage.y >= -1.0 and stage.y + stage.height <= controls.y + 1.0
  expect is_marked_as_practice(tab)
}
