import test_tabs { css, wait }
import ./helpers/playing { start_day, wait_for_report }
import ./helpers/reading { awake_percent, number_in, report_figures, time_shown }

with test_tabs

test "the notebook has each peek as it was displayed, and its luck adds up to the day's" {
  set_time_limit(120s)
  tab = start_day()
  var rows = List<Text>()
  for number in 1..=5 {
    wait(2500ms)
    tab.click("Pause")
    (time, before) = (time_shown(tab), awake_percent(tab, "Mochi"))
    tab.click("Peek")
    (found, chance) = if awake_percent(tab, "Mochi") == 100.0 {
      ("awake", before)
    } else {
      ("asleep", 100.0 - before)
    }

    finding = "Mochi {found} ({chance.to_fixed(0)}% chance)"
    luck = tab.texts(css(".latest b"))[0].replace("luck ", "")
    expect tab.texts(css(".latest")) == ["{time} · {finding} · luck {luck}"]
    rows.push("{number} {time} {finding} {luck}")
    tab.click("Resume")
  }

  wait(10s)
  expect tab.texts(css(".peeks tbody tr")) == rows
  expect tab.texts(css("td .luck"))
    .sum(text => number_in(text))
    .is_near(report_figures(tab)[1], 0.75)
  expect tab.texts(css(".booking b")).sum(text => number_in(text)) == report_figures(tab)[2]
}

// A second peek at the same instant has three chances of 100%, which are the longest to write.
test "on a phone, the notebook takes three lines for a peek at three cats" {
  set_time_limit(120s)
  tab = start_day(box: 6, speed: :fast)
  wait(3s)
  for _ in 0..2 { tab.press("space") }
  wait_for_report(tab)
  for width in [320, 390] {
    tab.resize(width, 700)
    lines = tab.bounding_boxes(css(".finding"))
    expect lines.size == 6 and lines.all(line => line.height < 24.0)
    expect tab.bounding_boxes(css(".peeks tbody tr")).all(row => row.height < 4.0 * lines[0].height)
    expect not tab.overflows_horizontally(css("html, .peeks"))
  }
}
