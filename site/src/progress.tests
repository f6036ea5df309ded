import test_tabs { BrowserTab, wait }
import ./helpers/playing { open_page, peek_at, start_day }
import ./helpers/reading { awake_percent, saved_stars, stars_in_report, time_shown }

with test_tabs

// This follows the first box's tip. If Mochi is found awake, it looks away for the rest of the nap.
fn play_sensibly(tab: BrowserTab) {
  for _ in 0..13 {
    wait(650ms)
    if awake_percent(tab, "Mochi") < 50.0 { tab.press("space") }
  }

  wait(14s)
}

test "following the tip wins stars, which outlast a worse day and a reload" {
  set_time_limit(120s)
  tab = start_day()
  play_sensibly(tab)
  won = stars_in_report(tab)
  expect won != "0 of 3 stars"
    and saved_stars(tab, 1) == won
    and saved_stars(tab, 2) == "0 of 3 stars"

  tab.click("Play again")
  tab.click("Start the day")
  wait(23s)
  expect stars_in_report(tab) == "0 of 3 stars"
  tab.click("Next box")
  expect tab.is_visible("Second helpings") and tab.is_focused("Start the day")
  tab.reload()
  expect saved_stars(tab, 1) == won
}

// In the third box, one peek at 10:00 earns one star, whichever way it falls. All its points are in
// by 18:00, an hour before the day is over.
test "only a finished day wins stars, for its own box, and the other boxes keep theirs" {
  is_finished = each(true, false)
  tab = start_day(box: 3, speed: :fast)
  tab.store(:local, "watched-cat-progress", `{"stars":{"The watched pot":2,"The strays":3}}`)
  peek_at(tab, "10:00")
  wait(13s)
  expect time_shown(tab).starts_with("18:")
  if not is_finished { tab.press("r") }
  wait(1s)
  tab.reload()
  for index, stars in [2, 0, if is_finished { 1 } else { 0 }, 0, 0, 0, 3] {
    expect saved_stars(tab, index + 1) == "{stars} of 3 stars"
  }
}

test "a worse day that ends later in another tab doesn't take a star away" {
  set_time_limit(120s)
  better = start_day(box: 3, speed: :fast)
  wait(500ms)
  worse = start_day(box: 3, speed: :fast)
  peek_at(better, "10:00")
  wait(16s)
  expect stars_in_report(worse) == "0 of 3 stars"
  worse.reload()
  expect saved_stars(better, 3) == "1 of 3 stars" and saved_stars(worse, 3) == "1 of 3 stars"
}

test "saved progress that can't be read counts as none" {
  tab = open_page()
  (text, stars) =
    each((`{"stars":{"The watched pot":2}}`, 2), (`{"stars":{"The watched pot":9}}`, 0))
  tab.store(:local, "watched-cat-progress", text)
  tab.reload()
  expect saved_stars(tab, 1) == "{stars} of 3 stars"
}
