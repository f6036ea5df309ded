import test_tabs { css, wait }
import ./helpers/playing { open_page, peek_at, start_day }
import ./helpers/reading { awake_percent, report_figures, saved_stars, stars_in_report }

with test_tabs

test "a day with no peeks scores what never peeking does, with no luck and no stars" {
  tab = start_day()
  wait(22s)
  expect report_figures(tab) == [52.0, 0.0, 52.0]
  expect tab.texts(css(".tally dd")) == ["52 / 200", "0"]
  expect tab.texts(css(".benchmark")) == ["Never peeking: 52", "Erwin, the expert: 190"]
  expect tab.texts(css(".star-mark span")) == ["101", "142", "177"]
  expect tab.name_of(css(".report .stars")) == "0 of 3 stars"
  expect tab.is_visible("You never peeked, so nothing was left to chance.")
}

// At 16:30 the chances are even. Left alone after that, Mochi averages 50 at dinner either way, on
// top of the nap's 50. But an awake cat could have been held awake for about 96, so finding her
// awake is worth 23 more than the average, whether or not the player makes use of it.
test "luck is what an answer made possible, even if that's then wasted" {
  set_time_limit(120s)
  tab = start_day()
  wait(13_550ms)
  tab.click("Peek")
  expected_luck = if awake_percent(tab, "Mochi") == 100.0 { 23.0 } else { -23.0 }
  wait(9s)
  [_, luck, score] = report_figures(tab) else panic("a report has three figures")
  expect luck.is_near(expected_luck, 1.0) and score.is_near(100.0, 1.0)
}

// At 17:30 Mochi is awake with a chance of 7%. Dinner then averages 91 if she's found awake, and 9
// if not, so the peek can expect 15, after the nap's 50. Erwin would make more of either answer
// with peeks to spare, so this one is the last.
test "a gamble earns its average, and the rest of the score is luck" {
  set_time_limit(120s)
  tab = start_day()
  tab.click("Pause")
  wait(1s)
  for _ in 0..13 { tab.click("Peek") }
  tab.click("Resume")
  wait(16_500ms)
  tab.click("Peek")
  expect tab.texts(css(".latest"))[0].starts_with("17:30")
  score = if awake_percent(tab, "Mochi") == 100.0 { 141.0 } else { 59.0 }
  wait(6s)
  [earned, luck, shown] = report_figures(tab) else panic("a report has three figures")
  expect earned.is_near(65.0, 1.0) and shown.is_near(score, 1.0) and earned + luck == shown
}

// These are the two days in round.tests. Going by the score, either would win one star.
test "the tally has the score, while the stars that are shown and saved go by the odds earned" {
  tab = start_day()
  peek_at(tab, "13:00")
  (earned, luck, score, stars) = if awake_percent(tab, "Mochi") == 100.0 {
    ("158", "−34", "124", "2 of 3 stars")
  } else {
    ("93", "+11", "104", "0 of 3 stars")
  }

  wait(19s)
  expect tab.texts(css(".report dd")) == [earned, luck, score]
  expect tab.texts(css(".tally dd")) == ["{score} / 200", luck]
  expect stars_in_report(tab) == stars
  expect saved_stars(tab, 1) == stars
}

test "the ruler's bars are as long as the figures" {
  set_time_limit(120s)
  tab = start_day()
  tab.set_reduced_motion(true)
  wait(3s)
  tab.click("Peek")
  wait(19s)
  [earned, luck, score] = report_figures(tab) else panic("a report has three figures")
  track = tab.bounding_box(css(".track"))
  luck_bar = tab.bounding_box(css(".luck-bar"))
  pixels = track.width / 200.0
  expect tab.bounding_box(css(".earned-bar")).width.is_near(earned * pixels, 1.0)
  expect luck_bar.x.is_near(track.x + min(earned, score) * pixels, 1.0)
  expect luck_bar.width.is_near(luck.abs() * pixels, 1.0)
}

test "Play again keeps the same strays, and More strays brings others" {
  set_time_limit(120s)
  tab = open_page(box: 7, speed: :fast)
  schedule = tab.texts(css(".lane"))
  for button in ["Play again", "More strays"] {
    expect tab.texts(css(".lane")) == schedule
    tab.click("Start the day")
    wait(18s)
    tab.click(button)
  }

  expect tab.is_visible("The strays") and tab.texts(css(".lane")) != schedule
}
