import test_tabs { BrowserTab, css, wait }
import ./helpers/playing { box_tab, open_page, peek_at, start_day, wait_for_time }
import ./helpers/reading {
  arrow_degrees, attribute_of, awake_percent, peeks_left, saved_stars, stars_in_report, time_shown,
}

with test_tabs

// Mochi turns 20° a second, Pepper 30° and Fizz 40°.
test "the last box has three cats at three rates, and one peek snaps them all" {
  set_time_limit(120s)
  tab = open_page(frame_rate: 60)
  tab.click(box_tab(6))
  tab.press("space")
  wait(3s)
  tab.click("Pause")
  cats = ["Mochi", "Pepper", "Fizz"]
  for index, cat in cats {
    expect arrow_degrees(tab, cat).is_near(60.0 + 30.0 * F64(index), 1.0)
    expect awake_percent(tab, cat).is_near(25.0 + 25.0 * F64(index), 1.0)
  }

  tab.click("Peek")
  expect cats.all(cat => [0.0, 180.0].has(arrow_degrees(tab, cat))) and peeks_left(tab) == 13.0
}

// The cats reach 40°, 60° and 80°, so no two of these six chances are alike.
test "each of three cats is drawn with its own chances, which are those that a peek reports" {
  tab = start_day(box: 6)
  wait_for_time(tab, "8:40")
  cats = [("Mochi", 12), ("Pepper", 25), ("Fizz", 41)]
  for (cat, awake) in cats {
    station = "[aria-label={cat}]"
    expect tab.texts(css("{station} .chance")) == ["{awake}% awake", "{100 - awake}% asleep"]
    expect attribute_of(tab, "{station} .sitting", "opacity") == "0.{awake}"
    expect attribute_of(tab, "{station} .sleeping", "opacity") == "0.{100 - awake}"
  }

  tab.press("space")
  for (cat, awake) in cats {
    (found, chance) = if arrow_degrees(tab, cat) == 180.0 {
      ("awake", awake)
    } else {
      ("asleep", 100 - awake)
    }

    expect tab.has_text(css(".latest"), "{cat} {found} ({chance}% chance)")
    expect tab.count(css("[aria-label={cat}] .ripple.{found}")) == 1
  }
}

test "choosing another box abandons the day, but choosing the same one doesn't" {
  tab = start_day()
  wait(1s)
  tab.click("Peek")
  tab.click(box_tab(1))
  expect peeks_left(tab) == 13.0
  tab.click(box_tab(3))
  wait(1s)
  expect tab.attribute(box_tab(3), "aria-selected") == "true"
    and tab.count(css("[aria-selected=true]")) == 1
  expect tab.is_visible("Short rations") and tab.is_visible("Start the day")
  expect peeks_left(tab) == 4.0 and arrow_degrees(tab, "Fizz") == 0.0
}

// This follows the first box's tip. If Mochi is found awake, it looks away for the rest of the nap.
fn play_sensibly(tab: BrowserTab) {
  for _ in 0..13 {
    wait(650ms)
    if awake_percent(tab, "Mochi") < 50.0 { tab.press("space") }
  }

  wait(14s)
}

test "following the tip wins stars, which outlast a worse day and a reload" {
  tab = start_day()
  play_sensibly(tab)
  won = stars_in_report(tab)
  expect won != "0 of 3 stars"
    and saved_stars(tab, 1) == won
    and saved_stars(tab, 2) == "0 of 3 stars"

  tab.click("Play again")
  tab.click("Start the day")
  wait(23s)
  expect stars_in_report(tab) == "0 of 3 stars"
  tab.click("Next box")
  expect tab.is_visible("Second helpings") and tab.is_focused("Start the day")
  tab.reload()
  expect saved_stars(tab, 1) == won
}

// In the third box, one peek at 10:00 earns one star, whichever way it falls. All its points are in
// by 18:00, an hour before the day is over.
test "only a finished day wins stars, for its own box, and the other boxes keep theirs" {
  is_finished = each(true, false)
  tab = start_day(box: 3, speed: :fast)
  tab.store(:local, "watched-cat-progress", `{"stars":{"The watched pot":2,"The strays":3}}`)
  peek_at(tab, "10:00")
  wait(13s)
  expect time_shown(tab).starts_with("18:")
  if not is_finished { tab.press("r") }
  wait(1s)
  tab.reload()
  for index, stars in [2, 0, if is_finished { 1 } else { 0 }, 0, 0, 0, 3] {
    expect saved_stars(tab, index + 1) == "{stars} of 3 stars"
  }
}

test "a worse day that ends later in another tab doesn't take a star away" {
  set_time_limit(120s)
  better = start_day(box: 3, speed: :fast)
  wait(500ms)
  worse = start_day(box: 3, speed: :fast)
  peek_at(better, "10:00")
  wait(16s)
  expect stars_in_report(worse) == "0 of 3 stars"
  worse.reload()
  expect saved_stars(better, 3) == "1 of 3 stars" and saved_stars(worse, 3) == "1 of 3 stars"
}

test "saved progress that can't be read counts as none" {
  tab = open_page()
  (saved, stars) =
    each((`{"stars":{"The watched pot":2}}`, 2), (`{"stars":{"The watched pot":9}}`, 0))
  tab.store(:local, "watched-cat-progress", saved)
  tab.reload()
  expect saved_stars(tab, 1) == "{stars} of 3 stars"
}

test "Play again keeps the same strays, and More strays brings others" {
  tab = open_page(box: 7, speed: :fast)
  schedule = tab.texts(css(".lane"))
  for button in ["Play again", "More strays"] {
    expect tab.texts(css(".lane")) == schedule
    tab.click("Start the day")
    wait(18s)
    tab.click(button)
  }

  expect tab.is_visible("The strays") and tab.texts(css(".lane")) != schedule
}
