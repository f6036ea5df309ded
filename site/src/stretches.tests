import test_tabs { becomes_true, css, wait }
import ./arrow { State }
import ./helpers/playing {
  pause_at, peek_at, play_one_peek, start_day, wait_for_report, wait_for_time, watch_erwin_button,
}
import ./helpers/reading { number_in, odds_earned, peeks_left, review_lines, stars_in_report }

with test_tabs

test "a day with no peeks has one stretch, and then the rounding" {
  tab = start_day(speed: :fast)
  wait_for_report(tab)
  expect review_lines(tab)
    == ["12:00 to 19:00 137.2 Erwin would have peeked at 12:15.", "Rounding 0.8"]
}

test "a peek cuts the day in two, and only the second stretch goes by what it found" {
  (found, second) = each(
    (State.asleep, "13:00 to 19:00 87.9 Erwin would have peeked at 13:05."),
    (State.awake, "13:00 to 19:00 22.9 Erwin would have peeked at 15:00."),
  )
  tab = start_day(speed: :fast)
  play_one_peek(tab, "13:00", [found])
  expect review_lines(tab)
    == ["12:00 to 13:00 9.1 Erwin would have peeked at 12:15.", second, "Rounding 0.0"]
  expect tab.has_text(css(".costliest"), "stretch was 13:00 to 19:00,")
}

// What a peek at 9:00 in Box 5 finds of Pepper and Fizz, and then what the page says.
table Finding | pepper: State | fizz: State | figures: Str | stars: Int | cost: Str | advice: Str
    | rounding: Str {
  both_asleep  | :asleep | :asleep | "355 +35 390" | 0 | "212.4" | "9:15"  | "−0.2"
  fizz_awake   | :asleep | :awake  | "344 +4 348"  | 0 | "222.6" | "9:30"  | "0.6"
  pepper_awake | :awake  | :asleep | "409 +7 416"  | 1 | "158.8" | "10:25" | "−0.6"
  both_awake   | :awake  | :awake  | "392 −18 374" | 1 | "175.3" | "9:35"  | "−0.1"
}

test "each answer of two cats has its own review, and Erwin then peeks when it says" {
  set_time_limit(120s)
  found = each(Finding.all)
  tab = start_day(box: 5, speed: :fast)
  wait_for_time(tab, "9:00")
  expect tab.texts(css(".chance.awake")) == ["50% awake", "75% awake"]
  play_one_peek(tab, "9:00", [found.pepper, found.fizz])
  expect tab.texts(css(".report dd")).join(" ") == found.figures
  expect stars_in_report(tab) == "{found.stars} of 3 stars"
  expect review_lines(tab) == [
    "8:00 to 9:00 24.8 Erwin would have peeked at 8:20.",
    "9:00 to 19:00 {found.cost} Erwin would have peeked at {found.advice}.",
    "Rounding {found.rounding}",
  ]
  tab.press_in(watch_erwin_button(2), "enter")
  expect becomes_true(10s, () => peeks_left(tab) == 8.0)
  expect tab.texts(css(".latest"))[0].starts_with("{found.advice} ")
}

test "four peeks at one instant make five stretches, and the last has no peeks left" {
  tab = start_day(box: 3, speed: :fast)
  pause_at(tab, "9:30")
  for _ in 0..4 { tab.press("space") }
  tab.press("p")
  wait_for_report(tab)
  expect review_lines(tab) == [
    "8:00 to 9:30 18.4 Erwin would have peeked at 10:05.",
    "9:30 to 9:30 28.7 Erwin would have peeked at 10:05.",
    "9:30 to 9:30 43.6 Erwin would have peeked at 10:05.",
    "9:30 to 9:30 69.1 Erwin would have peeked at 13:10.",
    "9:30 to 19:00 0.0 No peeks were left.",
    "Rounding 0.2",
  ]
  expect tab.texts(css(".costliest p")) == [
    "The costliest stretch was 9:30 to 9:30, which cost 69.1. Erwin would have peeked at 13:10.",
  ]
}

// The pause lets the ignored 0.4 seconds pass.
test "a cost and the rounding can be negative" {
  tab = start_day(box: 4, speed: :fast)
  tab.press("p")
  wait(1s)
  tab.press("p")
  peek_at(tab, "10:08")
  wait_for_report(tab)
  expect review_lines(tab) == [
    "10:00 to 10:08 −1.5 Erwin would have peeked at 10:10.",
    "10:08 to 19:00 291.8 Erwin would have peeked at 10:15.",
    "Rounding −0.3",
  ]
}

test "the longest review has every line, and they add up to the gap in the report" {
  tab = start_day(box: 2, speed: :fast)
  for _ in 0..18 {
    wait(650ms)
    tab.press("space")
  }

  wait_for_report(tab)
  costs = tab.texts(css(".stretches .cost")).map(text => number_in(text))
  erwin = number_in(tab.texts(css(".benchmark.erwin"))[0].replace("Erwin, the expert: ", ""))
  earned = odds_earned(tab)
  expect costs.size == 20 and costs.sum().is_near(erwin - earned, 0.001)
}

test "a day of Erwin's own costs nothing, and no stretch is named or marked" {
  tab = start_day(box: 3, watcher: :erwin, speed: :fast)
  wait_for_report(tab)
  costs = tab.texts(css(".stretches .cost"))
  expect costs.size > 2 and costs[..costs.size - 1].all(cost => cost == "0.0")
  expect tab.texts(css(".costliest")) == ["No stretch cost 1.0 or more."]
  expect tab.count(css(".costly, .costly-key")) == 0
}
