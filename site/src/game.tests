import test_tabs { BrowserTab, becomes_true, css, wait }
import ./helpers/playing { open_page, start_day }
import ./helpers/reading {
  arrow_degrees, attribute_of, awake_percent, number_in, odds_earned, peeks_left, saved_stars,
}

with test_tabs

test "Erwin peeks by himself, earns his benchmark, and wins the player no stars" {
  tab = start_day(watcher: :erwin)
  wait(24s)
  expect tab.is_visible("That's how Erwin does it.") and tab.count(css(".peeks tbody tr")) > 5
  expect odds_earned(tab).is_near(190.0, 1.0)
  expect saved_stars(tab, 1) == "0 of 3 stars"
}

test "the player can't spend Erwin's peeks, and he doesn't spend the player's" {
  tab = start_day(watcher: :erwin)
  wait(2s)
  tab.click("Pause")
  left = peeks_left(tab)
  tab.click(css(".stage"))
  expect left < 14.0 and peeks_left(tab) == left

  tab.click("Erwin is watching. My turn!")
  wait(1s)
  tab.click("Start the day")
  wait(4s)
  expect peeks_left(tab) == 14.0
}

// His first peek in this box is due at 12:15.
test "a peek that Erwin had planned isn't made on the player's day" {
  tab = start_day(watcher: :erwin)
  wait(600ms)
  expect peeks_left(tab) == 14.0
  tab.press("r")
  tab.press_in("Start the day", "space")
  wait(2s)
  expect peeks_left(tab) == 14.0 and tab.is_visible("Peek")
}

// Of 120 peeks, Mochi should be awake in 30 and Fizz in 90, give or take 5. If the two shared a
// die, Mochi could never be awake while Fizz slept.
test "each cat has a die of its own, which falls as its displayed chance says" {
  set_time_limit(480s)
  tab = open_page(box: 4, speed: :fast)
  var answers = List<(Bool, Bool)>()
  for _ in 0..120 {
    tab.press_in("Start the day", "space")
    wait(1500ms)
    expect tab.texts(css(".chance.awake")) == ["25% awake", "75% awake"]
    tab.press("space")
    answers.push((awake_percent(tab, "Mochi") == 100.0, awake_percent(tab, "Fizz") == 100.0))
    tab.press("r")
  }

  expect 18 <= answers.count(((mochi, _)) => mochi) <= 42
  expect 78 <= answers.count(((_, fizz)) => fizz) <= 102
  expect answers.has((true, false))
}

// What one frame shows of the first box. The wave ends at the very tick that's being shown, which
// is finer than the clock or a whole percentage.
data Frame { tick: F64, degrees: F64, awake: F64, peeks_left: F64, latest: Text }

fn frame_of(tab: BrowserTab) -> Frame {
  (_, some(tip)) = attribute_of(tab, ".history", "points").cut_last(' ') else panic("it's a line")
  Frame {
    tick: number_in(tip.cut(',').0),
    degrees: arrow_degrees(tab, "Mochi"),
    awake: awake_percent(tab, "Mochi"),
    peeks_left: peeks_left(tab),
    latest: tab.texts(css(".latest"))[0],
  }
}

fn expect_one_peek_as_shown(earlier: Frame, later: Frame) {
  expect later.peeks_left == earlier.peeks_left - 1.0
  expect later.tick == earlier.tick and [0.0, 180.0].has(later.degrees)
  expect later.latest.contains(
    if later.degrees == 180.0 {
      "Mochi awake ({earlier.awake.to_fixed(0)}% chance)"
    } else {
      "Mochi asleep ({(100.0 - earlier.awake).to_fixed(0)}% chance)"
    }
  )
}

test "while the day runs, a press peeks at the very tick and chance that were on the screen" {
  target = each(none, some(css(".stage")), some(css("button.big")))
  tab = start_day()
  for pause in [1s, 3310ms] {
    wait(pause)
    if target is some(pressed) { tab.hover(pressed) }
    earlier = frame_of(tab)
    if target is none { tab.key_down("space") } else { tab.pointer_down() }
    expect_one_peek_as_shown(earlier, frame_of(tab))
    if target is none { tab.key_up("space") } else { tab.pointer_up() }
  }
}

// `becomes_true` looks after every frame, where a loop of waits would miss some. At 30 frames a
// second, a frame seldom ends on one of Erwin's marks by itself.
test "Erwin's chances are on the screen for a frame before he peeks at them" {
  set_time_limit(120s)
  tab = start_day(watcher: :erwin, frame_rate: 30)
  is_skipping = each(false, true)
  tab.click(if is_skipping { "Skip" } else { "2×" })
  var frames = List<Frame>()
  expect becomes_true(20s, () => {
    frames.push(frame_of(tab))
    if is_skipping { tab.is_visible("Resume") } else { peeks_left(tab) == 10.0 }
  })

  expect peeks_left(tab) < frames[0].peeks_left
  for index in 1..frames.size {
    (earlier, later) = (frames[index - 1], frames[index])
    if later.peeks_left != earlier.peeks_left { expect_one_peek_as_shown(earlier, later) }
  }
}

test "hiding the tab pauses the day" {
  tab = start_day(frame_rate: 60)
  wait(1s)
  before = arrow_degrees(tab, "Mochi")
  tab.hide()
  wait(1m)
  tab.show()
  wait(1s)
  expect tab.is_visible("Resume") and arrow_degrees(tab, "Mochi").is_near(before, 1.0)
}

// The longest frame is a twentieth of a second, in which Mochi turns one degree.
test "an unwatched arrow never jumps, even when frames are scarce" {
  tab = start_day(frame_rate: 60)
  wait(1s)
  tab.set_frame_rate(each(2, 60))
  var before = arrow_degrees(tab, "Mochi")
  for _ in 0..200 {
    wait(16ms)
    now = arrow_degrees(tab, "Mochi")
    expect 0.0 <= now - before <= 1.001
    before = now
  }

  expect before > 22.0
}
