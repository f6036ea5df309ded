import test_tabs { BrowserTab, css, wait }
import ./reading { attribute_of, awake_percent, number_in, peeks_left, open_quietly }

with test_tabs

fn watch_erwin() -> BrowserTab {
  tab = open_quietly()
  tab.set_frame_rate(20)
  tab.click("Show me how")
  tab
}

test "Erwin peeks by himself, earns his benchmark, and wins the player no stars" {
  tab = watch_erwin()
  wait(24s)
  expect tab.is_visible("That's how Erwin does it.") and tab.count(css("tbody tr")) > 5
  expect number_in(tab.texts(css(".earned dd"))[0]).is_near(190.0, 1.0)
  expect attribute_of(tab, "[aria-selected=true] .stars", "aria-label") == "0 of 3 stars"
}

test "the player can't spend Erwin's peeks, and he doesn't spend the player's" {
  tab = watch_erwin()
  wait(2s)
  tab.click("Pause")
  left = peeks_left(tab)
  tab.click(css(".stage"))
  expect left < 14.0 and peeks_left(tab) == left

  tab.click("Erwin is watching. My turn!")
  wait(1s)
  tab.click("Start the day")
  wait(4s)
  expect peeks_left(tab) == 14.0
}

// Of 120 peeks, Mochi should be awake in 30 and Fizz in 90, give or take 5. If the two shared a
// die, Mochi could never be awake while Fizz slept.
test "each cat has a die of its own, which falls as its displayed chance says" {
  set_time_limit(180s)
  tab = open_quietly()
  tab.set_frame_rate(20)
  tab.click(css("[role=tab]:nth-child(4)"))
  tab.click("2×")
  var answers = List<(Bool, Bool)>()
  for _ in 0..120 {
    tab.press_in("Start the day", "space")
    wait(1500ms)
    expect tab.texts(css(".chance.awake")) == ["25% awake", "75% awake"]
    tab.press("space")
    answers.push((awake_percent(tab, "Mochi") == 100.0, awake_percent(tab, "Fizz") == 100.0))
    tab.press("r")
  }

  expect 18 <= answers.count(((mochi, _)) => mochi) <= 42
  expect 78 <= answers.count(((_, fizz)) => fizz) <= 102
  expect answers.has((true, false))
}
