import test_tabs { BrowserTab, css, wait }
import ./reading { attribute_of, awake_percent, number_in, peeks_left, open_quietly }

with test_tabs

fn watch_erwin() -> BrowserTab {
  tab = open_quietly()
  tab.set_frame_rate(20)
  tab.click("Show me how")
  tab
}

test "Erwin peeks by himself, earns his benchmark, and wins the player no stars" {
  tab = watch_erwin()
  wait(24s)
  expect tab.is_visible("That's how Erwin does it.") and tab.count(css("tbody tr")) > 5
  expect number_in(tab.texts(css(".earned dd"))[0]).is_near(190.0, 1.0)
  expect attribute_of(tab, "[aria-selected=true] .stars", "aria-label") == "0 of 3 stars"
}

test "the player can't spend Erwin's peeks, and he doesn't spend the player's" {
  tab = watch_erwin()
  wait(2s)
  tab.click("Pause")
  left = peeks_left(tab)
  tab.click(css(".stage"))
  expect left < 14.0 and peeks_left(tab) == left

  tab.click("Erwin is watching. My turn!")
  wait(1s)
  tab.click("Start the day")
  wait(4s)
  expect peeks_left(tab) == 14.0
}

// A quarter of 120 is 30, give or take 5. This is what shows that the page rolls a real die.
test "peeks at a displayed 25% find the cat awake about a quarter of the time" {
  set_time_limit(120s)
  tab = open_quietly()
  tab.set_frame_rate(20)
  tab.click("2×")
  var found_awake = 0
  for _ in 0..120 {
    tab.press_in("Start the day", "space")
    wait(1500ms)
    expect awake_percent(tab, "Mochi") == 25.0
    tab.press("space")
    if awake_percent(tab, "Mochi") == 100.0 { found_awake += 1 }
    tab.press("r")
  }

  expect 18 <= found_awake <= 42
}
