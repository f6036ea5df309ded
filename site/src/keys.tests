import test_tabs { wait }
import ./helpers/playing { open_page }
import ./helpers/reading { peeks_left }

with test_tabs

test "Space starts the day, and then peeks wherever the focus is" {
  tab = open_page(frame_rate: 60)
  tab.press("space")
  wait(1s)
  tab.press("space")
  expect peeks_left(tab) == 13.0
  tab.press_in("Pause", "space")
  expect peeks_left(tab) == 12.0 and tab.is_visible("Pause")
}
