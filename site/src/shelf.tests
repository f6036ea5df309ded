import test_tabs { css, wait }
import ./helpers/playing { box_tab, open_page, start_day }
import ./helpers/reading { arrow_degrees, peeks_left, time_shown }

with test_tabs

test "choosing another box abandons the day, but choosing the same one doesn't" {
  tab = start_day()
  wait(1s)
  tab.click("Peek")
  tab.click(box_tab(1))
  expect peeks_left(tab) == 13.0
  tab.click(box_tab(3))
  wait(1s)
  expect tab.attribute(box_tab(3), "aria-selected") == "true"
    and tab.count(css("[aria-selected=true]")) == 1
  expect tab.is_visible("Short rations") and tab.is_visible("Start the day")
  expect peeks_left(tab) == 4.0 and arrow_degrees(tab, "Fizz") == 0.0
}

test "Space on the chosen box's tab starts its day" {
  tab = open_page()
  tab.click(box_tab(6))
  tab.press("space")
  wait(1s)
  expect tab.is_visible("Herding cats") and time_shown(tab) > "8:00" and peeks_left(tab) == 14.0
}
