import test_tabs
import ./helpers/playing { open_page }

with test_tabs

test "the sound stays off after a reload" {
  tab = open_page(has_sound: true)
  expect tab.attribute("Sound", "aria-pressed") == "true"
  tab.click("Sound")
  tab.reload()
  expect tab.attribute("Sound", "aria-pressed") == "false"
}
