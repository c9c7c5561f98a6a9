import test_tabs

import ./playing { Ear, brook, open_saved }
import ./speaker { Speaker }

with test_tabs, Speaker = Ear {}

test "a title takes 30 letters, and outlasts Start over, New tune and a reload" {
  tab = open_saved(brook())
  tab.click("Set")
  tab.type("Title", "W".repeat(29))
  for key in ["s", "t"] { tab.press_in("Title", key) }
  for button in ["Start over", "Compose", "New tune", "Erase"] { tab.click(button) }
  tab.reload()
  tab.click("Set")
  expect tab.value("Title") == "W".repeat(29) + "s"
}
