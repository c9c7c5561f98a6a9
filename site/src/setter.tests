import test_tabs { css }

import ./playing { Ear, open_saved, stroke, voices }
import ./samples { brook }
import ./speaker { Speaker }

with test_tabs, Speaker = Ear {}

test "a title takes 30 letters, and outlasts Start over, New tune and a reload" {
  tab = open_saved(brook())
  tab.click("Set")
  tab.type("Title", "W".repeat(29))
  for key in ["s", "t"] { tab.press_in("Title", key) }
  for button in ["Start over", "Compose", "New tune", "Erase"] { tab.click(button) }
  tab.reload()
  tab.click("Set")
  expect tab.value("Title") == "W".repeat(29) + "s"
}

test "Send is dim while there's a gap or only one note, and says which" {
  tab = open_saved(brook())
  stroke(tab, "E3")
  tab.click("Set")
  expect voices(tab) == "Hugo gap Hugo Dov" and tab.is_disabled("Send as a verse")
  expect tab.has_text(css("#sending"), "There’s a gap")
  for button in ["Undo", "Compose", "Remove", "Remove", "Set"] { tab.click(button) }
  expect tab.is_enabled("Send as a verse")
  for button in ["Compose", "Remove", "Set"] { tab.click(button) }
  expect tab.is_disabled("Send as a verse") and tab.has_text(css("#sending"), "at least two notes")
}
