import test_tabs { css, open_tab }

import ./playing { Ear }
import ./speaker { Speaker }

with test_tabs, Speaker = Ear {}

test "the help lists both keys for Redo" {
  tab = open_tab("/")
  for button in ["How to play", "More keys"] { tab.click(button) }
  listed = tab.texts(css(".help dl"))[0]
  expect listed.contains("Redo Ctrl Shift Z") and listed.contains("Redo Ctrl Y")
}

test "keys choose a tool, and Escape puts a singer down" {
  tab = open_tab("/")
  tab.press("c")
  expect tab.texts(css(".tool[aria-pressed=true]")) == ["Clear"]
  tab.click("Bram")
  tab.press("escape")
  tab.press("a")
  expect tab.texts(css("aside [aria-pressed=true]")) == ["Lane 8 left"]
}
