import test_tabs { css, open_tab }

import ./playing { Ear, house, squares_of }
import ./speaker { Speaker }

with test_tabs, Speaker = Ear {}

test "hints come one at a time, and each is rubbed out when it's followed" {
  tab = open_tab("/")
  tab.click("Hint")
  expect squares_of(tab, ".chalk") == "G3" and tab.texts(css(".chalk text")) == ["Bram"]
  tab.click("Hint")
  tab.click("Hint")
  expect squares_of(tab, ".chalk") == "G3 F4 G4 G5"
  house(tab, "Bram", "G3")
  expect squares_of(tab, ".chalk") == "F4 G4 G5"
  tab.click("Hide hints")
  expect tab.count(css(".chalk")) == 0
}

test "a hint that the player has already followed is passed over" {
  tab = open_tab("/")
  house(tab, "Bram", "G3")
  tab.click("Hint")
  expect squares_of(tab, ".chalk") == "G5"
}
