import test_tabs { css, wait }

import ./playing { Ear, house, open_saved, stroke }
import ./samples { green_save }
import ./speaker { Speaker }

with test_tabs, Speaker = Ear {}

test "a syllable is shown above its singer's cottage, or below it in the top row" {
  tab = open_saved(green_save("", "3 2"))
  house(tab, "Ada", "C1")
  house(tab, "Bram", "C3")
  stroke(tab, "C2")
  tab.click("Sing")
  wait(500ms)
  expect tab.texts(css(".bubble")) == ["mi"] and tab.texts(css(".lit .name")) == ["Ada"]
  expect tab.bounding_box(css(".bubble")).y > tab.bounding_box(css(".lit .door")).y
  wait(440ms)
  expect tab.texts(css(".bubble")) == ["re"] and tab.texts(css(".lit .name")) == ["Bram"]
  expect tab.bounding_box(css(".bubble")).y < tab.bounding_box(css(".lit .roof")).y
}
