import test_tabs { css, open_tab }

import ./playing { Ear, house, point, squares_of, stroke }
import ./speaker { Speaker }

with test_tabs, Speaker = Ear {}

test "pointing at a cottage shows the lane that its voice reaches, and who hears it" {
  tab = open_tab("/")
  house(tab, "Bram", "G3")
  house(tab, "Cleo", "J4")
  stroke(tab, "F4 I4")
  point(tab, "E4")
  expect squares_of(tab, ".carry") == "F4 G4 H4" and squares_of(tab, ".listener") == "G3"
  expect tab.texts(css(".caption")) == ["E4: Ada’s cottage. Ada is heard by Bram."]
  point(tab, "G3")
  expect tab.texts(css(".caption")) == ["G3: Bram’s cottage. Bram is heard by Ada and Cleo."]
}

test "a cottage in hand shows where it can't go, and who would hear it" {
  tab = open_tab("/")
  stroke(tab, "F4 I4")
  tab.click("Bram")
  expect squares_of(tab, ".garden") == "D3 E3 F3 D4 F4 D5 E5 F5"
  point(tab, "H3")
  expect tab.texts(css(".caption")) == ["H3: grass. Bram would be heard by Ada."]
  point(tab, "I3")
  expect tab.texts(css(".caption")) == ["I3: grass. Bram would be heard by nobody."]
}
