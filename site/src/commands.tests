import test_tabs { css, open_tab }

import ./playing { Ear, address_of, house, lanes, point, stroke }
import ./speaker { Speaker }

with test_tabs, Speaker = Ear {}

test "a whole drag is one step to undo, and a refusal is none" {
  tab = open_tab("/")
  stroke(tab, "F4 G4 H4")
  house(tab, "Bram", "I4")
  stroke(tab, "A1")
  tab.click("Undo")
  expect address_of(tab, "Bram") == "" and lanes(tab) == "F4 G4 H4"
  tab.press("ctrl+z")
  expect lanes(tab) == "" and tab.is_disabled("Undo")
  tab.click("Redo")
  expect lanes(tab) == "F4 G4 H4"
}

test "starting over can be undone" {
  tab = open_tab("/")
  stroke(tab, "F4 G4")
  tab.click("Start over")
  expect lanes(tab) == "" and tab.is_disabled("Start over")
  tab.click("Undo")
  expect lanes(tab) == "F4 G4"
}

test "undoing in the middle of a drag ends the drag" {
  tab = open_tab("/")
  point(tab, "F4")
  tab.pointer_down()
  point(tab, "G4")
  tab.press("ctrl+z")
  point(tab, "H4")
  tab.pointer_up()
  expect lanes(tab) == ""
}

test "undo never erases what another tab has built" {
  tab = open_tab("/")
  stroke(tab, "F4")
  stroke(open_tab("/"), "G4")
  expect tab.is_disabled("Undo") and lanes(tab) == "F4 G4"
}

test "keys choose a tool, and Escape puts a singer down" {
  tab = open_tab("/")
  tab.press("c")
  expect tab.texts(css(".tool[aria-pressed=true]")) == ["Clear"]
  tab.click("Bram")
  tab.press("escape")
  tab.press("a")
  expect tab.texts(css("aside [aria-pressed=true]")) == ["Lane 8 left"]
}

test "starting over can still be undone after a click on the open verse" {
  tab = open_tab("/")
  stroke(tab, "F4 G4")
  tab.click("Start over")
  tab.click("Verse 1")
  tab.press("ctrl+z")
  expect lanes(tab) == "F4 G4"
}
