// Undo and Redo on the green, where building and composing share one history.
import test_tabs { css }

import ./playing { Ear, lanes, lengths, notes, open_composer, stroke }
import ./speaker { Speaker }

with test_tabs, Speaker = Ear {}

const twinkle = "do do sol sol la la sol fa fa mi mi re re do"
const twinkle_words = "Twin-kle, twin-kle, lit-tle star, how I won-der what you are."

test "Undo brings back a note that was removed, and only then takes up the lane" {
  tab = open_composer()
  stroke(tab, "C3 D3")
  tab.click("Remove")
  expect tab.is_visible("13 gaps in 13 notes")
  tab.press("ctrl+z")
  expect notes(tab) == twinkle and lanes(tab) == "C3 D3"
  expect lengths(tab) == "2 2 2 2 2 2 4 2 2 2 2 2 2 4"
  tab.click("Undo")
  expect lanes(tab) == "" and tab.is_disabled("Undo")
  for _ in 0..2 { tab.click("Redo") }
  expect lanes(tab) == "C3 D3" and tab.is_visible("13 gaps in 13 notes")
}

test "Undo brings back a tune that was erased, and a new step ends Redo" {
  tab = open_composer()
  for button in ["New tune", "Erase", "Add re", "Add mi", "Undo", "Undo"] { tab.click(button) }
  expect notes(tab) == "" and tab.value("Words") == ""
  tab.click("Undo")
  expect notes(tab) == twinkle and tab.value("Words") == twinkle_words
  tab.click("Add la")
  expect notes(tab) == "{twinkle} la" and tab.is_disabled("Redo")
}

test "a spell of typing is one step, which can be undone under Build" {
  tab = open_composer()
  tab.type("Words", "Hel-lo there")
  for button in ["Add la", "Build", "Undo"] { tab.click(button) }
  expect notes(tab) == twinkle and tab.texts(css(".word"))[..4] == ["Hel-", "lo", "there", "sol"]
  tab.click("Undo")
  expect tab.texts(css(".word")).join(" ").replace("- ", "-") == twinkle_words
  expect tab.is_disabled("Undo")
}
