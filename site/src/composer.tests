import test_tabs { BrowserTab, css, role, wait }

import ./playing { Ear, address_of, house, lanes, notes, open_composer, open_saved, stroke, voices }
import ./samples { green_save, plain_brook }

with test_tabs, Speaker = Ear {}

fn open_blank_tune() -> BrowserTab {
  tab = open_composer()
  tab.click("New tune")
  tab.click("Erase")
  tab
}

test "a tune of one's own is written, kept and sung" {
  tab = open_blank_tune()
  for note in ["sol", "la", "la", "ti"] { tab.click("Add {note}") }
  tab.click("Remove")
  tab.type("Words", "Hel-lo")
  tab.reload()
  expect tab.texts(css(".score .pip")) == ["sol", "la", "la"]
  expect tab.texts(css(".word")) == ["Hel-", "lo", "la"]

  house(tab, "Finn", "C3")
  house(tab, "Edie", "E3")
  stroke(tab, "D3")
  expect voices(tab) == "Finn Edie Finn"
  tab.click("Sing")
  wait(3s)
  expect tab.count(role(:dialog)) == 0 and tab.is_disabled("Verse 2")
}

test "an empty tune can't be sung, and says what to do" {
  tab = open_blank_tune()
  expect tab.is_disabled("Sing") and tab.is_disabled("Remove") and tab.is_disabled("Longer")
  expect tab.is_visible("There’s no tune yet. Add some notes under Compose.")
  tab.press("s")
  expect tab.is_visible("Sing")
}

test "shortening the tune while it plays stops it" {
  tab = open_blank_tune()
  tab.click("Add do")
  tab.click("Add re")
  tab.click("Sing")
  wait(800ms)
  expect tab.texts(css(".now .word")) == ["re"]
  tab.click("Remove")
  expect tab.is_visible("Sing") and tab.count(css(".now")) == 0
}

test "typing at the start of long Russian words leaves their end alone" {
  words = "да ".repeat(118) + "конец"
  var save = green_save("", "1")
  save.composition.words = copy words
  tab = open_saved(save)
  tab.click("Compose")
  tab.press_in("Words", "ctrl+home")
  tab.press("o")
  tab.reload()
  tab.click("Compose")
  expect tab.value("Words") == "o{words}"
}

fn remarks(tab: BrowserTab) -> Text { tab.texts(css(".remark")).join(" ").trim() }

test "syllables that have no note are counted, and kept until they get one" {
  tab = open_composer()
  expect remarks(tab) == ""
  tab.type("Words", tab.value("Words") + " Up a-bove")
  for remark in [
    "3 syllables have no note.",
    "2 syllables have no note.",
    "1 syllable has no note.",
  ] {
    expect remarks(tab) == remark
    tab.click("Add sol")
  }

  expect remarks(tab) == "" and tab.texts(css(".word")).last() == "bove"
  tab.click("Add sol")
  expect remarks(tab) == ""
}

test "a tune says that it's full at 64 notes, and not before" {
  var save = green_save("", "1 ".repeat(63))
  save.composition.words = "la ".repeat(66)
  tab = open_saved(save)
  tab.click("Compose")
  expect remarks(tab) == "3 syllables have no note."
  tab.click("Add re")
  expect remarks(tab) == "The tune is full, at 64 notes. 2 syllables have no note."
  expect tab.is_disabled("Add re")
  tab.click("Remove")
  expect remarks(tab) == "3 syllables have no note." and tab.is_enabled("Add re")
}

test "New tune asks first, and erases the tune but not the village" {
  tab = open_saved(plain_brook())
  for button in ["Compose", "New tune", "Cancel"] { tab.click(button) }
  expect notes(tab) == "do do sol mi" and tab.is_disabled("Undo")
  for button in ["New tune", "Erase"] { tab.click(button) }
  expect tab.texts(css(".tally")) == ["No notes"] and lanes(tab) == "C3 D3 E3 G3"
  expect ["Ada", "Hugo", "Dov"].map(name => address_of(tab, name)) == ["B3", "F3", "H3"]
}
