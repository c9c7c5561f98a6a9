import test_tabs { BrowserTab, css, open_tab, role, wait }

import ./playing { Ear, green_save, house, open_saved, stroke, voices }

with test_tabs, Speaker = Ear {}

fn open_blank_tune() -> BrowserTab {
  tab = open_tab("/")
  tab.click("The Green")
  tab.click("Compose")
  tab.click("New tune")
  tab.click("Erase")
  tab
}

test "a tune of one's own is written, kept and sung" {
  tab = open_blank_tune()
  for note in ["sol", "la", "la", "ti"] { tab.click("Add {note}") }
  tab.click("Remove")
  tab.type("Words", "Hel-lo")
  tab.reload()
  expect tab.texts(css(".score .pip")) == ["sol", "la", "la"]
  expect tab.texts(css(".word")) == ["Hel-", "lo", "la"]

  house(tab, "Finn", "C3")
  house(tab, "Edie", "E3")
  stroke(tab, "D3")
  expect voices(tab) == "Finn Edie Finn"
  tab.click("Sing")
  wait(3s)
  expect tab.count(role(:dialog)) == 0 and tab.is_disabled("Verse 2")
}

test "an empty tune can't be sung, and says what to do" {
  tab = open_blank_tune()
  expect tab.is_disabled("Sing") and tab.is_disabled("Remove") and tab.is_disabled("Longer")
  expect tab.is_visible("There’s no tune yet. Add some notes under Compose.")
  tab.press("s")
  expect tab.is_visible("Sing")
}

test "shortening the tune while it plays stops it" {
  tab = open_blank_tune()
  tab.click("Add do")
  tab.click("Add re")
  tab.click("Sing")
  wait(800ms)
  expect tab.texts(css(".now .word")) == ["re"]
  tab.click("Remove")
  expect tab.is_visible("Sing") and tab.count(css(".now")) == 0
}

test "typing at the start of long Russian words leaves their end alone" {
  words = "да ".repeat(118) + "конец"
  var save = green_save("", "1")
  save.composition.words = copy words
  tab = open_saved(save)
  tab.click("Compose")
  tab.press_in("Words", "ctrl+home")
  tab.press("o")
  tab.reload()
  tab.click("Compose")
  expect tab.value("Words") == "o{words}"
}
