import test_tabs { css, open_tab, role, wait }

import ./playing {
  Ear, address_of, house, lanes, open_saved, open_saved_text, solve_first_verse, stroke, voices,
}
import ./samples { plain_brook, planned_save, verse_code }
import ./speaker { Speaker }

with test_tabs, Speaker = Ear {}

test "a verse that's sung whole brings a longer tune" {
  tab = open_tab("/")
  solve_first_verse(tab)
  expect tab.is_disabled("Verse 2")
  tab.click("Sing")
  wait(4s)
  expect tab.texts(css(".applause blockquote")) == ["Who lives here? Come and sing."]
  expect tab.texts(css("nav button"))[..2] == ["1 ★", "2"]

  tab.click(css(".applause .primary"))
  expect tab.texts(css("aside h2")) == ["The Millpond"] and tab.count(css(".score li")) == 11
  expect lanes(tab) == "" and tab.is_disabled("Verse 3")
}

test "a song with gaps, or on the bells, or cut short, doesn't finish the verse" {
  tab = open_tab("/")
  tab.click("Sing")
  wait(4s)
  solve_first_verse(tab)
  tab.click("Hear the tune")
  wait(4s)
  tab.click("Sing")
  wait(3s)
  tab.click("Stop")
  wait(4s)
  expect tab.is_disabled("Verse 2") and tab.count(role(:dialog)) == 0
}

test "a single gap is enough to leave a verse unfinished" {
  tab = open_tab("/")
  house(tab, "Bram", "G4")
  stroke(tab, "F4")
  expect tab.texts(css(".tally")) == ["1 gap in 6 notes"]
  tab.click("Sing")
  wait(4s)
  expect tab.is_visible("Sing") and tab.is_disabled("Verse 2") and tab.count(role(:dialog)) == 0
}

test "the star is for using no more lane than the plan" {
  tab = open_tab("/")
  solve_first_verse(tab)
  stroke(tab, "H4")
  tab.click("Sing")
  wait(4s)
  expect tab.texts(css(".applause p"))
    == ["You’ve laid 3 squares of lane. Sing it with 2 or fewer to earn a star."]
  tab.click("Stay here")
  expect tab.count(css(".star")) == 0

  stroke(tab, "H4")
  tab.click("Sing")
  wait(4s)
  expect tab.count(css(".star")) == 1
}

test "each verse's village is kept, through a reload and in another tab" {
  tab = open_tab("/")
  solve_first_verse(tab)
  tab.click("Sing")
  wait(4s)
  tab.click(css(".applause .primary"))
  house(tab, "Hugo", "B4")
  tab.reload()
  expect address_of(tab, "Hugo") == "B4"

  other = open_tab("/")
  other.click("Verse 1")
  expect lanes(other) == "F4 G4"
  stroke(other, "H4")
  stroke(tab, "C4")
  tab.click("Verse 1")
  expect lanes(tab) == "F4 G4 H4"
}

test "a save that's damaged, or breaks the rules, gives a fresh village" {
  all_lanes = "+".repeat(77)
  save = each("nonsense", `{"last_opened":"Echo Hill","maps":{"Three Doors":"` + all_lanes + `"}}`)
  tab = open_saved_text(save)
  expect lanes(tab) == "" and address_of(tab, "Ada") == "E4"
}

test "the game can be played when nothing can be saved" {
  tab = open_tab("/")
  tab.set_storage_full(true)
  solve_first_verse(tab)
  expect tab.is_visible("No gaps!")
  tab.click("Undo")
  expect lanes(tab) == "" and address_of(tab, "Cleo") == "G5"
}

test "a verse's hints, undo steps and singer in hand don't follow to another" {
  tab = open_saved(planned_save(2))
  tab.click("Start over")
  tab.click("Hint")
  tab.click("Hugo")
  tab.click("The Green")
  expect tab.is_disabled("Undo") and tab.attribute("Lane", "aria-pressed") == "true"
  tab.click("Verse 2")
  expect tab.count(css(".chalk")) == 0
}

test "a verse's tip gives its title and length, or says how to open it" {
  tab = open_tab("/")
  expect tab.attribute("Verse 1", "data-tip") == "Three Doors, 6 notes"
  expect tab.attribute("Verse 2", "data-tip") == "Sing verse 1 whole to open this one"
}

test "the applause shows only those who sang, and after a friend's verse it leads to the shelf" {
  tab = open_tab("/#verse-{verse_code(plain_brook())}")
  for (name, square) in [("Ada", "B3"), ("Hugo", "D3"), ("Dov", "H6")] { house(tab, name, square) }
  stroke(tab, "C3")
  expect voices(tab) == "Hugo Ada Hugo Ada" and address_of(tab, "Dov") == "H6"
  tab.click("Sing")
  wait(3s)
  expect tab.count(css(".applause .portrait")) == 2
  expect tab.texts(css(".applause p"))
    == ["You’ve laid 1 square of lane. This verse has its star for thrift."]
  tab.click(css(".applause button", text: "To the shelf"))
  expect tab.is_visible("1 of 20 places taken, oldest first.")
}
