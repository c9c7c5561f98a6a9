import test_tabs { css, open_tab }

import ./playing { house, open_saved, stroke, voices }
import ./samples { planned_save, unlocked_save }

with test_tabs

test "the score shows the words, the notes, and the gaps that Ada leaves alone" {
  tab = open_tab("/")
  expect tab.texts(css(".word")).join(" ") == "Who lives here? Come and sing."
  expect tab.texts(css(".score .pip")).join(" ") == "mi re do mi re do"
  expect voices(tab) == "Ada gap Ada gap gap Ada"
  expect tab.texts(css(".tally")) == ["3 gaps in 6 notes"]
  expect tab.count(css(".fireflies span")) == 15
}

test "the first gap is explained, or whichever is asked about" {
  tab = open_tab("/")
  expect tab.texts(css(".missing h3")) == ["Who could sing “lives” on re?"]
  expect tab.texts(css(".missing li")) == ["Bram has no cottage yet.", "Cleo has no cottage yet."]
  tab.click("4. Come on mi, a gap")
  expect tab.texts(css(".missing li"))
    == ["Ada has just sung, and needs a breath.", "Cleo has no cottage yet."]
}

test "the gaps close as neighbors come within earshot" {
  tab = open_tab("/")
  house(tab, "Bram", "J4")
  stroke(tab, "F4 I4")
  expect voices(tab) == "Ada gap Ada gap gap Ada"
  expect tab.texts(css(".missing li"))[0] == "Bram can’t hear Ada, who has the tune."

  house(tab, "Bram", "I4")
  expect voices(tab) == "Ada Bram Ada gap Bram Ada"
  expect tab.texts(css(".tally")) == ["1 gap in 6 notes"]

  house(tab, "Cleo", "G3")
  expect voices(tab) == "Ada Bram Ada Cleo Bram Ada"
  expect tab.texts(css(".tally")) == ["No gaps!"] and tab.count(css(".missing")) == 0
}

test "a gap before the tune has begun says who couldn't hand it on" {
  tab = open_saved(planned_save(2))
  tab.click("Start over")
  house(tab, "Lark", "J6")
  house(tab, "Greta", "H4")
  stroke(tab, "I6 I5 H5")
  expect voices(tab) == "gap gap gap Greta Kit Lark gap Kit Greta Lark gap"
  expect tab.texts(css(".missing li"))
    == ["Bram can’t be heard by Greta, who sings next.", "Hugo has no cottage yet."]
}

test "a gap is explained while its tune is being written" {
  tab = open_tab("/")
  tab.click("The Green")
  tab.click("Compose")
  tab.click("3. twin- on sol, a gap")
  expect tab.texts(css(".missing h3")) == ["Who could sing “twin-” on sol?"]
}

test "on any screen, a click on a gap brings its whole explanation into sight" {
  set_time_limit(120s)
  (width, height) = each((1280, 800), (1024, 700), (390, 800), (390, 700), (360, 600), (800, 360))
  tab = open_saved(unlocked_save())
  tab.resize(width, height)
  for screen in ["Verse 1", "Verse 7", "The Green", "Compose"] {
    tab.click(screen)
    tab.click(css(".score li:nth-child(2) .gap"))
    answer = tab.bounding_box(css(".missing"))

    // On a narrow screen the panel has no box, and it's the page that scrolls.
    panel = tab.bounding_box(css(if width > 860 { "aside" } else { "main" }))

    // Scrolling goes by whole pixels.
    expect answer.y + 1.0 >= max(panel.y, 0.0)
    expect answer.y + answer.height - 1.0 <= min(panel.y + panel.height, F64(height))
    expect not answer.overlaps(tab.bounding_box(css(".stage")))
  }
}
