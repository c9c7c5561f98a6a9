import test_tabs { BrowserTab, css, open_tab, wait }

import ./playing {
  Ear, address_of, copied_address, heading, lanes, open_saved, roses, saved_text, solve_brook,
  squares_of, stroke, voices, water,
}
import ./progress { Progress }
import ./samples { brook, brook_code, green_code, green_save, shelf_save, verse_code }
import ./speaker { Speaker }

with test_tabs, Speaker = Ear {}

test "a title takes 30 letters, and outlasts Start over, New tune and a reload" {
  tab = open_saved(brook())
  tab.click("Set")
  tab.type("Title", "W".repeat(29))
  for key in ["s", "t"] { tab.press_in("Title", key) }
  for button in ["Start over", "Compose", "New tune", "Erase"] { tab.click(button) }
  tab.reload()
  tab.click("Set")
  expect tab.value("Title") == "W".repeat(29) + "s"
}

test "a friend finds the land and whoever has roses, and the others waiting" {
  tab = open_saved(brook())
  for button in ["Set", "Send as a verse"] { tab.click(button) }
  friend = open_tab(copied_address(tab), browser: "friend")
  expect heading(friend) == "The Brook" and not friend.address().has('#')
  expect water(friend) == "D2 D3 D4 F4" and lanes(friend) == ""
  expect squares_of(friend, ".cottage") == "B3" and roses(friend) == "Ada"
  expect friend.texts(css(".singer b")) == ["Ada", "Dov", "Hugo"]
  expect friend.texts(css(".singer small")) == ["lives here", "waiting", "waiting"]
  expect friend.texts(css(".tool")) == ["Lane 8 left", "Clear"]
  expect friend.texts(css(".word")) == ["Come", "o-", "ver", "here"]
  expect friend.is_visible("2 gaps in 4 notes")
  friend.click("Hint")
  expect squares_of(friend, ".chalk") == "F3" and friend.texts(css(".chalk text")) == ["Hugo"]

  friend.click("Clear")
  stroke(friend, "B3")
  expect address_of(friend, "Ada") == "B3" and friend.has_text(css(".toast"), "won’t move")
}

fn sing_through(tab: BrowserTab) -> Text {
  tab.click("Sing")
  wait(3s)
  verdict = tab.texts(css(".applause p")).join(" ")
  tab.click("Stay here")
  verdict
}

test "a friend's verse has its own village, record and history, and opens no other" {
  tab = open_tab("/#verse-{brook_code()}")
  solve_brook(tab)
  expect voices(tab) == "Hugo Ada Hugo Ada"
  expect sing_through(tab).ends_with("Sing it with 4 or fewer to earn a star.")
  stroke(tab, "J6")
  expect sing_through(tab).ends_with("This verse has its star for thrift.")
  tab.click("Start over")
  expect squares_of(tab, ".cottage") == "B3"
  tab.click("Undo")

  tab.reload()
  expect heading(tab) == "The Brook" and lanes(tab) == "B4 G6 H6 I6"
  expect tab.has_text(css(".onward"), "has its star") and tab.is_disabled("Verse 2")
  tab.click("The Green")
  expect water(tab) == "F4"
    and tab.is_disabled("Start over")
    and tab.is_visible("14 gaps in 14 notes")
}

test "Send is dim while there's a gap or only one note, and says which" {
  tab = open_saved(brook())
  stroke(tab, "E3")
  tab.click("Set")
  expect voices(tab) == "Hugo gap Hugo Dov" and tab.is_disabled("Send as a verse")
  expect tab.has_text(css("#sending"), "There’s a gap")
  for button in ["Undo", "Compose", "Remove", "Remove", "Set"] { tab.click(button) }
  expect tab.is_enabled("Send as a verse")
  for button in ["Compose", "Remove", "Set"] { tab.click(button) }
  expect tab.is_disabled("Send as a verse") and tab.has_text(css("#sending"), "at least two notes")
}

test "a link that's written by hand with a gap in its plan is refused, and changes nothing" {
  tab = open_saved(shelf_save(1))
  before = saved_text(tab)
  forged = Progress { ..brook(), maps: green_save(".a++.h+d", "").maps }
  tab.visit("/#verse-{green_code(forged)}")
  expect tab.has_text(css(".toast"), "damaged") and heading(tab) == "Three Doors"
  expect saved_text(tab) == before
}

test "leaving for a verse that differs only in its title ends the song, and finishes neither" {
  var save = brook()
  save.roses = [:ada, :hugo]
  tab = open_tab("/")
  for title in ["One", "Two"] {
    save.composition.title = title
    tab.visit("/#verse-{verse_code(save)}")
    stroke(tab, "C3 E3")
  }

  tab.click("Sing")
  wait(500ms)
  save.composition.title = "One"
  tab.visit("/#verse-{verse_code(save)}")
  expect heading(tab) == "One" and Speaker.hush.calls.size == 1
  wait(3s)
  expect tab.count(css(".applause")) == 0 and tab.has_text(css(".onward"), "hear it through")
}
