import codec
import test_tabs { BrowserTab, css, open_tab, role }

import ./playing {
  Ear, address_of, copied_address, house, lanes, notes, offer_link, open_saved, roses, stroke,
  trees, use_tool, voices, water,
}
import ./samples { brook, green_code, green_save, map_of }
import ./speaker { Speaker }

with test_tabs, Speaker = Ear {}

// Builds a little on the green, and returns the address that Share gives for it.
fn shared_address(tab: BrowserTab) -> Text {
  tab.click("The Green")
  house(tab, "Hugo", "C3")
  tab.click("Compose")
  tab.type("Words", "Hel-lo ♪")
  tab.click("Share")
  copied_address(tab)
}

test "a friend who opens a Share link gets the green and its tune" {
  friend = open_tab(shared_address(open_tab("/")), browser: "friend")
  expect address_of(friend, "Hugo") == "C3"
  expect friend.texts(css(".word"))[..4] == ["Hel-", "lo", "♪", "sol"]
  expect voices(friend).starts_with("Hugo gap Hugo gap") and not friend.address().has('#')
}

test "a friend's own green is replaced only if they agree" {
  address = shared_address(open_tab("/"))
  friend = open_tab("/", browser: "friend")
  friend.click("The Green")
  stroke(friend, "H2")
  friend.visit(address)
  friend.click("Cancel")
  expect lanes(friend) == "H2" and address_of(friend, "Hugo") == ""
  friend.visit(address)
  friend.click("Open it")
  expect lanes(friend) == "" and address_of(friend, "Hugo") == "C3"
}

test "a friend's own tune is replaced only if they agree, though they've built nothing" {
  address = shared_address(open_tab("/"))
  friend = open_tab("/", browser: "friend")
  friend.click("The Green")
  friend.click("Compose")
  friend.type("Words", "Mine")
  friend.visit(address)
  friend.click("Cancel")
  expect friend.texts(css(".word"))[0] == "Mine" and address_of(friend, "Hugo") == ""
}

// The green's lanes, notes and syllables.
fn summary(tab: BrowserTab) -> Text {
  "{lanes(tab)}: {notes(tab)}: {tab.texts(css(".word")).join(" ")}"
}

test "Undo brings back a green that a link has replaced, until a reload" {
  var mine = green_save("", "1")
  mine.composition.words = "Mine"
  tab = open_saved(mine)
  stroke(tab, "H2")
  tab.click("Verse 1")
  offer_link(tab, "+++", "5")
  expect tab.has_text(role(:dialog), "Undo brings your own back, until a reload.")
  tab.click("Open it")
  tab.click("Undo")
  expect summary(tab) == "H2: do: Mine"
  tab.click("Redo")
  expect summary(tab) == "A3 B3 C3: sol: sol"
  tab.click("Undo")
  tab.reload()
  expect summary(tab) == "H2: do: Mine" and tab.is_disabled("Undo") and tab.is_disabled("Redo")
}

test "a link is one step, and the steps before it can still be undone, in a verse too" {
  tab = open_saved(green_save("", "1"))
  stroke(tab, "H2")
  tab.click("Verse 1")
  stroke(tab, "F4")
  offer_link(tab, "+++", "5")
  tab.click("Open it")
  for earlier in ["H2: do: do", ": do: do"] {
    tab.click("Undo")
    expect summary(tab) == earlier
  }

  expect tab.is_disabled("Undo")
  tab.click("Verse 1")
  tab.click("Undo")
  expect lanes(tab) == ""
}

test "a second link doesn't throw Undo away, whatever became of the first" {
  answer = each("Open it", "Cancel")
  tab = open_saved(green_save("", "1"))
  stroke(tab, "H2")
  offer_link(tab, "+++", "5")
  tab.click(answer)
  offer_link(tab, "+", "6")
  tab.click("Open it")
  for _ in 0..3 { tab.press("ctrl+z") }
  expect summary(tab) == ": do: do"

  // Nor does this player's own link make a friend's page load afresh.
  tab.click("Share")
  expect tab.copied()?.contains("/#green-") == true
}

test "a link ends a spell of typing, though the player never left the field" {
  tab = open_saved(green_save("", "1"))
  tab.click("Compose")
  tab.type("Words", "Mine")
  offer_link(tab, "+++", "5")
  tab.click("Open it")
  tab.type("Words", "Ours")
  for earlier in ["A3 B3 C3: sol: sol", ": do: Mine", ": do: do"] {
    tab.click("Undo")
    expect summary(tab) == earlier
  }
}

test "a damaged link says so" {
  tab = open_tab("/#green-eyJtYXAi")
  expect tab.has_text(css(".toast"), "damaged") and tab.is_visible(role(:heading, "Three Doors"))
}

test "a link brings land, roses and a title in one step, and asks before it fells one tree" {
  tab = open_tab("/")
  for button in ["The Green", "Set"] { tab.click(button) }
  use_tool(tab, "Tree", "H6")
  tab.visit("/#green-{green_code(brook())}")
  tab.click("Open it")
  expect water(tab) == "D2 D3 D4 F4" and trees(tab) == "A1 K1 A7 K7"
  expect roses(tab) == "Ada" and tab.value("Title") == "The Brook"
  tab.click("Undo")
  expect water(tab) == "F4" and trees(tab) == "A1 K1 H6 A7 K7" and tab.value("Title") == ""
}

test "a link from before land could be shaped has the four trees and the pond, and no roses or title" {
  tab = open_saved(brook())
  packed = `{"map":"` + map_of(".a+") + `","composition":{"melody":"1","words":"O"}}`
  tab.visit("/#green-{codec.base64_url(packed)}")
  for button in ["Open it", "Set"] { tab.click(button) }
  expect water(tab) == "F4" and trees(tab) == "A1 K1 A7 K7" and address_of(tab, "Ada") == "B1"
  expect roses(tab) == "" and tab.value("Title") == ""
}
