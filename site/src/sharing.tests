import test_tabs { BrowserTab, css, open_tab, role }

import ./playing { Ear, address_of, house, lanes, stroke, voices }
import ./speaker { Speaker }

with test_tabs, Speaker = Ear {}

// Builds a little on the green, and returns the address that Share gives for it.
fn shared_address(tab: BrowserTab) -> Text {
  tab.click("The Green")
  house(tab, "Hugo", "C3")
  tab.click("Compose")
  tab.type("Words", "Hel-lo ♪")
  tab.click("Share")
  link = tab.copied() else panic("nothing was copied")
  "/#{link.cut('#').1 else ""}"
}

test "a friend who opens the link gets the green and its tune" {
  friend = open_tab(shared_address(open_tab("/")), browser: "friend")
  expect address_of(friend, "Hugo") == "C3"
  expect friend.texts(css(".word"))[..4] == ["Hel-", "lo", "♪", "sol"]
  expect voices(friend).starts_with("Hugo gap Hugo gap") and not friend.address().has('#')
}

test "a friend's own green is replaced only if they agree" {
  address = shared_address(open_tab("/"))
  friend = open_tab("/", browser: "friend")
  friend.click("The Green")
  stroke(friend, "H2")
  friend.visit(address)
  friend.click("Cancel")
  expect lanes(friend) == "H2" and address_of(friend, "Hugo") == ""
  friend.visit(address)
  friend.click("Open it")
  expect lanes(friend) == "" and address_of(friend, "Hugo") == "C3"
}

test "so is a friend's own tune, though they've built nothing" {
  address = shared_address(open_tab("/"))
  friend = open_tab("/", browser: "friend")
  friend.click("The Green")
  friend.click("Compose")
  friend.type("Words", "Mine")
  friend.visit(address)
  friend.click("Cancel")
  expect friend.texts(css(".word"))[0] == "Mine" and address_of(friend, "Hugo") == ""
}

test "a damaged link says so" {
  tab = open_tab("/#green-eyJtYXAi")
  expect tab.has_text(css(".toast"), "damaged") and tab.is_visible(role(:heading, "Three Doors"))
}
