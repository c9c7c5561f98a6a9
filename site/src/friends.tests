import test_tabs { BrowserTab, css, open_tab, wait }

import ./playing {
  Ear, address_of, brook, brook_code, copied_address, heading, lanes, open_saved, solve_brook,
  stroke, use_tool, water,
}
import ./speaker { Speaker }

with test_tabs, Speaker = Ear {}

fn listing(tab: BrowserTab) -> List<Text> {
  if tab.count(css(".shelf")) == 0 { tab.click("Friends' verses") }
  rows = tab.texts(css(".shelf .about"))
  tab.click("Back to the village")
  rows
}

fn sing_to_shelf(tab: BrowserTab) {
  tab.click("Sing")
  wait(3s)
  tab.click(css(".applause .primary"))
  expect tab.count(css(".shelf")) == 1 and tab.count(css(".applause")) == 0
}

test "an empty shelf says how to set a verse" {
  tab = open_tab("/")
  for button in [each("Verse 1", "The Green"), "Friends' verses"] { tab.click(button) }
  expect tab.has_text(css(".shelf"), "Send as a verse")
}

test "the shelf keeps each verse apart, whatever its title, and opens one again as it was left" {
  set_time_limit(120s)
  tab = open_tab("/#verse-{brook_code()}")
  tab.set_frame_rate(4)
  solve_brook(tab)
  sing_to_shelf(tab)
  expect listing(tab) == ["The Brook 4 notes, sung"]
  stroke(tab, "J6")
  sing_to_shelf(tab)
  tab.visit("/#verse-{brook_code()}")
  expect tab.count(css(".shelf")) == 0 and lanes(tab) == "B4 G6 H6 I6" and tab.is_enabled("Undo")
  expect listing(tab) == ["The Brook 4 notes, sung, with a star"]

  setter = open_saved(brook(), browser: "setter")
  setter.click("Set")
  use_tool(setter, "Roses", "F3")
  setter.click("Send as a verse")
  tab.visit(copied_address(setter))
  use_tool(tab, "Clear", "F3")
  expect address_of(tab, "Hugo") == "F3" and tab.is_disabled("Undo")

  for title in ["Three Doors", "The Green"] {
    setter.type("Title", title)
    setter.click("Send as a verse")
    tab.visit(copied_address(setter))
    stroke(tab, "C3 E3")
    sing_to_shelf(tab)
  }

  expect listing(tab) == [
    "The Brook 4 notes, sung, with a star", "The Brook 4 notes, not yet sung",
    "Three Doors 4 notes, sung, with a star", "The Green 4 notes, sung, with a star",
  ]

  tab.click("Verse 1")
  expect tab.is_disabled("Start over") and tab.is_disabled("Undo") and tab.is_disabled("Verse 2")
  tab.click("The Green")
  expect tab.is_disabled("Start over") and tab.is_disabled("Undo") and water(tab) == "F4"
  expect tab.is_visible("14 gaps in 14 notes")
  for button in ["Friends' verses", "Open 1. The Brook"] { tab.click(button) }
  expect heading(tab) == "The Brook" and lanes(tab) == "B4 G6 H6 I6"
}
