// Opening and playing a friend's verse, and the shelf that keeps it.
import test_tabs { BrowserTab, css, open_tab, wait }

import ./playing {
  Ear, address_of, copied_address, heading, lanes, open_saved, point, read_save, roses, saved_text,
  shelf_rows, solve_brook, squares_of, stroke, use_tool, voices, water, write_save,
}
import ./progress { Progress }
import ./samples { brook, brook_code, green_code, green_save, shelf_save, verse_code }
import ./speaker { Speaker }
import ./verses { verses }

with test_tabs, Speaker = Ear {}

test "a friend finds the land and whoever has roses, and the others waiting" {
  tab = open_saved(brook())
  for button in ["Set", "Send as a verse"] { tab.click(button) }
  friend = open_tab(copied_address(tab), browser: "friend")
  expect heading(friend) == "The Brook" and not friend.address().has('#')
  expect water(friend) == "D2 D3 D4 F4" and lanes(friend) == ""
  expect squares_of(friend, ".cottage") == "B3" and roses(friend) == "Ada"
  expect friend.texts(css(".singer b")) == ["Ada", "Dov", "Hugo"]
  expect friend.texts(css(".singer small")) == ["lives here", "waiting", "waiting"]
  expect friend.texts(css(".tool")) == ["Lane 8 left", "Clear"]
  expect friend.texts(css(".word")) == ["Come", "o-", "ver", "here"]
  expect friend.is_visible("2 gaps in 4 notes")
  friend.click("Hint")
  expect squares_of(friend, ".chalk") == "F3" and friend.texts(css(".chalk text")) == ["Hugo"]

  friend.click("Clear")
  stroke(friend, "B3")
  expect address_of(friend, "Ada") == "B3" and friend.has_text(css(".toast"), "won’t move")
}

fn sing_through(tab: BrowserTab) -> Text {
  tab.click("Sing")
  wait(3s)
  verdict = tab.texts(css(".applause p")).join(" ")
  tab.click("Stay here")
  verdict
}

test "a friend's verse has its own village, record and history, and opens no other" {
  tab = open_tab("/#verse-{brook_code()}")
  solve_brook(tab)
  expect voices(tab) == "Hugo Ada Hugo Ada"
  expect sing_through(tab).ends_with("Sing it with 4 or fewer to earn a star.")
  stroke(tab, "J6")
  expect sing_through(tab).ends_with("This verse has its star for thrift.")
  tab.click("Start over")
  expect squares_of(tab, ".cottage") == "B3"
  tab.click("Undo")

  tab.reload()
  expect heading(tab) == "The Brook" and lanes(tab) == "B4 G6 H6 I6"
  expect tab.has_text(css(".onward"), "has its star") and tab.is_disabled("Verse 2")
  tab.click("The Green")
  expect water(tab) == "F4"
    and tab.is_disabled("Start over")
    and tab.is_visible("14 gaps in 14 notes")
}

test "a link that's written by hand with a gap in its plan is refused, and changes nothing" {
  tab = open_saved(shelf_save(1))
  before = saved_text(tab)
  forged = Progress { ..brook(), maps: green_save(".a++.h+d", "").maps }
  tab.visit("/#verse-{green_code(forged)}")
  expect tab.has_text(css(".toast"), "damaged") and heading(tab) == "Three Doors"
  expect saved_text(tab) == before
}

test "leaving for a verse that differs only in its title ends the song, and finishes neither" {
  var save = brook()
  save.roses = [:ada, :hugo]
  tab = open_tab("/")
  for title in ["One", "Two"] {
    save.composition.title = title
    tab.visit("/#verse-{verse_code(save)}")
    stroke(tab, "C3 E3")
  }

  tab.click("Sing")
  wait(500ms)
  save.composition.title = "One"
  tab.visit("/#verse-{verse_code(save)}")
  expect heading(tab) == "One" and Speaker.hush.calls.size == 1
  wait(3s)
  expect tab.count(css(".applause")) == 0 and tab.has_text(css(".onward"), "hear it through")
}

fn sing_to_shelf(tab: BrowserTab) {
  tab.click("Sing")
  wait(3s)
  tab.click(css(".applause .primary"))
  expect tab.count(css(".shelf")) == 1 and tab.count(css(".applause")) == 0
}

test "an empty shelf says how to set a verse" {
  tab = open_tab("/")
  for button in [each("Verse 1", "The Green"), "Friends' verses"] { tab.click(button) }
  expect tab.has_text(css(".shelf"), "Send as a verse")
}

test "the shelf keeps each verse apart, whatever its title, and opens one again as it was left" {
  set_time_limit(120s)
  tab = open_tab("/#verse-{brook_code()}")
  tab.set_frame_rate(4)
  solve_brook(tab)
  sing_to_shelf(tab)
  expect shelf_rows(tab) == ["The Brook 4 notes, sung"]
  stroke(tab, "J6")
  sing_to_shelf(tab)
  tab.visit("/#verse-{brook_code()}")
  expect tab.count(css(".shelf")) == 0 and lanes(tab) == "B4 G6 H6 I6" and tab.is_enabled("Undo")
  expect shelf_rows(tab) == ["The Brook 4 notes, sung, with a star"]

  setter = open_saved(brook(), browser: "setter")
  setter.click("Set")
  use_tool(setter, "Roses", "F3")
  setter.click("Send as a verse")
  tab.visit(copied_address(setter))
  use_tool(tab, "Clear", "F3")
  expect address_of(tab, "Hugo") == "F3" and tab.is_disabled("Undo")

  for title in ["Three Doors", "The Green"] {
    setter.type("Title", title)
    setter.click("Send as a verse")
    tab.visit(copied_address(setter))
    stroke(tab, "C3 E3")
    sing_to_shelf(tab)
  }

  expect shelf_rows(tab) == [
    "The Brook 4 notes, sung, with a star", "The Brook 4 notes, not yet sung",
    "Three Doors 4 notes, sung, with a star", "The Green 4 notes, sung, with a star",
  ]

  tab.click("Verse 1")
  expect tab.is_disabled("Start over") and tab.is_disabled("Undo") and tab.is_disabled("Verse 2")
  tab.click("The Green")
  expect tab.is_disabled("Start over") and tab.is_disabled("Undo") and water(tab) == "F4"
  expect tab.is_visible("14 gaps in 14 notes")
  for button in ["Friends' verses", "Open 1. The Brook"] { tab.click(button) }
  expect heading(tab) == "The Brook" and lanes(tab) == "B4 G6 H6 I6"
}

test "a full shelf refuses a new verse, until one is removed with all that was made of it" {
  set_time_limit(120s)
  tab = open_saved(shelf_save(20))
  tab.set_frame_rate(4)
  before = saved_text(tab)
  tab.visit("/#verse-{brook_code("One more")}")
  expect tab.has_text(css(".toast"), "The shelf is full") and saved_text(tab) == before

  fifth = "/#verse-{brook_code("Brook 5")}"
  tab.visit(fifth)
  other = open_tab(fifth)
  solve_brook(tab)
  sing_to_shelf(tab)
  for button in ["Remove 5. Brook 5", "Cancel"] { tab.click(button) }
  expect heading(tab) == "Brook 5" and heading(other) == "Brook 5"

  other.click("Dov")
  for button in ["Remove 5. Brook 5", "Remove it"] { tab.click(button) }
  expect shelf_rows(tab).size == 19
    and heading(tab) == "Three Doors"
    and heading(other) == "Three Doors"
  expect other.attribute("Lane", "aria-pressed") == "true"

  tab.visit(fifth)
  expect shelf_rows(tab)[19] == "Brook 5 4 notes, not yet sung" and heading(other) == "Three Doors"
  expect tab.is_disabled("Start over") and tab.is_disabled("Undo")
}

test "removing the open verse ends its song, in any tab, and removing another doesn't" {
  tab = open_saved(Progress { ..shelf_save(2), last_opened: "friend 2" })
  remover = if each(true, false) { tab } else { open_tab("/") }
  stroke(tab, "C3")
  tab.click("Sing")
  for button in ["Friends' verses", "Remove 1. Brook 1", "Remove it"] { remover.click(button) }
  expect Speaker.hush.calls.is_empty() and heading(tab) == "Brook 2" and lanes(tab) == "C3"
  for button in ["Remove 1. Brook 2", "Remove it"] { remover.click(button) }
  expect Speaker.hush.calls.size == 1
}

// What this tab is in the middle of, or does next.
type Doing = dragging | carrying | singing | undoing | starting_over

test "whatever is going on as another tab removes the verse, nothing of it is saved anywhere" {
  set_time_limit(120s)
  doing = Doing.all[each(0..Doing.all.size)]
  var save = Progress { ..shelf_save(1), last_opened: "friend 1" }
  tab = open_saved(save)
  tab.set_frame_rate(4)
  solve_brook(tab)
  if doing == :singing { tab.click("Sing") }
  if doing is :dragging | :carrying {
    point(tab, if doing == :carrying { "B5" } else { "C4" })
    tab.pointer_down()
    point(tab, "C5")
  }

  save.remove("friend 1")
  write_save(tab, save, is_heard: each(true, false))
  match doing {
    :dragging | :carrying => {
      for square in ["G5", "G3"] { point(tab, square) }
      tab.pointer_up()
    }
    :singing => wait(3s)
    :undoing => tab.press("ctrl+z")
    :starting_over => if tab.is_enabled("Start over") { tab.click("Start over") }
  }

  expect heading(tab) == "Three Doors" and tab.count(css(".applause")) == 0
  expect read_save(tab) == Progress { ..save, last_opened: verses[0].id }
}

test "a reload returns each tab to its own verse" {
  tab = open_tab("/#verse-{brook_code("One")}")
  untouched = open_tab("/")
  other = open_tab("/#verse-{brook_code("Two")}")
  for reloaded in [tab, untouched, other] { reloaded.reload() }
  expect heading(tab) == "One" and heading(untouched) == "One" and heading(other) == "Two"
}

test "if the verse that was open is damaged in the save, the first opens, and the green is kept" {
  var save = Progress { ..brook(), last_opened: "friend 1" }
  save.shelf.codes["friend 1"] = "nonsense"
  tab = open_saved(save)
  expect heading(tab) == "Three Doors" and shelf_rows(tab).is_empty()
  tab.click("The Green")
  expect lanes(tab) == "C3 D3 E3 G3"
}

test "a verse can be removed and another opened by keyboard" {
  tab = open_saved(shelf_save(2))
  tab.focus("Friends' verses")
  for key in ["enter", "tab", "tab", "enter"] { tab.press(key) }
  tab.press_in("Remove it", "enter")
  for key in ["tab", "enter"] { tab.press(key) }
  expect heading(tab) == "Brook 2" and shelf_rows(tab).size == 1
}
