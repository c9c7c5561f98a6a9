import test_tabs { BrowserTab, css, open_tab, wait }

import ./playing {
  Ear, address_of, copied_address, erase_save, heading, lanes, open_saved, point, read_save,
  saved_text, solve_brook, stroke, use_tool, water, write_save,
}
import ./progress { Progress }
import ./samples { brook, brook_code, brook_received, shelf_save, shelf_titles }
import ./speaker { Speaker }
import ./verses { green, verses }

with test_tabs, Speaker = Ear {}

fn listing(tab: BrowserTab) -> List<Text> {
  if tab.count(css(".shelf")) == 0 { tab.click("Friends' verses") }
  rows = tab.texts(css(".shelf .about"))
  tab.click("Back to the village")
  rows
}

fn sing_to_shelf(tab: BrowserTab) {
  tab.click("Sing")
  wait(3s)
  tab.click(css(".applause .primary"))
  expect tab.count(css(".shelf")) == 1 and tab.count(css(".applause")) == 0
}

test "an empty shelf says how to set a verse" {
  tab = open_tab("/")
  for button in [each("Verse 1", "The Green"), "Friends' verses"] { tab.click(button) }
  expect tab.has_text(css(".shelf"), "Send as a verse")
}

test "the shelf keeps each verse apart, whatever its title, and opens one again as it was left" {
  set_time_limit(120s)
  tab = open_tab("/#verse-{brook_code()}")
  tab.set_frame_rate(4)
  solve_brook(tab)
  sing_to_shelf(tab)
  expect listing(tab) == ["The Brook 4 notes, sung"]
  stroke(tab, "J6")
  sing_to_shelf(tab)
  tab.visit("/#verse-{brook_code()}")
  expect tab.count(css(".shelf")) == 0 and lanes(tab) == "B4 G6 H6 I6" and tab.is_enabled("Undo")
  expect listing(tab) == ["The Brook 4 notes, sung, with a star"]

  setter = open_saved(brook(), browser: "setter")
  setter.click("Set")
  use_tool(setter, "Roses", "F3")
  setter.click("Send as a verse")
  tab.visit(copied_address(setter))
  use_tool(tab, "Clear", "F3")
  expect address_of(tab, "Hugo") == "F3" and tab.is_disabled("Undo")

  for title in ["Three Doors", "The Green"] {
    setter.type("Title", title)
    setter.click("Send as a verse")
    tab.visit(copied_address(setter))
    stroke(tab, "C3 E3")
    sing_to_shelf(tab)
  }

  expect listing(tab) == [
    "The Brook 4 notes, sung, with a star", "The Brook 4 notes, not yet sung",
    "Three Doors 4 notes, sung, with a star", "The Green 4 notes, sung, with a star",
  ]

  tab.click("Verse 1")
  expect tab.is_disabled("Start over") and tab.is_disabled("Undo") and tab.is_disabled("Verse 2")
  tab.click("The Green")
  expect tab.is_disabled("Start over") and tab.is_disabled("Undo") and water(tab) == "F4"
  expect tab.is_visible("14 gaps in 14 notes")
  for button in ["Friends' verses", "Open 1. The Brook"] { tab.click(button) }
  expect heading(tab) == "The Brook" and lanes(tab) == "B4 G6 H6 I6"
}

test "a full shelf refuses a new verse, until one is removed with all that was made of it" {
  set_time_limit(120s)
  tab = open_saved(shelf_save(20))
  tab.set_frame_rate(4)
  before = saved_text(tab)
  tab.visit("/#verse-{brook_code("One more")}")
  expect tab.has_text(css(".toast"), "The shelf is full") and saved_text(tab) == before

  fifth = "/#verse-{brook_code("Brook 5")}"
  tab.visit(fifth)
  other = open_tab(fifth)
  solve_brook(tab)
  sing_to_shelf(tab)
  for button in ["Remove 5. Brook 5", "Cancel"] { tab.click(button) }
  expect heading(tab) == "Brook 5" and heading(other) == "Brook 5"

  other.click("Dov")
  for button in ["Remove 5. Brook 5", "Remove it"] { tab.click(button) }
  expect listing(tab).size == 19
    and heading(tab) == "Three Doors"
    and heading(other) == "Three Doors"
  expect other.attribute("Lane", "aria-pressed") == "true"

  tab.visit(fifth)
  expect listing(tab)[19] == "Brook 5 4 notes, not yet sung" and heading(other) == "Three Doors"
  expect tab.is_disabled("Start over") and tab.is_disabled("Undo")
}

test "removing the open verse ends its song, in any tab, and removing another doesn't" {
  tab = open_saved(Progress { ..shelf_save(2), last_opened: "friend 2" })
  remover = if each(true, false) { tab } else { open_tab("/") }
  stroke(tab, "C3")
  tab.click("Sing")
  for button in ["Friends' verses", "Remove 1. Brook 1", "Remove it"] { remover.click(button) }
  expect Speaker.hush.calls.is_empty() and heading(tab) == "Brook 2" and lanes(tab) == "C3"
  for button in ["Remove 1. Brook 2", "Remove it"] { remover.click(button) }
  expect Speaker.hush.calls.size == 1
}

// What this tab is in the middle of, or does next.
type Doing = dragging | carrying | singing | undoing | starting_over

test "whatever is going on as another tab removes the verse, nothing of it is saved anywhere" {
  set_time_limit(120s)
  doing = Doing.all[each(0..Doing.all.size)]
  var save = Progress { ..shelf_save(1), last_opened: "friend 1" }
  tab = open_saved(save)
  tab.set_frame_rate(4)
  solve_brook(tab)
  if doing == :singing { tab.click("Sing") }
  if doing is :dragging | :carrying {
    point(tab, if doing == :carrying { "B5" } else { "C4" })
    tab.pointer_down()
    point(tab, "C5")
  }

  save.remove("friend 1")
  write_save(tab, save, is_heard: each(true, false))
  match doing {
    :dragging | :carrying => {
      for square in ["G5", "G3"] { point(tab, square) }
      tab.pointer_up()
    }
    :singing => wait(3s)
    :undoing => tab.press("ctrl+z")
    :starting_over => if tab.is_enabled("Start over") { tab.click("Start over") }
  }

  expect heading(tab) == "Three Doors" and tab.count(css(".applause")) == 0
  expect read_save(tab) == Progress { ..save, last_opened: verses[0].id }
}

// What another tab saves, in the moment before it hears that this one has opened a link.
type Rival = another_link | the_same_link | both_links | a_step | a_removal

fn saved_by(rival: Rival, take save: Progress) -> Progress {
  titles: List<Text> = match rival {
    :another_link => ["Theirs"]
    :the_same_link => ["Mine"]
    :both_links => ["Theirs", "Mine"]
    :a_step | :a_removal => []
  }

  for title in titles {
    save.last_opened = save.shelve(brook_received(title)) catch _ { break }
  }

  if rival == :a_step { save.composition.words = "Changed" }
  if rival == :a_removal { save.remove("friend 1") }
  save
}

test "whatever is saved over a link's verse, it's kept or refused aloud, and costs nothing else" {
  set_time_limit(180s)
  before = Progress { ..shelf_save(each(1, 19)), last_opened: green.id }
  theirs = saved_by(Rival.all[each(0..Rival.all.size)], before)
  tab = open_saved(before)
  tab.visit("/#verse-{brook_code("Mine")}")
  expect heading(tab) == "Mine"
  write_save(tab, theirs)

  var wanted = shelf_titles(theirs)
  if wanted.size < 20 and not wanted.has("Mine") { wanted.push("Mine") }
  expect shelf_titles(read_save(tab)) == wanted and read_save(tab).composition == theirs.composition
  expect tab.count(css(".toast"), showing: "The shelf is full")
    == if wanted.has("Mine") { 0 } else { 1 }
  for _ in 0..2 {
    expect heading(tab) == if wanted.has("Mine") { "Mine" } else { "The Green" }
    tab.reload()
  }
}

test "so is every link that a tab has opened, again and again, though it has moved on from them" {
  tab = open_tab("/#verse-{brook_code("One")}")
  tab.visit("/#verse-{brook_code("Two")}")
  tab.click("The Green")
  for kept in 0..3 {
    write_save(tab, shelf_save(kept))
    expect shelf_titles(read_save(tab)) == shelf_titles(shelf_save(kept)) + ["One", "Two"]
    expect heading(tab) == "The Green"
  }
}

test "but a link's verse stays gone if another tab removes it, or the site's data is cleared" {
  tab = open_tab("/#verse-{brook_code("Mine")}")
  var save = read_save(tab)
  save.remove("friend 1")
  if each(true, false) { write_save(tab, save) } else { erase_save(tab) }

  write_save(tab, shelf_save(1))
  expect listing(tab) == ["Brook 1 4 notes, not yet sung"]
}

test "a reload returns each tab to its own verse" {
  tab = open_tab("/#verse-{brook_code("One")}")
  untouched = open_tab("/")
  other = open_tab("/#verse-{brook_code("Two")}")
  for reloaded in [tab, untouched, other] { reloaded.reload() }
  expect heading(tab) == "One" and heading(untouched) == "One" and heading(other) == "Two"
}

test "if the verse that was open is damaged in the save, the first opens, and the green is kept" {
  var save = Progress { ..brook(), last_opened: "friend 1" }
  save.shelf.codes["friend 1"] = "nonsense"
  tab = open_saved(save)
  expect heading(tab) == "Three Doors" and listing(tab).is_empty()
  tab.click("The Green")
  expect lanes(tab) == "C3 D3 E3 G3"
}

test "a verse can be removed and another opened by keyboard" {
  tab = open_saved(shelf_save(2))
  tab.focus("Friends' verses")
  for key in ["enter", "tab", "tab", "enter"] { tab.press(key) }
  tab.press_in("Remove it", "enter")
  for key in ["tab", "enter"] { tab.press(key) }
  expect heading(tab) == "Brook 2" and listing(tab).size == 1
}
