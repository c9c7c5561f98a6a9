import test_tabs { css, open_tab }

import ./playing { Ear, erase_save, heading, open_saved, read_save, shelf_rows, write_save }
import ./progress { Progress }
import ./samples { brook_code, brook_received, shelf_save, shelf_titles }
import ./speaker { Speaker }
import ./verses { green }

with test_tabs, Speaker = Ear {}

// What another tab saves, in the moment before it hears that this one has opened a link.
type Rival = another_link | the_same_link | both_links | a_step | a_removal

fn saved_by(rival: Rival, take save: Progress) -> Progress {
  titles: List<Text> = match rival {
    :another_link => ["Theirs"]
    :the_same_link => ["Mine"]
    :both_links => ["Theirs", "Mine"]
    :a_step | :a_removal => []
  }

  for title in titles {
    save.last_opened = save.shelve(brook_received(title)) catch _ { break }
  }

  if rival == :a_step { save.composition.words = "Changed" }
  if rival == :a_removal { save.remove("friend 1") }
  save
}

test "whatever is saved over a link's verse, it's kept or refused aloud, and costs nothing else" {
  set_time_limit(180s)
  before = Progress { ..shelf_save(each(1, 19)), last_opened: green.id }
  theirs = saved_by(Rival.all[each(0..Rival.all.size)], before)
  tab = open_saved(before)
  tab.visit("/#verse-{brook_code("Mine")}")
  expect heading(tab) == "Mine"
  write_save(tab, theirs)

  var wanted = shelf_titles(theirs)
  if wanted.size < 20 and not wanted.has("Mine") { wanted.push("Mine") }
  expect shelf_titles(read_save(tab)) == wanted and read_save(tab).composition == theirs.composition
  expect tab.count(css(".toast"), showing: "The shelf is full")
    == if wanted.has("Mine") { 0 } else { 1 }
  for _ in 0..2 {
    expect heading(tab) == if wanted.has("Mine") { "Mine" } else { "The Green" }
    tab.reload()
  }
}

test "every link that a tab has opened is shelved again and again, though it has moved on" {
  tab = open_tab("/#verse-{brook_code("One")}")
  tab.visit("/#verse-{brook_code("Two")}")
  tab.click("The Green")
  for kept in 0..3 {
    write_save(tab, shelf_save(kept))
    expect shelf_titles(read_save(tab)) == shelf_titles(shelf_save(kept)) + ["One", "Two"]
    expect heading(tab) == "The Green"
  }
}

test "a link's verse stays gone if another tab removes it, or the site's data is cleared" {
  tab = open_tab("/#verse-{brook_code("Mine")}")
  var save = read_save(tab)
  save.remove("friend 1")
  if each(true, false) { write_save(tab, save) } else { erase_save(tab) }

  write_save(tab, shelf_save(1))
  expect shelf_rows(tab) == ["Brook 1 4 notes, not yet sung"]
}

test "a link's verse that this tab has removed stays gone, whatever another tab saves" {
  tab = open_tab("/#verse-{brook_code("Mine")}")
  for button in ["Friends' verses", "Remove 1. Mine", "Remove it"] { tab.click(button) }
  write_save(tab, Progress {})
  expect shelf_rows(tab).is_empty()
}
