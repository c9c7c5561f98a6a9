// What fits on a phone. map.tests has how the map behaves under a finger.
import test_tabs { BrowserTab, css, open_tab, wait }

import ./playing {
  Ear, Screen, address_of, copied_address, heading, house, open_saved, roses, water, x_of, y_of,
}
import ./progress { Progress }
import ./samples { brook, green_save, map_of, received, unlocked_save }
import ./speaker { Speaker }
import ./verses { green, verses }

with test_tabs, Speaker = Ear {}

const phone = Screen { width: 390, height: 700 }

// The map is whole and as large as the screen's width allows. The rest is clear of it, and of the
// caption that stays under it.
fn expect_all_in_sight(tab: BrowserTab, singers: Int) {
  map = tab.bounding_box(css("#map"))
  expect map.y >= 0.0 and map.width >= 374.0 and map.height >= 245.0
  stage = tab.bounding_box(css(".stage"))
  expect tab.is_visible("Repeat") and not tab.overflows_horizontally(css("html"))
  expect tab.count(css(".singer")) == singers and tab.count(css(".tool")) >= 2
  for box in tab.bounding_boxes(css(".tool, .singer, .sing, .repeat, .controls .small, .tally")) {
    expect box.height > 0.0 and box.y >= stage.y + stage.height and box.y + box.height <= 700.0
    expect box.x >= 0.0 and box.x + box.width <= 390.0
  }
}

test "on a phone, Bram is housed with no scrolling as the first verse opens" {
  tab = open_saved(Progress {}, screen: phone)
  expect_all_in_sight(tab, 3)
  tab.tap("Bram")
  tab.finger_down(css("#map"), x_of("G3"), y_of("G3"))
  tab.finger_up()
  expect address_of(tab, "Bram") == "G3" and tab.bounding_box(css("h1")).y >= 0.0
}

test "on a phone, the map, the tools, every singer, Sing, Repeat and the count fit together" {
  set_time_limit(120s)
  tab = open_saved(unlocked_save(), screen: phone)
  for index, singers in [3, 5, 6, 5, 5, 7, 7] {
    tab.click("Verse {index + 1}")
    expect_all_in_sight(tab, singers)
  }

  // The green's twelve need the masthead out of the way, but no exact place to scroll to.
  tab.click("The Green")
  for _ in 0..2 {
    tab.scroll_by(css("#map"), 0.0, 75.0)
    wait(500ms)
    expect_all_in_sight(tab, 12)
  }
}

test "the page fits a phone, where the score follows the song" {
  tab = open_tab("/")
  tab.resize(360, 740)
  tab.click("The Green")
  house(tab, "Ada", "C3")
  expect not tab.overflows_horizontally(css("html"))

  tab.set_reduced_motion(true)
  tab.click("Hear the tune")
  for time in [500ms, 5s] {
    wait(time)
    note = tab.bounding_box(css(".now"))
    expect note.x >= 0.0 and note.x + note.width <= 360.0
  }
}

test "on a phone, Repeat works by finger, and the longest count still fits in Sing's row" {
  tab = open_saved(green_save("", "1 ".repeat(64)), screen: phone)
  tab.tap("Repeat")
  tab.tap("Sing")
  expect tab.is_checked("Repeat") and tab.texts(css(".tally")) == ["64 gaps in 64 notes"]
  expect tab.bounding_box(css(".controls")).height == 40.0

  // On a narrower one, the count goes below, and nothing is squeezed.
  for width in [390, 320] {
    tab.resize(width, 700)
    for part in [".controls", ".repeat"] { expect not tab.overflows_horizontally(css(part)) }
  }
}

test "on a phone, all of Set fits with the whole map, and works by finger" {
  tab = open_saved(brook(), screen: phone)
  tab.tap("Set")
  stage = tab.bounding_box(css(".stage"))
  expect stage.y >= 0.0 and not tab.overflows_horizontally(css("html"))
  for box in tab.bounding_boxes(css(".tool, .setter")) {
    expect box.y >= stage.y + stage.height and box.y + box.height <= 700.0
  }

  tab.tap("Water")
  tab.finger_down(css("#map"), x_of("D5"), y_of("D5"))
  tab.finger_move(css("#map"), x_of("D7"), y_of("D7"))
  tab.finger_up()
  tab.tap("Roses")
  tab.finger_down(css("#map"), x_of("H3"), y_of("H3"))
  tab.finger_up()
  expect water(tab) == "D2 D3 D4 F4 D5 D6 D7" and roses(tab) == "Ada Dov"
  tab.tap("Send as a verse")
  expect copied_address(tab).starts_with("/#verse-")
}

// Twenty verses, each with twelve singers, 64 notes, a title of 30 W's and one very long word.
fn crowded_shelf() -> Progress {
  var theirs = Progress {}, save = Progress {}
  theirs.maps[green.id] = map_of(".a*b+c.d.e. . f.g.h.i.j.k . l")
  theirs.composition.title = "W".repeat(30)
  theirs.composition.melody = "1 ".repeat(64)
  for shorter in 0..20 {
    theirs.composition.words = "W".repeat(600 - shorter)
    _ = save.shelve(received(theirs))
  }

  save
}

test "on a phone, the largest friend's verse fits as the green does, and all 20 can be reached" {
  set_time_limit(300s)
  tab = open_saved(crowded_shelf(), screen: phone)
  tab.set_frame_rate(4)
  for left in reverse 1..=20 {
    row = "{left}. {"W".repeat(30)}"
    if left == 20 { tab.tap("Friends' verses") }
    tab.tap("Open {row}")
    expect heading(tab) == "W".repeat(30)
    if left == 20 {
      expect not tab.overflows_horizontally(css("html"))
      tab.scroll_by(css("#map"), 0.0, 75.0)
      wait(500ms)
      expect_all_in_sight(tab, 12)
    }

    tab.tap("Friends' verses")
    expect not tab.overflows_horizontally(css(".shelf"))
    tab.tap("Remove {row}")
    expect not tab.overflows_horizontally(css(".confirm"))
    tab.tap("Remove it")
  }

  expect tab.has_text(css(".shelf"), "There are none yet")
}
