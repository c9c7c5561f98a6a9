import test_tabs { BrowserTab, css, open_tab }

import ./playing { Ear, address_of, house, lanes, offer_link, open_saved, point, stroke }
import ./samples { brook, green_save }
import ./speaker { Speaker }

with test_tabs, Speaker = Ear {}

test "a whole drag is one step to undo, and a refusal is none" {
  tab = open_tab("/")
  stroke(tab, "F4 G4 H4")
  house(tab, "Bram", "I4")
  stroke(tab, "A1")
  tab.click("Undo")
  expect address_of(tab, "Bram") == "" and lanes(tab) == "F4 G4 H4"
  tab.press("ctrl+z")
  expect lanes(tab) == "" and tab.is_disabled("Undo")
  tab.click("Redo")
  expect lanes(tab) == "F4 G4 H4"
}

// The browser still has " oops" to redo in Words, and the page has the lane at C5.
fn undo_typing_and_lane() -> BrowserTab {
  var save = brook()
  save.composition.words = "la la"
  tab = open_saved(save)
  tab.click("Compose")
  tab.focus("Words")
  for key in ["ctrl+end", "space", "o", "o", "p", "s"] { tab.press(key) }
  expect tab.value("Words") == "la la oops"
  for _ in 0..5 {
    if tab.value("Words") != "la la" { tab.press("ctrl+z") }
  }

  stroke(tab, "C5")
  tab.press("ctrl+z")
  expect tab.value("Words") == "la la" and lanes(tab) == "C3 D3 E3 G3"
  tab
}

test "Ctrl+Y redoes a lane, and not typing that was taken back earlier" {
  tab = undo_typing_and_lane()
  for _ in 0..2 {
    tab.press("ctrl+y")
    expect lanes(tab) == "C3 D3 E3 G3 C5" and tab.value("Words") == "la la"
  }
}

test "wherever the focus is outside a field, no key for Undo or Redo reaches the words" {
  set_time_limit(180s)
  place = each("Village map", "Add re", "Repeat", "Compose", "How to play")
  tab = undo_typing_and_lane()
  tab.focus(place)
  is_in_dialog = place == "How to play"
  if is_in_dialog { tab.press("enter") }
  for redo in ["ctrl+shift+z", "ctrl+y", "meta+shift+z", "meta+y"] {
    for (keys, has_lane) in [(redo, true), ("ctrl+z", false)] {
      // The second press has nothing to undo or redo but for the typing, which came to nothing.
      for _ in 0..2 { tab.press(keys) }
      expect tab.texts(css(".word")) == ["la", "la", "sol", "mi"]
      expect tab.value(css("textarea")) == "la la"
      expect tab.count(css(".lane[data-square=C5]"))
        == if has_lane and not is_in_dialog { 1 } else { 0 }
    }
  }
}

test "inside a field, Ctrl+Y is the field's own" {
  (desk, field) = each(("Compose", "Words"), ("Set", "Title"))
  tab = open_saved(brook())
  tab.click(desk)
  stroke(tab, "C5")
  tab.press("ctrl+z")
  tab.press_in(field, "ctrl+y")
  expect lanes(tab) == "C3 D3 E3 G3" and tab.is_enabled("Redo")
  tab.press("o")
  typed = tab.value(field)
  tab.press("ctrl+z")
  expect tab.value(field) != typed
  tab.press("ctrl+y")
  expect tab.value(field) == typed
}

test "the help lists both keys for Redo" {
  tab = open_tab("/")
  for button in ["How to play", "More keys"] { tab.click(button) }
  listed = tab.texts(css(".help dl"))[0]
  expect listed.contains("Redo Ctrl Shift Z") and listed.contains("Redo Ctrl Y")
}

test "starting over can be undone" {
  tab = open_tab("/")
  stroke(tab, "F4 G4")
  tab.click("Start over")
  expect lanes(tab) == "" and tab.is_disabled("Start over")
  tab.click("Undo")
  expect lanes(tab) == "F4 G4"
}

test "undoing in the middle of a drag ends the drag" {
  tab = open_tab("/")
  point(tab, "F4")
  tab.pointer_down()
  point(tab, "G4")
  tab.press("ctrl+z")
  point(tab, "H4")
  tab.pointer_up()
  expect lanes(tab) == ""
}

test "undo never erases what another tab has built" {
  tab = open_tab("/")
  stroke(tab, "F4")
  stroke(open_tab("/"), "G4")
  expect tab.is_disabled("Undo") and lanes(tab) == "F4 G4"
}

test "keys choose a tool, and Escape puts a singer down" {
  tab = open_tab("/")
  tab.press("c")
  expect tab.texts(css(".tool[aria-pressed=true]")) == ["Clear"]
  tab.click("Bram")
  tab.press("escape")
  tab.press("a")
  expect tab.texts(css("aside [aria-pressed=true]")) == ["Lane 8 left"]
}

test "starting over can still be undone after a click on the open verse" {
  tab = open_tab("/")
  stroke(tab, "F4 G4")
  tab.click("Start over")
  tab.click("Verse 1")
  tab.press("ctrl+z")
  expect lanes(tab) == "F4 G4"
}

// Whatever a player can do that leaves the green as it is.
type Detour =
  | reopen
  | build_in_a_verse
  | look_at_words
  | open_own_link
  | open_link_with_melody_respelled
  | decline_link
  | look_in_other_tab
  | build_a_verse_in_other_tab
  | look_at_words_in_other_tab

fn go_by(tab: BrowserTab, detour: Detour) {
  match detour {
    :reopen => tab.click("The Green")
    :build_in_a_verse => build_in_a_verse(tab)
    :look_at_words => look_at_words(tab)
    :open_own_link => {
      tab.click("Share")
      tab.visit("/#{tab.copied()?.cut('#').1 else panic("no link was copied")}")
    }
    :open_link_with_melody_respelled => offer_link(tab, "", "1:2")
    :decline_link => {
      offer_link(tab, "+++", "5")
      tab.click("Cancel")
    }
    :look_in_other_tab => open_tab("/").click("Verse 1")
    :build_a_verse_in_other_tab => build_in_a_verse(open_tab("/"))
    :look_at_words_in_other_tab => look_at_words(open_tab("/"))
  }
}

fn build_in_a_verse(tab: BrowserTab) {
  tab.click("Verse 1")
  stroke(tab, "F4")
  tab.click("The Green")
}

fn look_at_words(tab: BrowserTab) {
  for target in ["Compose", "Words", "Build"] { tab.click(target) }
}

test "Undo and Redo last for as long as nothing else changes the green" {
  set_time_limit(120s)
  detour = Detour.all[each(0..Detour.all.size)]
  tab = open_saved(green_save("a+b", "1"))
  tab.click("Start over")
  stroke(tab, "H2")
  tab.click("Undo")

  go_by(tab, detour)
  tab.press("ctrl+shift+z")
  expect lanes(tab) == "H2"
  for _ in 0..2 { tab.press("ctrl+z") }
  expect lanes(tab) == "B3" and address_of(tab, "Bram") == "C3" and tab.is_disabled("Undo")
}
