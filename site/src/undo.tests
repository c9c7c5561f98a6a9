// Undo and Redo, as the player meets them. trail.tests has the history by itself.
import random
import test_tabs { BrowserTab, css, open_tab }

import ./playing {
  Ear, address_of, house, lanes, lengths, notes, offer_link, open_composer, open_saved, point,
  read_save, stroke, use_tool, write_save,
}
import ./progress { Progress }
import ./samples { brook, green_save }
import ./singers { Singer }
import ./speaker { Speaker }
import ./tune { Syllable }
import ./verses { green }
import ./village { Village }

with test_tabs, Speaker = Ear {}

const twinkle = "do do sol sol la la sol fa fa mi mi re re do"
const twinkle_words = "Twin-kle, twin-kle, lit-tle star, how I won-der what you are."

// What makes one step.

test "a whole drag is one step to undo, and a refusal is none" {
  tab = open_tab("/")
  stroke(tab, "F4 G4 H4")
  house(tab, "Bram", "I4")
  stroke(tab, "A1")
  tab.click("Undo")
  expect address_of(tab, "Bram") == "" and lanes(tab) == "F4 G4 H4"
  tab.press("ctrl+z")
  expect lanes(tab) == "" and tab.is_disabled("Undo")
  tab.click("Redo")
  expect lanes(tab) == "F4 G4 H4"
}

test "starting over can be undone" {
  tab = open_tab("/")
  stroke(tab, "F4 G4")
  tab.click("Start over")
  expect lanes(tab) == "" and tab.is_disabled("Start over")
  tab.click("Undo")
  expect lanes(tab) == "F4 G4"
}

test "undoing in the middle of a drag ends the drag" {
  tab = open_tab("/")
  point(tab, "F4")
  tab.pointer_down()
  point(tab, "G4")
  tab.press("ctrl+z")
  point(tab, "H4")
  tab.pointer_up()
  expect lanes(tab) == ""
}

test "starting over can still be undone after a click on the open verse" {
  tab = open_tab("/")
  stroke(tab, "F4 G4")
  tab.click("Start over")
  tab.click("Verse 1")
  tab.press("ctrl+z")
  expect lanes(tab) == "F4 G4"
}

test "Undo brings back a note that was removed, and only then takes up the lane" {
  tab = open_composer()
  stroke(tab, "C3 D3")
  tab.click("Remove")
  expect tab.is_visible("13 gaps in 13 notes")
  tab.press("ctrl+z")
  expect notes(tab) == twinkle and lanes(tab) == "C3 D3"
  expect lengths(tab) == "2 2 2 2 2 2 4 2 2 2 2 2 2 4"
  tab.click("Undo")
  expect lanes(tab) == "" and tab.is_disabled("Undo")
  for _ in 0..2 { tab.click("Redo") }
  expect lanes(tab) == "C3 D3" and tab.is_visible("13 gaps in 13 notes")
}

test "Undo brings back a tune that was erased, and a new step ends Redo" {
  tab = open_composer()
  for button in ["New tune", "Erase", "Add re", "Add mi", "Undo", "Undo"] { tab.click(button) }
  expect notes(tab) == "" and tab.value("Words") == ""
  tab.click("Undo")
  expect notes(tab) == twinkle and tab.value("Words") == twinkle_words
  tab.click("Add la")
  expect notes(tab) == "{twinkle} la" and tab.is_disabled("Redo")
}

test "a spell of typing is one step, which can be undone under Build" {
  tab = open_composer()
  tab.type("Words", "Hel-lo there")
  for button in ["Add la", "Build", "Undo"] { tab.click(button) }
  expect notes(tab) == twinkle and tab.texts(css(".word"))[..4] == ["Hel-", "lo", "there", "sol"]
  tab.click("Undo")
  expect tab.texts(css(".word")).join(" ").replace("- ", "-") == twinkle_words
  expect tab.is_disabled("Undo")
}

test "leaving the field ends a spell of typing" {
  tab = open_composer()
  for words in ["One", "Two"] {
    tab.type("Words", words)
    tab.click("Compose")
  }

  tab.press("ctrl+z")
  expect tab.value("Words") == "One"
}

test "closing Compose ends a spell of typing, though the focus stays in the field on an iPhone" {
  tab = open_composer()
  for words in ["One", "Two"] {
    tab.type("Words", words)
    for desk in ["Build", "Compose"] { tab.fire_event(desk, "click") }
  }

  tab.click("Undo")
  expect tab.value("Words") == "One"
}

// The keys, in a field and out of one.

test "inside Words, Ctrl+Z changes only the words" {
  tab = open_composer()
  stroke(tab, "C3")
  tab.click("Remove")
  tab.press_in("Words", "o")
  expect tab.value("Words") != twinkle_words
  for _ in 0..3 { tab.press("ctrl+z") }
  expect tab.value("Words") == twinkle_words
  expect lanes(tab) == "C3" and tab.is_visible("13 gaps in 13 notes")

  // The typing came to nothing, so it's no step.
  tab.click("Undo")
  expect notes(tab) == twinkle
}

test "Ctrl+Z brings back the only note, though its Remove went dim under the focus" {
  tab = open_composer()
  for button in ["New tune", "Erase", "Add re", "Remove"] { tab.click(button) }
  tab.press("ctrl+z")
  expect notes(tab) == "re"
}

// The browser still has " oops" to redo in Words, and the page has the lane at C5.
fn undo_typing_and_lane() -> BrowserTab {
  var save = brook()
  save.composition.words = "la la"
  tab = open_saved(save)
  tab.click("Compose")
  tab.focus("Words")
  for key in ["ctrl+end", "space", "o", "o", "p", "s"] { tab.press(key) }
  expect tab.value("Words") == "la la oops"
  for _ in 0..5 {
    if tab.value("Words") != "la la" { tab.press("ctrl+z") }
  }

  stroke(tab, "C5")
  tab.press("ctrl+z")
  expect tab.value("Words") == "la la" and lanes(tab) == "C3 D3 E3 G3"
  tab
}

test "Ctrl+Y redoes a lane, and not typing that was taken back earlier" {
  tab = undo_typing_and_lane()
  for _ in 0..2 {
    tab.press("ctrl+y")
    expect lanes(tab) == "C3 D3 E3 G3 C5" and tab.value("Words") == "la la"
  }
}

test "wherever the focus is outside a field, no key for Undo or Redo reaches the words" {
  set_time_limit(180s)
  place = each("Village map", "Add re", "Repeat", "Compose", "How to play")
  tab = undo_typing_and_lane()
  tab.focus(place)
  is_in_dialog = place == "How to play"
  if is_in_dialog { tab.press("enter") }
  for redo in ["ctrl+shift+z", "ctrl+y", "meta+shift+z", "meta+y"] {
    for (keys, has_lane) in [(redo, true), ("ctrl+z", false)] {
      // The second press has nothing to undo or redo but for the typing, which came to nothing.
      for _ in 0..2 { tab.press(keys) }
      expect tab.texts(css(".word")) == ["la", "la", "sol", "mi"]
      expect tab.value(css("textarea")) == "la la"
      expect tab.count(css(".lane[data-square=C5]"))
        == if has_lane and not is_in_dialog { 1 } else { 0 }
    }
  }
}

test "inside a field, Ctrl+Y is the field's own" {
  (desk, field) = each(("Compose", "Words"), ("Set", "Title"))
  tab = open_saved(brook())
  tab.click(desk)
  stroke(tab, "C5")
  tab.press("ctrl+z")
  tab.press_in(field, "ctrl+y")
  expect lanes(tab) == "C3 D3 E3 G3" and tab.is_enabled("Redo")
  tab.press("o")
  typed = tab.value(field)
  tab.press("ctrl+z")
  expect tab.value(field) != typed
  tab.press("ctrl+y")
  expect tab.value(field) == typed
}

// A whole history, and how long it lasts.

// Everything that a player can do to the green. Some of it often changes nothing.
type Deed =
  | click_square
  | drag_lane
  | start_over
  | add_note
  | shorten
  | lengthen
  | remove
  | erase
  | type_words
  | type_and_delete
  | click_tree
  | drag_water
  | house_ada
  | click_roses
  | type_title

fn perform(tab: BrowserTab, deed: Deed) {
  match deed {
    :click_square => stroke(tab, "C3")
    :drag_lane => stroke(tab, "C3 E3")
    :start_over => click_if_enabled(tab, "Start over")
    :add_note => tab.click("Add ti")
    :shorten => click_if_enabled(tab, "Shorter")
    :lengthen => click_if_enabled(tab, "Longer")
    :remove => click_if_enabled(tab, "Remove")
    :erase => for button in ["New tune", "Erase"] { tab.click(button) }
    :type_words => type_and_leave(tab, "Words", ["ctrl+end", "space", "o"])
    :type_and_delete => type_and_leave(tab, "Words", ["o", "backspace"])
    :click_tree => at_desk(tab, "Set", () => use_tool(tab, "Tree", "D3"))
    :drag_water => at_desk(tab, "Set", () => use_tool(tab, "Water", "C2 C4"))
    :house_ada => at_desk(tab, "Build", () => house(tab, "Ada", "H5"))
    :click_roses => at_desk(tab, "Set", () => use_tool(tab, "Roses", "H5"))
    :type_title => at_desk(tab, "Set", () => type_and_leave(tab, "Title", ["s", "w"]))
  }
}

fn at_desk(tab: BrowserTab, desk: Str, steps: fn()) {
  tab.click(desk)
  steps()
  tab.click("Compose")
}

fn click_if_enabled(tab: BrowserTab, button: Str) {
  if tab.is_enabled(button) { tab.click(button) }
}

fn type_and_leave(tab: BrowserTab, field: Str, keys: [Str]) {
  tab.focus(field)
  for key in keys { tab.press(key) }
  tab.press("tab")
}

data Seen { village: Village, tune: List<Syllable>, words: Text, roses: List<Singer>, title: Text }

fn seen_in(save: Progress) -> Seen {
  written = save.composition
  Seen {
    village: save.village(green),
    tune: written.tune(),
    words: written.words,
    roses: save.roses,
    title: written.title,
  }
}

// The green as it's saved, which has to be as it's shown.
fn look_at(tab: BrowserTab) -> Seen {
  save = read_save(tab)
  (built, tune) = (save.village(green), save.composition.tune())
  expect tab.count(css(".lane")) == built.lanes_laid()
  expect notes(tab) == tune.map(syllable => syllable.note.label).join(" ")
  expect tab.value("Words") == save.composition.words
  seen_in(save)
}

test "whatever is done to the green, Undo and Redo go through each change to it in order" {
  set_time_limit(300s)
  var dice = random.new(each(0..3)), deeds = Deed.all[..] + Deed.all
  dice.shuffle(edit deeds)

  // The model is a list of the greens that there have been, and a place in it.
  tab = open_composer()
  var greens: List<Seen> = [look_at(tab)], at = 0
  for deed in deeds {
    perform(tab, deed)
    now = look_at(tab)
    if now != greens[at] {
      greens.truncate(at + 1)
      greens.push(now)
      at += 1
    }

    for _ in 0..dice.below(4) {
      expect tab.is_enabled("Undo") == (at > 0) and tab.is_enabled("Redo") == (at < greens.size - 1)
      (keys, stride) = if dice.below(5) < 3 { ("ctrl+z", -1) } else { ("ctrl+shift+z", 1) }
      tab.press(keys)
      if 0 <= at + stride < greens.size { at += stride }
      expect look_at(tab) == greens[at]
    }
  }

  for earlier in reverse greens[..at] {
    tab.click("Undo")
    expect look_at(tab) == earlier
  }

  expect tab.is_disabled("Undo")
}

// Whatever a player can do that leaves the green as it is.
type Detour =
  | reopen
  | build_in_a_verse
  | look_at_words
  | open_own_link
  | open_link_with_melody_respelled
  | decline_link
  | look_in_other_tab
  | build_a_verse_in_other_tab
  | look_at_words_in_other_tab

fn go_by(tab: BrowserTab, detour: Detour) {
  match detour {
    :reopen => tab.click("The Green")
    :build_in_a_verse => build_in_a_verse(tab)
    :look_at_words => look_at_words(tab)
    :open_own_link => {
      tab.click("Share")
      tab.visit("/#{tab.copied()?.cut('#').1 else panic("no link was copied")}")
    }
    :open_link_with_melody_respelled => offer_link(tab, "", "1:2")
    :decline_link => {
      offer_link(tab, "+++", "5")
      tab.click("Cancel")
    }
    :look_in_other_tab => open_tab("/").click("Verse 1")
    :build_a_verse_in_other_tab => build_in_a_verse(open_tab("/"))
    :look_at_words_in_other_tab => look_at_words(open_tab("/"))
  }
}

fn build_in_a_verse(tab: BrowserTab) {
  tab.click("Verse 1")
  stroke(tab, "F4")
  tab.click("The Green")
}

fn look_at_words(tab: BrowserTab) {
  for target in ["Compose", "Words", "Build"] { tab.click(target) }
}

test "Undo and Redo last for as long as nothing else changes the green" {
  set_time_limit(120s)
  detour = Detour.all[each(0..Detour.all.size)]
  tab = open_saved(green_save("a+b", "1"))
  tab.click("Start over")
  stroke(tab, "H2")
  tab.click("Undo")

  go_by(tab, detour)
  tab.press("ctrl+shift+z")
  expect lanes(tab) == "H2"
  for _ in 0..2 { tab.press("ctrl+z") }
  expect lanes(tab) == "B3" and address_of(tab, "Bram") == "C3" and tab.is_disabled("Undo")
}

// Changes from another tab.

test "undo never erases what another tab has built" {
  tab = open_tab("/")
  stroke(tab, "F4")
  stroke(open_tab("/"), "G4")
  expect tab.is_disabled("Undo") and lanes(tab) == "F4 G4"
}

test "another tab drops the green's history by changing the green, and not by building a verse" {
  tab = open_composer()
  tab.click("Add re")
  other = open_tab("/")
  other.click("Verse 1")
  stroke(other, "F4")
  expect tab.is_enabled("Undo")
  for button in ["The Green", "Compose", "Add mi"] { other.click(button) }
  expect notes(tab) == "{twinkle} re mi" and tab.is_disabled("Undo") and tab.is_disabled("Redo")
}

test "Undo doesn't take back a note that another tab removed and added again" {
  tab = open_composer()
  tab.click("Add re")
  other = open_tab("/")
  for button in ["Compose", "Remove", "Add re"] { other.click(button) }
  tab.press("ctrl+z")
  expect notes(other) == "{twinkle} re"
}

test "Undo doesn't erase a lane from another tab that this one hasn't heard of yet" {
  tab = open_saved(green_save("", "1"))
  stroke(tab, "A3")
  write_save(tab, green_save("++", "1"), is_heard: false)
  tab.press("ctrl+z")
  tab.reload()
  expect lanes(tab) == "A3 B3"
}

// How this tab comes to know of another's change to the green.
type News = heard | unheard | heard_and_changed_back

test "whatever another tab changes, and whatever is done next, Undo stops at that tab's green" {
  set_time_limit(180s)
  news = News.all[each(0..News.all.size)]
  tab = open_saved(green_save("", "1"))
  tab.click("Compose")
  for (row, melody, words) in [("+", "1 7", ""), ("", "1 6", ""), ("", "1 7", "O")] {
    for next in [none, some(Deed.click_square), some(Deed.add_note), some(Deed.type_words)] {
      // This leaves the tune do, ti, with a step to undo and a step to redo.
      write_save(tab, green_save("", "1"))
      for button in ["Add ti", "Add ti", "Undo"] { tab.click(button) }

      var theirs = green_save(row, melody)
      theirs.composition.words = words
      write_save(tab, theirs, is_heard: news != :unheard)
      if news == :heard_and_changed_back {
        theirs = green_save("", "1 7")
        write_save(tab, theirs)
      }

      if next is some(deed) { perform(tab, deed) }
      for keys in ["ctrl+shift+z", "ctrl+z", "ctrl+z"] { tab.press(keys) }
      expect look_at(tab) == seen_in(theirs)
      expect tab.is_disabled("Undo")
    }
  }
}

test "if another tab changes the green in the middle of a drag, Undo takes back the rest of it" {
  tab = open_saved(green_save("", "1"))
  point(tab, "A3")
  tab.pointer_down()
  point(tab, "B3")
  write_save(tab, green_save("++", "5"))
  point(tab, "D3")
  tab.pointer_up()
  expect lanes(tab) == "A3 B3 C3 D3"
  tab.click("Undo")
  expect lanes(tab) == "A3 B3" and notes(tab) == "sol" and tab.is_disabled("Undo")
}

test "another tab drops the green's history by changing its land, roses or title" {
  tab = open_composer()
  perform(tab, :house_ada)
  perform(open_tab("/"), each(Deed.click_tree, Deed.click_roses, Deed.type_title))
  expect tab.is_disabled("Undo")
}
