import test_tabs { BrowserTab, css, open_tab, wait }

import ./grid { home_of }
import ./playing {
  Ear, heard, house, open_saved, point, singers_heard, solve_first_verse, squares_of, start_singing,
  stroke, use_tool, voices, write_save,
}
import ./progress { Progress }
import ./samples { green_save, map_of, planned_save }
import ./song { arrange }
import ./verses { verses }

with test_tabs, Speaker = Ear {}

test "each doorway lights in turn, as its singer is heard" {
  tab = open_tab("/")
  solve_first_verse(tab)
  tab.click("Sing")
  wait(300ms)
  var seen = List<Text>()
  for time in [440ms, 440ms, 880ms, 440ms, 440ms, 880ms] {
    seen.push("{squares_of(tab, ".lit")} {tab.texts(css(".bubble")).join("+")}")
    wait(time)
  }

  expect seen == ["E4 Who", "G3 lives", "E4 here?", "G5 Come", "G3 and", "E4 sing."]
  expect heard() == "Ada:mi:440 Bram:re:440 Ada:do:880 Cleo:mi:440 Bram:re:440 Ada:do:880"
  expect tab.count(css(".lit")) == 0 and tab.is_visible("Sing")
}

test "a gap is silent and dark, and takes its time like any note" {
  tab = open_tab("/")
  tab.click("Sing")
  wait(800ms)
  expect tab.texts(css(".now .word")) == ["lives"] and tab.count(css(".lit")) == 0
  expect heard() == "Ada:mi:440"
  wait(1300ms)
  expect tab.texts(css(".wondering")) == ["?"]
  wait(2s)
  expect heard() == "Ada:mi:440 Ada:do:880 Ada:do:880"
}

test "a long song is shown, lit and played as it was arranged, each note on its beat" {
  set_time_limit(120s)

  // Without Kit, the last verse has gaps from its start to its end.
  verse = verses[6]
  var plots = copy verse.plan
  plots[home_of(plots, :kit) else panic("Kit is in the plan")] = :empty
  chain = arrange(plots, verse.tune).chain
  expect chain[..10].has(none) and chain[20..].has(none)

  tab = open_saved(planned_save(7))
  tab.set_frame_rate(4)
  use_tool(tab, "Clear", "I4")
  expect voices(tab) == chain.map(voice => voice?.title else "gap").join(" ")

  // Each note is looked at 10 ms before it's due, and 10 ms after.
  tab.click("Sing")
  wait(180ms)
  var lit = "", so_far = List<Text>()
  for at, syllable in verse.tune {
    expect tab.texts(css(".lit .name")).join(" ") == lit
    wait(20ms)
    lit = chain[at]?.title else ""
    expect tab.texts(css(".lit .name")).join(" ") == lit
    if lit != "" {
      so_far.push("{lit}:{syllable.note.label}:{220 * syllable.length}")
    }

    expect heard() == so_far.join(" ")
    wait(220ms * syllable.length - 20ms)
  }

  wait(20ms)
  expect heard() == so_far.join(" ") and tab.count(css(".lit")) == 0
}

test "the bells play every note, and light no doorway" {
  tab = open_tab("/")
  tab.click("Hear the tune")
  wait(300ms)
  expect tab.texts(css(".now .word")) == ["Who"] and tab.count(css(".lit")) == 0
  wait(4s)
  expect heard() == "mi re do mi re do"
}

test "Stop, or building something, ends the song" {
  tab = open_tab("/")
  tab.click("Sing")
  wait(300ms)
  if each(true, false) { tab.click("Stop") } else { stroke(tab, "B3") }
  expect tab.count(css(".lit")) == 0 and Speaker.hush.calls.size == 1
  wait(4s)
  expect heard() == "Ada:mi:440"
}

type Change =
  | take_up_lane
  | raise_arch
  | take_down_arch
  | house_singer
  | move_cottage
  | swap_cottages
  | clear_cottage
  | undo
  | redo
  | start_over
  | lengthen_note
  | reword
  | open_verse
  | move_lane_in_other_tab
  | change_note_in_other_tab
  | plant_tree
  | drain_pond
  | change_land_in_other_tab

const street = "a+b*c"
const street_melody = "3 2 1 3"

fn make(tab: BrowserTab, change: Change) {
  match change {
    :take_up_lane => stroke(tab, "B3")
    :raise_arch => use_tool(tab, "Arch", "B4")
    :take_down_arch => use_tool(tab, "Arch", "D3")
    :house_singer => house(tab, "Dov", "H6")
    :move_cottage => stroke(tab, "E3 E2")
    :swap_cottages => stroke(tab, "A3 E3")
    :clear_cottage => use_tool(tab, "Clear", "E3")
    :undo => tab.click("Undo")
    :redo => tab.click("Redo")
    :start_over => tab.click("Start over")
    :lengthen_note => {
      tab.click("Compose")
      tab.click("Longer")
    }
    :reword => {
      tab.click("Compose")
      tab.type("Words", "O")
    }
    :open_verse => tab.click("Verse 1")
    :move_lane_in_other_tab => write_save(tab, green_save("a.b*c+", street_melody))
    :change_note_in_other_tab => write_save(tab, green_save(street, "3 2 1 2"))
    :plant_tree => {
      tab.click("Set")
      use_tool(tab, "Tree", "H6")
    }
    :drain_pond => {
      tab.click("Set")
      use_tool(tab, "Water", "F4")
    }
    :change_land_in_other_tab => {
      save = Progress { ..green_save(street, street_melody), land: map_of("") }
      write_save(tab, save)
    }
  }
}

test "every kind of change ends the song, so that two chains are never spliced" {
  set_time_limit(120s)
  change = Change.all[each(0..Change.all.size)]
  tab = open_saved(green_save(street, street_melody))
  tab.set_frame_rate(4)
  if change is :undo | :redo { stroke(tab, "E3 E2") }
  if change == :redo { tab.click("Undo") }

  tab.click("Sing")
  wait(300ms)
  expect squares_of(tab, ".lit") == "A3"
  make(tab, change)
  expect tab.is_visible("Sing") and tab.count(css(".lit")) == 0 and Speaker.hush.calls.size == 1
  wait(3s)
  expect heard() == "Ada:mi:440"
}

test "whatever ends a song ends a repeating one, even at the join, and leaves Repeat on" {
  set_time_limit(180s)
  change = Change.all[each(0..Change.all.size)]
  tab = open_saved(green_save(street, street_melody))
  if change is :undo | :redo { stroke(tab, "E3 E2") }
  if change == :redo { tab.click("Undo") }

  tab.click("Repeat")
  start_singing(tab)
  wait(3400ms)
  expect tab.is_visible("Stop")
  so_far = singers_heard()
  make(tab, change)
  expect tab.is_visible("Sing") and tab.count(css(".lit")) == 0 and Speaker.hush.calls.size == 1
  wait(1s)
  expect singers_heard() == so_far and tab.is_checked("Repeat")
}

test "whatever leaves the village and its tune as they are lets the song go on" {
  tab = open_saved(green_save(street, street_melody))
  tab.set_frame_rate(4)
  tab.click("Sing")
  wait(300ms)
  point(tab, "C3")
  use_tool(tab, "Arch", "F4")
  expect tab.has_text(css(".toast"), "Only a lane can cross the water")
  house(tab, "Bram", "C3")
  tab.click("3. do on do, Ada")
  for keys in ["ctrl+z", "ctrl+shift+z"] { tab.press(keys) }

  var elsewhere = green_save(street, street_melody)
  elsewhere.records[verses[0].id] = 2
  write_save(tab, elsewhere)
  wait(3s)
  expect heard() == "Ada:mi:440 Bram:re:440 Ada:do:440" and Speaker.hush.calls.is_empty()
}

test "Undo and Redo end the song even if they only bring back unsung words" {
  tab = open_saved(green_save(street, "3:8"))
  tab.set_frame_rate(4)
  tab.click("Compose")
  for words in ["O", "O my"] {
    tab.type("Words", words)
    tab.click("Compose")
  }

  for (keys, words) in [("ctrl+z", "O"), ("ctrl+shift+z", "O my")] {
    tab.click("Sing")
    wait(300ms)
    tab.press(keys)
    expect tab.value("Words") == words and tab.is_visible("Sing")
  }
}

test "the village takes over from the bells, and they don't play together" {
  tab = open_tab("/")
  tab.click("Hear the tune")
  wait(100ms)
  tab.click("Sing")
  wait(4s)
  expect heard() == "mi Ada:mi:440 Ada:do:880 Ada:do:880"
}

test "a note that comes through an arch rings it, and echoes" {
  tab = open_saved(planned_save(7))
  expect voices(tab).starts_with("Ada Kit Edie Finn Jun Edie")
  tab.click("Sing")
  wait(1600ms)
  expect squares_of(tab, ".ringing") == "D4" and squares_of(tab, ".lit") == "B2"

  // The trail runs from the middle of Edie's square, G4, to the middle of Finn's.
  trail = tab.attribute(css(".trail"), "d") else ""
  expect trail.starts_with("M 520 280 ") and trail.ends_with(" L 120 120")

  wait(700ms)
  sounds =
    Speaker.play.calls.filter_map(call => if call.args.sound is :voice(it) { it } else { none })
  expect sounds.map(it => it.echoes) == [false, false, false, true, false, true]
  expect sounds.map(it => it.pan < 0.0) == [false, false, false, true, true, false]
}

test "a note of the score rings its bell when it's clicked" {
  tab = open_tab("/")
  tab.click("2. lives on re, a gap")
  expect heard() == "re"
}
