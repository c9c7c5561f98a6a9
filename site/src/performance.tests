import test_tabs { css, open_tab, wait }

import ./playing { Ear, open_planned, solve_first_verse, squares_of, stroke, voices }

with test_tabs, Speaker = Ear {}

// What the speaker has been asked to play, leaving out the noise of building.
fn heard() -> Text {
  Speaker.play.calls
    .filter_map(call => match call.args.sound {
      :voice(it) => "{it.singer.title}:{it.syllable.note.label}:{it.time.ms()}"
      :chime(note) => "{note.label}"
      :knock => none
    })
    .join(" ")
}

test "each doorway lights in turn, as its singer is heard" {
  tab = open_tab("/")
  solve_first_verse(tab)
  tab.click("Sing")
  wait(300ms)
  var seen = List<Text>()
  for time in [440ms, 440ms, 880ms, 440ms, 440ms, 880ms] {
    seen.push("{squares_of(tab, ".lit")} {tab.texts(css(".bubble")).join("+")}")
    wait(time)
  }

  expect seen == ["E4 Who", "G3 lives", "E4 here?", "G5 Come", "G3 and", "E4 sing."]
  expect heard() == "Ada:mi:440 Bram:re:440 Ada:do:880 Cleo:mi:440 Bram:re:440 Ada:do:880"
  expect tab.count(css(".lit")) == 0 and tab.is_visible("Sing")
}

test "a gap is silent and dark, and takes its time like any note" {
  tab = open_tab("/")
  tab.click("Sing")
  wait(800ms)
  expect tab.texts(css(".now .word")) == ["lives"] and tab.count(css(".lit")) == 0
  expect heard() == "Ada:mi:440"
  wait(1300ms)
  expect tab.texts(css(".wondering")) == ["?"]
  wait(2s)
  expect heard() == "Ada:mi:440 Ada:do:880 Ada:do:880"
}

test "the bells play every note, and light no doorway" {
  tab = open_tab("/")
  tab.click("Hear the tune")
  wait(300ms)
  expect tab.texts(css(".now .word")) == ["Who"] and tab.count(css(".lit")) == 0
  wait(4s)
  expect heard() == "mi re do mi re do"
}

test "Stop, or building something, ends the song" {
  tab = open_tab("/")
  tab.click("Sing")
  wait(300ms)
  if each(true, false) { tab.click("Stop") } else { stroke(tab, "B3") }
  expect tab.count(css(".lit")) == 0 and Speaker.hush.calls.size == 1
  wait(4s)
  expect heard() == "Ada:mi:440"
}

test "the village takes over from the bells, and they don't play together" {
  tab = open_tab("/")
  tab.click("Hear the tune")
  wait(100ms)
  tab.click("Sing")
  wait(4s)
  expect heard() == "mi Ada:mi:440 Ada:do:880 Ada:do:880"
}

test "a note that comes through an arch rings it, and echoes" {
  tab = open_planned(7)
  expect voices(tab).starts_with("Ada Kit Edie Finn Jun Edie")
  tab.click("Sing")
  wait(1600ms)
  expect squares_of(tab, ".ringing") == "D4" and squares_of(tab, ".lit") == "B2"

  // The trail runs from the middle of Edie's square, G4, to the middle of Finn's.
  trail = tab.attribute(css(".trail"), "d") else ""
  expect trail.starts_with("M 520 280 ") and trail.ends_with(" L 120 120")

  wait(700ms)
  sounds =
    Speaker.play.calls.filter_map(call => if call.args.sound is :voice(it) { it } else { none })
  expect sounds.map(it => it.echoes) == [false, false, false, true, false, true]
  expect sounds.map(it => it.pan < 0.0) == [false, false, false, true, true, false]
}

test "a note of the score rings its bell when it's clicked" {
  tab = open_tab("/")
  tab.click("2. lives on re, a gap")
  expect heard() == "re"
}
