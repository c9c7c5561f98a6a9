import test_tabs { BrowserTab, css, open_tab, wait }

import ./grid { home_of }
import ./playing {
  Ear, house, open_saved, point, read_save, saved_text, solve_first_verse, squares_of, stroke,
  use_tool, voices, write_save,
}
import ./progress { Progress }
import ./samples { brook, brook_code, green_save, map_of, planned_save, received }
import ./song { arrange }
import ./verses { green, verses }

with test_tabs, Speaker = Ear {}

// What the speaker has been asked to play, leaving out the noise of building.
fn heard() -> Text {
  Speaker.play.calls
    .filter_map(call => match call.args.sound {
      :voice(it) => "{it.singer.title}:{it.syllable.note.label}:{it.time.ms()}"
      :chime(note) => "{note.label}"
      :knock => none
    })
    .join(" ")
}

test "each doorway lights in turn, as its singer is heard" {
  tab = open_tab("/")
  solve_first_verse(tab)
  tab.click("Sing")
  wait(300ms)
  var seen = List<Text>()
  for time in [440ms, 440ms, 880ms, 440ms, 440ms, 880ms] {
    seen.push("{squares_of(tab, ".lit")} {tab.texts(css(".bubble")).join("+")}")
    wait(time)
  }

  expect seen == ["E4 Who", "G3 lives", "E4 here?", "G5 Come", "G3 and", "E4 sing."]
  expect heard() == "Ada:mi:440 Bram:re:440 Ada:do:880 Cleo:mi:440 Bram:re:440 Ada:do:880"
  expect tab.count(css(".lit")) == 0 and tab.is_visible("Sing")
}

test "a gap is silent and dark, and takes its time like any note" {
  tab = open_tab("/")
  tab.click("Sing")
  wait(800ms)
  expect tab.texts(css(".now .word")) == ["lives"] and tab.count(css(".lit")) == 0
  expect heard() == "Ada:mi:440"
  wait(1300ms)
  expect tab.texts(css(".wondering")) == ["?"]
  wait(2s)
  expect heard() == "Ada:mi:440 Ada:do:880 Ada:do:880"
}

test "a long song is shown, lit and played as it was arranged, each note on its beat" {
  set_time_limit(120s)

  // Without Kit, the last verse has gaps from its start to its end.
  verse = verses[6]
  var plots = copy verse.plan
  plots[home_of(plots, :kit) else panic("Kit is in the plan")] = :empty
  chain = arrange(plots, verse.tune).chain
  expect chain[..10].has(none) and chain[20..].has(none)

  tab = open_saved(planned_save(7))
  tab.set_frame_rate(4)
  use_tool(tab, "Clear", "I4")
  expect voices(tab) == chain.map(voice => voice?.title else "gap").join(" ")

  // Each note is looked at 10 ms before it's due, and 10 ms after.
  tab.click("Sing")
  wait(180ms)
  var lit = "", so_far = List<Text>()
  for at, syllable in verse.tune {
    expect tab.texts(css(".lit .name")).join(" ") == lit
    wait(20ms)
    lit = chain[at]?.title else ""
    expect tab.texts(css(".lit .name")).join(" ") == lit
    if lit != "" {
      so_far.push("{lit}:{syllable.note.label}:{220 * syllable.length}")
    }

    expect heard() == so_far.join(" ")
    wait(220ms * syllable.length - 20ms)
  }

  wait(20ms)
  expect heard() == so_far.join(" ") and tab.count(css(".lit")) == 0
}

test "the bells play every note, and light no doorway" {
  tab = open_tab("/")
  tab.click("Hear the tune")
  wait(300ms)
  expect tab.texts(css(".now .word")) == ["Who"] and tab.count(css(".lit")) == 0
  wait(4s)
  expect heard() == "mi re do mi re do"
}

test "Stop, or building something, ends the song" {
  tab = open_tab("/")
  tab.click("Sing")
  wait(300ms)
  if each(true, false) { tab.click("Stop") } else { stroke(tab, "B3") }
  expect tab.count(css(".lit")) == 0 and Speaker.hush.calls.size == 1
  wait(4s)
  expect heard() == "Ada:mi:440"
}

type Change =
  | take_up_lane
  | raise_arch
  | take_down_arch
  | house_singer
  | move_cottage
  | swap_cottages
  | clear_cottage
  | undo
  | redo
  | start_over
  | lengthen_note
  | reword
  | open_verse
  | move_lane_in_other_tab
  | change_note_in_other_tab
  | plant_tree
  | drain_pond
  | change_land_in_other_tab

const street = "a+b*c"
const street_melody = "3 2 1 3"

fn make(tab: BrowserTab, change: Change) {
  match change {
    :take_up_lane => stroke(tab, "B3")
    :raise_arch => use_tool(tab, "Arch", "B4")
    :take_down_arch => use_tool(tab, "Arch", "D3")
    :house_singer => house(tab, "Dov", "H6")
    :move_cottage => stroke(tab, "E3 E2")
    :swap_cottages => stroke(tab, "A3 E3")
    :clear_cottage => use_tool(tab, "Clear", "E3")
    :undo => tab.click("Undo")
    :redo => tab.click("Redo")
    :start_over => tab.click("Start over")
    :lengthen_note => {
      tab.click("Compose")
      tab.click("Longer")
    }
    :reword => {
      tab.click("Compose")
      tab.type("Words", "O")
    }
    :open_verse => tab.click("Verse 1")
    :move_lane_in_other_tab => write_save(tab, green_save("a.b*c+", street_melody))
    :change_note_in_other_tab => write_save(tab, green_save(street, "3 2 1 2"))
    :plant_tree => {
      tab.click("Set")
      use_tool(tab, "Tree", "H6")
    }
    :drain_pond => {
      tab.click("Set")
      use_tool(tab, "Water", "F4")
    }
    :change_land_in_other_tab => {
      save = Progress { ..green_save(street, street_melody), land: map_of("") }
      write_save(tab, save)
    }
  }
}

test "every kind of change ends the song, so that two chains are never spliced" {
  set_time_limit(120s)
  change = Change.all[each(0..Change.all.size)]
  tab = open_saved(green_save(street, street_melody))
  tab.set_frame_rate(4)
  if change is :undo | :redo { stroke(tab, "E3 E2") }
  if change == :redo { tab.click("Undo") }

  tab.click("Sing")
  wait(300ms)
  expect squares_of(tab, ".lit") == "A3"
  make(tab, change)
  expect tab.is_visible("Sing") and tab.count(css(".lit")) == 0 and Speaker.hush.calls.size == 1
  wait(3s)
  expect heard() == "Ada:mi:440"
}

test "whatever leaves the village and its tune as they are lets the song go on" {
  tab = open_saved(green_save(street, street_melody))
  tab.set_frame_rate(4)
  tab.click("Sing")
  wait(300ms)
  point(tab, "C3")
  use_tool(tab, "Arch", "F4")
  expect tab.has_text(css(".toast"), "Only a lane can cross the water")
  house(tab, "Bram", "C3")
  tab.click("3. do on do, Ada")
  for keys in ["ctrl+z", "ctrl+shift+z"] { tab.press(keys) }

  var elsewhere = green_save(street, street_melody)
  elsewhere.records[verses[0].id] = 2
  write_save(tab, elsewhere)
  wait(3s)
  expect heard() == "Ada:mi:440 Bram:re:440 Ada:do:440" and Speaker.hush.calls.is_empty()
}

test "Undo and Redo end the song even if they only bring back unsung words" {
  tab = open_saved(green_save(street, "3:8"))
  tab.set_frame_rate(4)
  tab.click("Compose")
  for words in ["O", "O my"] {
    tab.type("Words", words)
    tab.click("Compose")
  }

  for (keys, words) in [("ctrl+z", "O"), ("ctrl+shift+z", "O my")] {
    tab.click("Sing")
    wait(300ms)
    tab.press(keys)
    expect tab.value("Words") == words and tab.is_visible("Sing")
  }
}

test "the village takes over from the bells, and they don't play together" {
  tab = open_tab("/")
  tab.click("Hear the tune")
  wait(100ms)
  tab.click("Sing")
  wait(4s)
  expect heard() == "mi Ada:mi:440 Ada:do:880 Ada:do:880"
}

test "a note that comes through an arch rings it, and echoes" {
  tab = open_saved(planned_save(7))
  expect voices(tab).starts_with("Ada Kit Edie Finn Jun Edie")
  tab.click("Sing")
  wait(1600ms)
  expect squares_of(tab, ".ringing") == "D4" and squares_of(tab, ".lit") == "B2"

  // The trail runs from the middle of Edie's square, G4, to the middle of Finn's.
  trail = tab.attribute(css(".trail"), "d") else ""
  expect trail.starts_with("M 520 280 ") and trail.ends_with(" L 120 120")

  wait(700ms)
  sounds =
    Speaker.play.calls.filter_map(call => if call.args.sound is :voice(it) { it } else { none })
  expect sounds.map(it => it.echoes) == [false, false, false, true, false, true]
  expect sounds.map(it => it.pan < 0.0) == [false, false, false, true, true, false]
}

test "a note of the score rings its bell when it's clicked" {
  tab = open_tab("/")
  tab.click("2. lives on re, a gap")
  expect heard() == "re"
}

// Who has been asked to sing.
fn singers_heard() -> Text {
  Speaker.play.calls
    .filter_map(call => if call.args.sound is :voice(it) { "{it.singer.title}" } else { none })
    .join(" ")
}

// Presses Sing, and waits until the first note sounds.
fn start_singing(tab: BrowserTab) {
  tab.set_frame_rate(4)
  tab.click("Sing")
  wait(190ms)
}

// Follows a song of 440 ms notes from the note that's due now, looking just after each one begins
// and just before it ends. A gap is "-".
fn follow(tab: BrowserTab, count: Int) -> Text {
  var seen = List<Text>()
  for _ in 0..count {
    wait(10ms)
    (lit, marked) = (tab.texts(css(".lit .name")), tab.texts(css(".now .voice")))
    expect lit == marked or (lit.is_empty() and marked == ["gap"])
    wait(420ms)
    expect tab.texts(css(".lit .name")) == lit and tab.is_visible("Stop")
    seen.push(lit.first() else "-")
    wait(10ms)
  }

  seen.join(" ")
}

test "with Repeat on, The Brook goes round on the beat until it's stopped" {
  tab = open_saved(brook())
  save = saved_text(tab)
  expect not tab.is_checked("Repeat")
  tab.click("Repeat")
  wait(1s)
  expect Speaker.play.calls.is_empty() and tab.is_visible("Sing") and tab.is_disabled("Undo")
  expect saved_text(tab) == save

  start_singing(tab)
  expect follow(tab, 8) == "Hugo Ada Hugo Dov Hugo Ada Hugo Dov"
  wait(10ms)
  expect squares_of(tab, ".lit") == "F3" and tab.count(css(".now:first-child")) == 1
  wait(1470ms)
  tab.click("Stop")
  wait(3s)
  expect singers_heard() == "Hugo Ada Hugo Dov Hugo Ada Hugo Dov Hugo Ada Hugo Dov"
  expect Speaker.play.calls.all(call => call.args.delay == 190ms)
  expect Speaker.wake.calls.size == 1 and Speaker.hush.calls.size == 1
  expect tab.count(css(".lit")) == 0 and tab.is_checked("Repeat")
}

test "P sends a song round, and P again lets it finish the time through that it's on" {
  tab = open_saved(brook())
  start_singing(tab)
  wait(600ms)
  tab.press("p")
  wait(1800ms)
  tab.press("p")
  wait(1110ms)
  expect tab.is_visible("Stop")
  wait(20ms)
  expect tab.is_visible("Sing")
  wait(2s)
  expect singers_heard() == "Hugo Ada Hugo Dov Hugo Ada Hugo Dov" and Speaker.hush.calls.is_empty()
}

test "Repeat counts as it stands when the last note ends, however late it's switched" {
  (was_on, presses) = (each(true, false), each(1, 2, 3))
  tab = open_saved(brook())
  if was_on { tab.click("Repeat") }
  start_singing(tab)
  wait(1760ms - 40ms * (presses + 1))
  for _ in 0..presses {
    wait(40ms)
    tab.press("p")
  }

  wait(30ms)
  expect squares_of(tab, ".lit") == "H3"
  wait(20ms)
  is_on = was_on == (presses == 2)
  expect tab.is_checked("Repeat") == is_on and tab.is_visible(if is_on { "Stop" } else { "Sing" })
  expect squares_of(tab, ".lit") == (if is_on { "F3" } else { "" })
    and Speaker.hush.calls.is_empty()
  expect Speaker.play.calls.size - Speaker.take_back_voice.calls.size == (if is_on { 5 } else { 4 })
}

test "if the next time would begin with a gap, switching off late takes no voice back" {
  tab = open_saved(green_save(".a", "5 3"))
  tab.click("Repeat")
  start_singing(tab)
  wait(800ms)
  tab.click("Repeat")
  wait(90ms)
  expect tab.is_visible("Sing") and Speaker.take_back_voice.calls.is_empty()
}

test "a gap comes round with the song" {
  tab = open_saved(green_save(".a+b", "3 5 2"))
  tab.click("Repeat")
  start_singing(tab)
  always(
    () => tab.texts(css(".tally")) == ["1 gap in 3 notes"],
    () => { expect follow(tab, 6) == "Ada - Bram Ada - Bram" },
  )

  expect singers_heard() == "Ada Bram Ada Bram Ada"
}

test "whatever ends a song ends a repeating one, even at the join, and leaves Repeat on" {
  set_time_limit(180s)
  change = Change.all[each(0..Change.all.size)]
  tab = open_saved(green_save(street, street_melody))
  if change is :undo | :redo { stroke(tab, "E3 E2") }
  if change == :redo { tab.click("Undo") }

  tab.click("Repeat")
  start_singing(tab)
  wait(3400ms)
  expect tab.is_visible("Stop")
  so_far = singers_heard()
  make(tab, change)
  expect tab.is_visible("Sing") and tab.count(css(".lit")) == 0 and Speaker.hush.calls.size == 1
  wait(1s)
  expect singers_heard() == so_far and tab.is_checked("Repeat")
}

test "Repeat is only this tab's, lasts from verse to verse, and leaves the bells alone" {
  tab = open_saved(brook())
  tab.click("Repeat")
  start_singing(tab)
  wait(2s)
  stroke(tab, "J6")
  expect tab.is_visible("Sing") and tab.is_checked("Repeat")
  tab.click("Hear the tune")
  wait(4s)
  expect heard().ends_with("Hugo:do:440 do do sol mi") and tab.count(css(".now")) == 0

  for (desk, field) in [("Compose", "Words"), ("Set", "Title")] {
    tab.click(desk)
    tab.press_in(field, "p")
    expect tab.value(field).contains("p") and tab.is_checked("Repeat")
  }

  tab.click("Verse 1")
  expect tab.is_checked("Repeat") and not open_tab("/").is_checked("Repeat")
  tab.reload()
  expect not tab.is_checked("Repeat")
}

test "the keys still work while the switch has the focus" {
  tab = open_saved(brook())
  tab.click("Repeat")
  expect tab.is_focused("Repeat")
  tab.press("p")
  tab.press("s")
  expect not tab.is_checked("Repeat") and tab.is_visible("Stop")
}

test "the first time through finishes a verse, and its applause ends the song" {
  tab = open_tab("/#verse-{brook_code()}")
  house(tab, "Hugo", "B5")
  stroke(tab, "B4")
  tab.click("Repeat")
  start_singing(tab)
  wait(1750ms)
  expect tab.count(css(".applause")) == 0
  wait(2s)
  expect tab.has_text(css(".applause"), "This verse has its star")
  expect singers_heard() == "Hugo Ada Hugo Ada"

  tab.click("Stay here")
  start_singing(tab)
  expect follow(tab, 9) == "Hugo Ada Hugo Ada Hugo Ada Hugo Ada Hugo"
  expect tab.count(css(".applause")) == 0
}

test "if another tab wins the applause during the last note, the song goes round" {
  tab = open_saved(planned_save(1))
  tab.click("Repeat")
  start_singing(tab)
  wait(3450ms)
  var elsewhere = read_save(tab)
  elsewhere.records[verses[0].id] = 2
  write_save(tab, elsewhere)
  wait(80ms)
  expect singers_heard() == "Ada Bram Ada Cleo Bram Ada Cleo" and tab.count(css(".applause")) == 0
}

test "if another tab loses the record during the last note, applause ends the song after all" {
  var save = planned_save(1)
  save.records[verses[0].id] = 2
  tab = open_saved(save)
  tab.click("Repeat")
  start_singing(tab)
  wait(3450ms)
  write_save(tab, planned_save(1))
  wait(80ms)
  expect tab.count(css(".applause")) == 1 and tab.count(css(".lit")) == 0
  expect singers_heard() == "Ada Bram Ada Cleo Bram Ada Cleo"
    and Speaker.take_back_voice.calls.size == 1
}

test "where Ada ends the song, Cleo begins it again, and the score and the lanes show that" {
  tab = open_saved(planned_save(1))
  tab.click("Sing")
  wait(4s)
  tab.click("Stay here")
  tab.click("Repeat")
  start_singing(tab)

  // The tune is on its way from Ada, at E4, while her note is still marked.
  wait(3450ms)
  expect (tab.attribute(css(".trail"), "d") else "").starts_with("M 360 280 ")
  expect tab.texts(css(".now .word")) == ["sing."] and voices(tab) == "Ada Bram Ada Cleo Bram Ada"
  wait(70ms)
  expect follow(tab, 2) == "Cleo Bram" and voices(tab) == "Cleo Bram Ada Cleo Bram Ada"
  expect singers_heard().ends_with("Bram Ada Cleo Bram Ada Cleo Bram Ada")
  tab.click("Stop")
  expect voices(tab) == "Ada Bram Ada Cleo Bram Ada"
}

test "a gap that comes of going round is counted and explained until the song ends" {
  (row, melody, chain, reason) = each(
    (".a+b", "3 2 3", "Bram Ada", "Ada has just sung, and needs a breath."),
    (".a+b+g", "3 1 4", "Bram Greta", "Ada can’t hear Greta, who has the tune."),
  )

  // It's a verse that has been sung already, whose panel has no gap to explain at first.
  theirs = green_save(row, melody)
  var save = Progress {}
  id = save.shelve(received(theirs))
  save.maps[id] = theirs.maps[green.id]
  save.records[id] = 1
  save.last_opened = id

  tab = open_saved(save)
  tab.click("Repeat")
  start_singing(tab)
  expect follow(tab, 8) == "Ada {chain} - {chain} - Bram"
  expect tab.texts(css(".tally")) == ["1 gap in 3 notes"]
    and tab.texts(css(".missing li"))[0] == reason
  expect tab.is_visible("To the shelf")
  tab.press("p")
  wait(1s)
  expect tab.texts(css(".tally")) == ["No gaps!"] and tab.count(css(".missing")) == 0
}

test "a later time through is sung so as to spare the next its gaps" {
  set_time_limit(120s)
  tab = open_saved(green_save("", "5 3 5 5 5 6 6"))
  for (name, square) in [("Dov", "C2"), ("Finn", "E2"), ("Lark", "B4"), ("Edie", "E4")] {
    house(tab, name, square)
  }

  stroke(tab, "D2 D4 C4")
  tab.click("Repeat")
  start_singing(tab)
  expect follow(tab, 14) == "Finn Dov Finn Dov Finn Edie Lark - - - - - Lark Edie"
  expect follow(tab, 14) == "Finn Dov Finn Dov Finn Edie Finn Dov - Dov Finn Dov Finn Edie"
}

test "an arch that brings the tune back to the first singer rings, and echoes" {
  tab = open_saved(green_save(".a*b", "3 2"))
  tab.click("Repeat")
  start_singing(tab)
  wait(10ms)
  expect squares_of(tab, ".ringing") == ""
  wait(880ms)
  expect squares_of(tab, ".ringing") == "C3" and squares_of(tab, ".lit") == "B3"
  expect Speaker.play.calls.map(call => call.args.sound is :voice(it) and it.echoes)
    == [false, true, true]
}

test "a full tune slides back to its first note, and is still on the beat ten times later" {
  set_time_limit(300s)
  tab = open_saved(green_save(".a+b", "3 2 ".repeat(32)))
  tab.resize(390, 700)
  tab.click("Repeat")
  start_singing(tab)
  tab.set_frame_rate(1)
  wait(28150ms)
  for (count, time) in [(65, 253420ms), (641, 0s)] {
    expect tab.texts(css(".lit .name")) == ["Bram"] and tab.count(css(".now:last-child")) == 1
    expect tab.bounding_box(css(".score li:first-child")).x < 0.0
    wait(20ms)
    expect tab.texts(css(".lit .name")) == ["Ada"] and Speaker.play.calls.size == count
    expect tab.bounding_box(css(".now:first-child")).x >= 0.0
    wait(time)
  }

  expect Speaker.play.calls.all(call => call.args.delay == 190ms)
}
